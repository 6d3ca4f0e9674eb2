// Handles one connection: it reads each line, carries out the request, and sends the reply.
import error
import net
import sockets { SocketOption }
import tasks
import zone
import server/listener
import ./calendar
import ./floor { Badge, Floor }
import ./lab { Bench }
import ./protocol { Request }
import ./records
import ./refusal { Refusal }
import ./replies

const max_line_size = 1_024

// A technician's computer counts as dead once it has acknowledged nothing for this long. A reply
// starts the count again, so one that dies in line can stay signed in for up to twice as long.
const dead_after = 90s
const probe_after = 10s  // This leaves time for several probes, since some may be lost.

pub const options: listener.Options = listener.Options {
  idle_timeout: 10m,
  request_read_timeout: 1m,
  shutdown_timeout: 4s,
  files_per_connection: 0,
  limits: tasks.Limits { cpu: :per_slice(10s), memory: 4 << 20 },
}

// A technician's connection. It remembers their bench so that NEXT can join the line at once. If it
// had to ask the records first, a later NEXT could get its answer sooner.
unique type Session { badge: Badge, bench: Bench }

pub fn handle_connection(edit connection: listener.Connection, lab_zone: zone.Zone) {
  // **A request is only carried out from a whole line.**
  claim before respond(_, _, request, _) {
    last protocol.parse(line) returned parsed
      and parsed == request
      and last listener.Connection.read_line returned read
      and read == line
  }

  // **All that's sent is an error, or the reply to the latest request.**
  claim before listener.Connection.send(_, sent) {
    sent.starts_with("ERR ")
      or (last protocol.parse returned _
        and last respond returned reply
        and sent == "{reply}\n".bytes)
  }

  // **Nothing between two requests signs a name out,** since the session, which holds the Badge, is
  // kept from the moment that a HELLO is accepted.
  claim before respond(_, current, _, _) { (current is none) == (records.bench never returned _) }

  var session: Session? = none
  loop {
    connection.mark_idle()  // A shutdown doesn't wait for a connection that is between requests.
    line = connection.read_line(max_line_size) catch reason {
      // A line with no newline may have been cut short, so it's never carried out.
      if reason is :closed | :idle and has_words(connection.buffered()) {
        return connection.send("ERR bad_command\n")
      }

      if reason is not :too_long { fail reason }
      skip_long_blank_line(edit connection)
      continue
    }

    if not has_words(line) { continue }
    reply = respond(edit connection, edit session, protocol.parse(line), lab_zone) catch e {
      match e {
        // The client may be speaking another protocol, so its later lines mustn't be run.
        Refusal(:bad_command) => return connection.send("ERR bad_command\n")
        Refusal(reason) => "ERR {reason.name}"
        listener.EndReason(reason) => fail reason
        error.Error(failure) => {
          Log.line("can't reach the lab's records: {failure}")

          // The session's copy of the bench may now be wrong, so the session has to end.
          if not failure.had_no_effect() { return connection.send("ERR unsure\n") }
          "ERR try_later"
        }
      }
    }

    connection.send("{reply}\n")
  }
}

fn has_words(line: [u8]) -> Bool { not line.trim().is_empty() }

// A line with no words is ignored however long it is. Any other long line ends the connection.
fn skip_long_blank_line(edit connection: listener.Connection) {
  loop {
    byte = connection.read_exact(1)[0]
    if byte == '\n' { return }
    if not byte.is_space() { fail listener.EndReason.too_long }
  }
}

// The reply words that bench, with days counted from a date that was read during the request.
spec fn describes(reply: Text, bench: Bench) -> Bool {
  any calendar.today(_) returned today { reply == replies.bench(bench, today) }
}

fn respond(
  edit connection: listener.Connection,
  edit session: Session?,
  request: Request,
  lab_zone: zone.Zone,
) -> Text {
  // **A connection only acts as the technician who signed in on it,** and only as they asked.
  claim session?.badge.technician == (old session)?.badge.technician
    or (old session is none
      and session is some(begun)
      and request == :sign_in(begun.badge.technician))
  claim before records.hand_out(technician, _) {
    request is :hand_out and (old session)?.badge.technician == technician
  }

  claim before records.hand_out_more(technician, standard, _, _) {
    request == :hand_out_more(standard) and (old session)?.badge.technician == technician
  }

  claim before records.report(technician, news, _) {
    request == :report(news) and (old session)?.badge.technician == technician
  }

  // **A report, a MORE or a REDO goes by a date that was read during this request.**
  claim before records.report(_, _, today) { last calendar.today(lab_zone) returned today }
  claim before records.redo(_, _, _, today) { last calendar.today(lab_zone) returned today }
  claim before records.hand_out_more(_, _, _, today) {
    last calendar.today(lab_zone) returned today
  }

  claim before records.add_standard(name) { request == :add_standard(name) }
  claim before records.add_instrument(name, standard, deadline) {
    request == :add_instrument(name, standard, deadline)
  }

  claim before records.withdraw(name) { request == :withdraw(name) }
  claim before records.certify(standard, last_day) { request == :certify(standard, last_day) }
  claim before records.suspend(standard) { request == :suspend(standard) }
  claim before records.redo(standard, since, deadline, _) {
    request == :redo(standard, since, deadline)
  }

  // A session begins once HELLO has read the bench, and no request ends it.
  claim (session is none) == (old session is none and records.bench never returned _)

  // **No request signs a name out,** unless it's a first HELLO that can't read the records.
  claim if succeeds or fails {
    Floor.sign_out never called or (session is none and records.bench failed)
  }

  // **A request that may be made isn't turned away here.**
  claim match request {
    :add_standard(_) => records.add_standard called
    :add_instrument(_, _, _) => records.add_instrument called
    :withdraw(_) => records.withdraw called
    :certify(_, _) => records.certify called
    :suspend(_) => records.suspend called
    :redo(_, _, _) => records.redo called
    :hand_out => (old session)?.bench != :idle or floor.wait_for_instrument called
    :hand_out_more(_) => old session is none or records.hand_out_more called
    :report(_) => old session is none or records.report called
    :sign_in(_)
      | :list_queue(_)
      | :list_standards(_)
      | :list_certificates(_)
      | :trace(_, _)
      | :count_waiting => true
  }

  // The session's copy of the bench is the one in its latest reply.
  claim if succeeds and request is :sign_in(_) | :hand_out | :hand_out_more(_) | :report(_) {
    session is some(current) and describes(result, current.bench)
  } else {
    session?.bench == (old session)?.bench
  }

  // **Whatever the request, an instrument only goes to the technician who is first in line,** or by
  // MORE when the line is empty.
  claim before records.execute(command, _) {
    if command is :hand_out(technician) { last Floor.is_first(technician) returned true }
  }

  claim before records.execute(command, _) {
    if command is :hand_out_more(_, _, is_anyone_waiting) {
      last Floor.count_waiting() returned count and is_anyone_waiting == (count > 0)
    }
  }

  // **MORE takes no place in line.**
  claim if request is :hand_out_more(_) { Floor.join never called }

  // **Nothing is confirmed until it's saved, and a technician is told what was saved as theirs.**
  claim if succeeds {
    match request {
      :add_standard(_) => records.add_standard returned _
      :add_instrument(_, _, _) => records.add_instrument returned _
      :withdraw(_) => records.withdraw returned _
      :certify(_, _) => records.certify returned _
      :suspend(_) => records.suspend returned _
      :redo(_, _, _) => last records.redo returned count and result == "OK {count}"
      :sign_in(technician) =>
        last records.bench(technician) returned saved and describes(result, saved)
      :hand_out => last records.hand_out returned some(saved) and describes(result, :working(saved))
      :hand_out_more(_) => last records.hand_out_more returned saved and describes(result, saved)
      :report(_) => last records.report returned saved and describes(result, saved)
      :list_queue(_) | :list_standards(_) | :list_certificates(_) | :trace(_, _) | :count_waiting =>
        true
    }
  }

  match request {
    :add_standard(name) => {
      records.add_standard(name)
      "OK"
    }
    :add_instrument(name, standard, deadline) => {
      records.add_instrument(name, standard, deadline)
      "OK"
    }
    :withdraw(name) => {
      records.withdraw(name)
      "OK"
    }
    :certify(standard, last_day) => {
      records.certify(standard, last_day)
      "OK"
    }
    :suspend(standard) => {
      records.suspend(standard)
      "OK"
    }
    :redo(standard, since, deadline) => {
      count = records.redo(standard, since, deadline, calendar.today(lab_zone))
      "OK {count}"
    }
    :list_queue(skip) => replies.list_queue(records.list_queue(skip), calendar.today(lab_zone))
    :list_standards(skip) => replies.list_standards(records.list_standards(skip))
    :list_certificates(skip) => {
      today = calendar.today(lab_zone)
      replies.list_certificates(records.list_certificates(skip, today), today)
    }
    :trace(standard, skip) => replies.trace(records.trace(standard, skip))
    :count_waiting => "OK {Floor.count_waiting()}"
    :sign_in(technician) => {
      if session is not none { fail Refusal.signed_in }
      badge = Floor.sign_in(technician) else fail Refusal.name_in_use
      bench = records.bench(technician)
      session = Session { badge, bench }
      stay_open_while_alive(edit connection)
      replies.bench(bench, calendar.today(lab_zone))
    }
    :hand_out => {
      edit current = session else fail Refusal.no_hello
      if current.bench is not :idle { fail Refusal.busy }
      current.bench = :working(floor.wait_for_instrument(edit connection, current.badge, lab_zone))
      replies.bench(current.bench, calendar.today(lab_zone))
    }
    :hand_out_more(standard) => {
      edit current = session else fail Refusal.no_hello
      is_anyone_waiting = Floor.count_waiting() > 0
      today = calendar.today(lab_zone)
      current.bench =
        records.hand_out_more(current.badge.technician, standard, is_anyone_waiting, today)
      replies.bench(current.bench, calendar.today(lab_zone))
    }
    :report(news) => {
      edit current = session else fail Refusal.no_hello
      current.bench = records.report(current.badge.technician, news, calendar.today(lab_zone))
      replies.bench(current.bench, calendar.today(lab_zone))
    }
  }
}

// A job can take days, so a technician may be silent for as long as their computer is alive. The
// default keepalive isn't enough to tell, since it's suspended while a reply is unacknowledged.
fn stay_open_while_alive(edit connection: listener.Connection) {
  connection.idle_timeout = forever
  set_time_option(connection.socket, :keepalive_idle, probe_after)
  set_time_option(connection.socket, :user_timeout, dead_after)
}

fn set_time_option(socket: net.Conn, option: SocketOption, time: Duration) {
  if Sockets.set_option(socket, option, :time(time)) is :failed(reason) {
    Log.line("can't set {option.name}, so a dead client may stay signed in longer: {reason.name}")
  }
}

// The listener calls this whenever a connection ends, unless handle_connection returned normally.
pub fn send_goodbye(socket: net.Conn, reason: listener.EndReason) {
  match reason {
    :full => _ = Net.write(socket, "ERR try_later\n")
    :draining => _ = Net.write(socket, "ERR stopping\n")
    :too_long => _ = Net.write(socket, "ERR bad_command\n")
    :idle | :stopped(_) | :closed | :aborted => {}
  }
}
