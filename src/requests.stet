// Carries out one request, for the desk or for the technician who is signed in on its connection.
import net
import sockets { SocketOption }
import zone
import server/listener
import ./calendar
import ./floor { Badge, Floor }
import ./lab { Bench }
import ./protocol { Request }
import ./records
import ./refusal { Refusal }
import ./replies

// A technician's connection. It remembers their bench so that NEXT can join the line at once. If it
// had to ask the records first, a later NEXT could get its answer sooner.
pub unique type Session { badge: Badge, bench: Bench }

// Returns the reply. Its claims are in four groups, and the longest are spelled out after it.
pub fn respond(
  edit connection: listener.Connection,
  edit session: Session?,
  request: Request,
  lab_zone: zone.Zone,
) -> Text {
  // **The session** begins once HELLO has read the bench, and no request ends it or changes whose
  // it is. No name is signed out, unless by a first HELLO that can't read the records.
  claim (session is none) == (old session is none and records.bench never returned _)
  claim session?.badge.technician == (old session)?.badge.technician
    or (old session is none
      and session is some(begun)
      and request == :sign_in(begun.badge.technician))
  claim if succeeds or fails {
    Floor.sign_out never called or (session is none and records.bench failed)
  }

  // **The records** are passed every change that may be made, just as it was asked for, and only as
  // the technician who signed in here. A report, a MORE or a REDO goes by a date that was read
  // during this request.
  claim was_passed_on(request, (old session)?.bench)
  claim before records.add_standard(name) { request == :add_standard(name) }
  claim before records.add_instrument(name, standard, deadline) {
    request == :add_instrument(name, standard, deadline)
  }

  claim before records.withdraw(name) { request == :withdraw(name) }
  claim before records.certify(standard, last_day) { request == :certify(standard, last_day) }
  claim before records.suspend(standard) { request == :suspend(standard) }
  claim before records.redo(standard, since, deadline, today) {
    request == :redo(standard, since, deadline) and last calendar.today(lab_zone) returned today
  }

  claim before records.hand_out(technician, _) {
    request is :hand_out and (old session)?.badge.technician == technician
  }

  claim before records.hand_out_more(technician, standard, _, today) {
    request == :hand_out_more(standard)
      and (old session)?.badge.technician == technician
      and last calendar.today(lab_zone) returned today
  }

  claim before records.report(technician, news, today) {
    request == :report(news)
      and (old session)?.badge.technician == technician
      and last calendar.today(lab_zone) returned today
  }

  // **The line** is never passed, whatever the request, and MORE takes no place in it.
  claim before records.execute(command, _) { respects_line(command) }
  claim if request is :hand_out_more(_) { Floor.join never called }

  // **The reply** only confirms what was saved, and the session's copy of the bench is the one in
  // its latest reply.
  claim if succeeds { confirms_what_was_saved(result, request) }
  claim if succeeds and request is :sign_in(_) | :hand_out | :hand_out_more(_) | :report(_) {
    session is some(current) and describes(result, current.bench)
  } else {
    session?.bench == (old session)?.bench
  }

  match request {
    :add_standard(name) => {
      records.add_standard(name)
      "OK"
    }
    :add_instrument(name, standard, deadline) => {
      records.add_instrument(name, standard, deadline)
      "OK"
    }
    :withdraw(name) => {
      records.withdraw(name)
      "OK"
    }
    :certify(standard, last_day) => {
      records.certify(standard, last_day)
      "OK"
    }
    :suspend(standard) => {
      records.suspend(standard)
      "OK"
    }
    :redo(standard, since, deadline) => {
      count = records.redo(standard, since, deadline, calendar.today(lab_zone))
      "OK {count}"
    }
    :list_queue(skip) => replies.list_queue(records.list_queue(skip), calendar.today(lab_zone))
    :list_standards(skip) => replies.list_standards(records.list_standards(skip))
    :list_certificates(skip) => {
      today = calendar.today(lab_zone)
      replies.list_certificates(records.list_certificates(skip, today), today)
    }
    :trace(standard, skip) => replies.trace(records.trace(standard, skip))
    :count_waiting => "OK {Floor.count_waiting()}"
    :sign_in(technician) => {
      if session is not none { fail Refusal.signed_in }
      badge = Floor.sign_in(technician) else fail Refusal.name_in_use
      bench = records.bench(technician)
      session = Session { badge, bench }
      stay_open_while_alive(edit connection)
      replies.bench(bench, calendar.today(lab_zone))
    }
    :hand_out => {
      edit current = session else fail Refusal.no_hello
      if current.bench is not :idle { fail Refusal.busy }
      current.bench = :working(floor.wait_for_instrument(edit connection, current.badge, lab_zone))
      replies.bench(current.bench, calendar.today(lab_zone))
    }
    :hand_out_more(standard) => {
      edit current = session else fail Refusal.no_hello
      is_anyone_waiting = Floor.count_waiting() > 0
      today = calendar.today(lab_zone)
      current.bench =
        records.hand_out_more(current.badge.technician, standard, is_anyone_waiting, today)
      replies.bench(current.bench, calendar.today(lab_zone))
    }
    :report(news) => {
      edit current = session else fail Refusal.no_hello
      current.bench = records.report(current.badge.technician, news, calendar.today(lab_zone))
      replies.bench(current.bench, calendar.today(lab_zone))
    }
  }
}

// ## What respond's claims mean

// **A request that may be made isn't turned away here.** `bench` is none before a HELLO.
spec fn was_passed_on(request: Request, bench: Bench?) -> Bool {
  match request {
    :add_standard(_) => records.add_standard called
    :add_instrument(_, _, _) => records.add_instrument called
    :withdraw(_) => records.withdraw called
    :certify(_, _) => records.certify called
    :suspend(_) => records.suspend called
    :redo(_, _, _) => records.redo called
    :hand_out => bench != :idle or floor.wait_for_instrument called
    :hand_out_more(_) => bench is none or records.hand_out_more called
    :report(_) => bench is none or records.report called
    :sign_in(_)
      | :list_queue(_)
      | :list_standards(_)
      | :list_certificates(_)
      | :trace(_, _)
      | :count_waiting => true
  }
}

// **An instrument only goes to the technician who is first in line,** or by MORE when the line is
// empty.
spec fn respects_line(command: records.Command) -> Bool {
  match command {
    :hand_out(technician) => last Floor.is_first(technician) returned true
    :hand_out_more(_, _, is_anyone_waiting) =>
      last Floor.count_waiting() returned count and is_anyone_waiting == (count > 0)
    else => true
  }
}

// **Nothing is confirmed until it's saved, and a technician is told what was saved as theirs.**
spec fn confirms_what_was_saved(reply: Text, request: Request) -> Bool {
  match request {
    :add_standard(_) => records.add_standard returned _
    :add_instrument(_, _, _) => records.add_instrument returned _
    :withdraw(_) => records.withdraw returned _
    :certify(_, _) => records.certify returned _
    :suspend(_) => records.suspend returned _
    :redo(_, _, _) => last records.redo returned count and reply == "OK {count}"
    :sign_in(technician) =>
      last records.bench(technician) returned saved and describes(reply, saved)
    :hand_out => last records.hand_out returned some(saved) and describes(reply, :working(saved))
    :hand_out_more(_) => last records.hand_out_more returned saved and describes(reply, saved)
    :report(_) => last records.report returned saved and describes(reply, saved)
    :list_queue(_) | :list_standards(_) | :list_certificates(_) | :trace(_, _) | :count_waiting =>
      true
  }
}

// The reply words that bench, with days counted from a date that was read during the request.
spec fn describes(reply: Text, bench: Bench) -> Bool {
  any calendar.today(_) returned today { reply == replies.bench(bench, today) }
}

// ## Technicians who go silent

// A technician's computer counts as dead once it has acknowledged nothing for this long. A reply
// starts the count again, so one that dies in line can stay signed in for up to twice as long.
const dead_after = 90s
const probe_after = 10s  // This leaves time for several probes, since some may be lost.

// A job can take days, so a technician may be silent for as long as their computer is alive. The
// default keepalive isn't enough to tell, since it's suspended while a reply is unacknowledged.
fn stay_open_while_alive(edit connection: listener.Connection) {
  connection.idle_timeout = forever
  set_time_option(connection.socket, :keepalive_idle, probe_after)
  set_time_option(connection.socket, :user_timeout, dead_after)
}

fn set_time_option(socket: net.Conn, option: SocketOption, time: Duration) {
  if Sockets.set_option(socket, option, :time(time)) is :failed(reason) {
    Log.line("can't set {option.name}, so a dead client may stay signed in longer: {reason.name}")
  }
}
