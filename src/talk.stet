// Handles one connection: it reads each line, carries out the request, and sends the reply.
import error
import net
import tasks
import zone
import server/listener
import ./calendar
import ./floor { Badge, Floor }
import ./lab { Bench }
import ./protocol { Request }
import ./records
import ./refusal { Refusal }
import ./replies

const max_line_size = 1_024

pub const options: listener.Options = listener.Options {
  idle_timeout: 10m,
  request_read_timeout: 1m,
  shutdown_timeout: 4s,
  files_per_connection: 0,
  limits: tasks.Limits { cpu: :per_slice(10s), memory: 4 << 20 },
}

// A technician's connection. It remembers their bench so that NEXT can join the line at once. If it
// had to ask the records first, a later NEXT could get its answer sooner.
unique type Session { badge: Badge, bench: Bench }

pub fn handle_connection(edit connection: listener.Connection, lab_zone: zone.Zone) {
  var session: Session? = none
  loop {
    connection.mark_idle()  // A shutdown doesn't wait for a connection that is between requests.
    line = connection.read_line(max_line_size)
    reply = respond(edit connection, edit session, protocol.parse(line), lab_zone) catch e {
      match e {
        // The client may be speaking another protocol, so its later lines mustn't be run.
        Refusal(:bad_command) => return connection.send("ERR bad_command\n")
        Refusal(reason) => "ERR {reason.name}"
        listener.EndReason(reason) => fail reason
        error.Error(failure) => {
          Log.line("can't reach the lab's records: {failure}")

          // The session's copy of the bench may now be wrong, so the session has to end.
          if not failure.had_no_effect() { return connection.send("ERR unsure\n") }
          "ERR try_later"
        }
      }
    }

    connection.send("{reply}\n")
  }
}

fn respond(
  edit connection: listener.Connection,
  edit session: Session?,
  request: Request,
  lab_zone: zone.Zone,
) -> Text {
  match request {
    :add_standard(name) => {
      records.add_standard(name)
      "OK"
    }
    :add_instrument(name, standard, deadline) => {
      records.add_instrument(name, standard, deadline)
      "OK"
    }
    :list_queue(skip) => replies.queue(records.queue(skip), calendar.today(lab_zone))
    :list_standards(skip) => replies.standards(records.standards(skip))
    :count_waiting => "OK {Floor.count_waiting()}"
    :hello(technician) => {
      if session is not none { fail Refusal.signed_in }
      badge = Floor.sign_in(technician) else fail Refusal.name_in_use
      bench = records.bench(technician)
      session = Session { badge, bench }
      connection.idle_timeout = forever  // A job can take days. TCP keepalive drops a dead client.
      replies.bench(bench, calendar.today(lab_zone))
    }
    :next => {
      edit current = session else fail Refusal.no_hello
      if current.bench is not :idle { fail Refusal.busy }
      current.bench = :working(floor.wait_for_instrument(edit connection, current.badge))
      replies.bench(current.bench, calendar.today(lab_zone))
    }
    :report(news) => {
      edit current = session else fail Refusal.no_hello
      current.bench = records.report(current.badge.technician, news)
      replies.bench(current.bench, calendar.today(lab_zone))
    }
  }
}

// The listener calls this whenever a connection ends, unless handle_connection returned normally.
pub fn send_goodbye(socket: net.Conn, reason: listener.EndReason) {
  match reason {
    :full => _ = Net.write(socket, "ERR try_later\n")
    :draining => _ = Net.write(socket, "ERR stopping\n")
    :too_long => _ = Net.write(socket, "ERR bad_command\n")
    :idle | :stopped(_) | :closed | :aborted => {}
  }
}
