// Handles one connection: it reads each line, carries out the request, and sends the reply.
import error
import net
import tasks
import zone
import server/listener
import ./calendar
import ./protocol
import ./records
import ./refusal { Refusal }
import ./replies

const max_line_size = 1_024

pub const options: listener.Options = listener.Options {
  idle_timeout: 10m,
  request_read_timeout: 1m,
  shutdown_timeout: 4s,
  files_per_connection: 0,
  limits: tasks.Limits { cpu: :per_slice(10s), memory: 4 << 20 },
}

pub fn handle_connection(edit connection: listener.Connection, lab_zone: zone.Zone) {
  loop {
    connection.mark_idle()  // A shutdown doesn't wait for a connection that is between requests.
    line = connection.read_line(max_line_size)
    reply = respond(line, lab_zone) catch e {
      match e {
        // The client may be speaking another protocol, so its later lines mustn't be run.
        Refusal(:bad_command) => return connection.send("ERR bad_command\n")
        Refusal(reason) => "ERR {reason.name}"
        error.Error(failure) => {
          Log.line("can't reach the lab's records: {failure}")
          if not failure.had_no_effect() { return connection.send("ERR unsure\n") }
          "ERR try_later"
        }
      }
    }

    connection.send("{reply}\n")
  }
}

fn respond(line: [u8], lab_zone: zone.Zone) -> Text {
  match protocol.parse_desk_request(line) {
    :add_standard(name) => records.execute(:add_standard(name))
    :add_instrument(name, standard, deadline) =>
      records.execute(:add_instrument(name, standard, deadline))
    :list_queue(skip) => return replies.queue(records.queue(skip), calendar.today(lab_zone))
  }

  "OK"
}

// The listener calls this whenever a connection ends, unless handle_connection returned normally.
pub fn send_goodbye(socket: net.Conn, reason: listener.EndReason) {
  match reason {
    :full => _ = Net.write(socket, "ERR try_later\n")
    :draining => _ = Net.write(socket, "ERR stopping\n")
    :too_long => _ = Net.write(socket, "ERR bad_command\n")
    :idle | :stopped(_) | :closed | :aborted => {}
  }
}
