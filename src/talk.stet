// Handles one connection: it reads each line, has the request carried out, and sends the reply.
import error
import net
import tasks
import zone
import server/listener
import ./protocol { Request }
import ./records
import ./refusal { Refusal }
import ./requests { Session, respond }

const max_line_size = 1_024

// The last thing that's sent after any line that isn't a whole request.
const bad_command_line = "ERR bad_command\n"

pub const options: listener.Options = listener.Options {
  idle_timeout: 10m,
  request_read_timeout: 1m,
  shutdown_timeout: 4s,
  files_per_connection: 0,
  limits: tasks.Limits { cpu: :per_slice(10s), memory: 4 << 20 },
}

pub fn handle_connection(edit connection: listener.Connection, lab_zone: zone.Zone) {
  // **A request is only carried out from a whole line.**
  claim before respond(_, _, request, _) {
    last protocol.parse(line) returned parsed
      and parsed == request
      and last listener.Connection.read_line returned read
      and read == line
  }

  // **All that's sent is an error, or the reply to the latest request.**
  claim before listener.Connection.send(_, sent) {
    sent.starts_with("ERR ")
      or (last protocol.parse returned _
        and last respond returned reply
        and sent == "{reply}\n".bytes)
  }

  // **Nothing between two requests signs a name out,** since the session, which holds the Badge, is
  // kept from the moment that a HELLO is accepted.
  claim before respond(_, current, _, _) { (current is none) == (records.bench never returned _) }

  var session: Session? = none
  loop {
    reply = {
      request = protocol.parse(read_whole_line(edit connection))
      respond(edit connection, edit session, request, lab_zone)
    } catch e {
      match e {
        // The client may be speaking another protocol, so its later lines mustn't be run.
        Refusal(:bad_command) => return connection.send(bad_command_line)
        Refusal(reason) => "ERR {reason.name}"
        listener.EndReason(reason) => fail reason
        error.Error(failure) => {
          Log.line("can't reach the lab's records: {failure}")

          // The session's copy of the bench may now be wrong, so the session has to end.
          if not failure.had_no_effect() { return connection.send("ERR unsure\n") }
          "ERR try_later"
        }
      }
    }

    connection.send("{reply}\n")
  }
}

// ## Reading

// Returns the next line that has any words.
fn read_whole_line(edit connection: listener.Connection) -> List<u8> {
  loop {
    connection.mark_idle()  // A shutdown doesn't wait for a connection that is between requests.
    line = connection.read_line(max_line_size) catch reason {
      // A line with no newline may have been cut short, so it's never carried out.
      if reason is :closed | :idle and has_words(connection.buffered()) { fail Refusal.bad_command }
      if reason is not :too_long { fail reason }
      skip_long_blank_line(edit connection)
      continue
    }

    if has_words(line) { return line }
  }
}

fn has_words(line: [u8]) -> Bool { not line.trim().is_empty() }

// A line with no words is ignored however long it is. Any other long line ends the connection.
fn skip_long_blank_line(edit connection: listener.Connection) {
  loop {
    byte = connection.read_exact(1)[0]
    if byte == '\n' { return }
    if not byte.is_space() { fail listener.EndReason.too_long }
  }
}

// ## Ending

// The listener calls this whenever a connection ends, unless handle_connection returned normally.
pub fn send_goodbye(socket: net.Conn, reason: listener.EndReason) {
  match reason {
    :full => _ = Net.write(socket, "ERR try_later\n")
    :draining => _ = Net.write(socket, "ERR stopping\n")
    :too_long => _ = Net.write(socket, bad_command_line)
    :idle | :stopped(_) | :closed | :aborted => {}
  }
}
