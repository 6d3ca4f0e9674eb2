// Starts the built server for the scripts in this folder, and talks to it on real sockets.
import exec
import net
import tasks
import server/listener

const desk_count = 200

pub unique type Client { socket: net.Conn, connection: listener.Connection }

pub fn connect(port: net.Port) -> Client {
  socket = net.connect("127.0.0.1", port)
  connection = listener.wrap_outgoing(socket.id(), 60s)
  Client { socket, connection }
}

pub fn Client.receive(edit self) -> Text { @connection.read_line(1_024).utf8_lossy() }

pub fn Client.ask(edit self, request: Str) -> Text {
  @connection.send("{request}\n")
  @receive()
}

pub fn check(reply: Str, start: Str) {
  if reply.starts_with(start) { return }
  Log.line("expected {start}, but got {reply}")
  panic("wrong reply")
}

// Every name is as long as it may be.
pub fn name(kind: Str, number: Int) -> Text { "{kind}{number.zero_pad(63)}" }

pub fn send_all(port: net.Port, count: Int, request: fn(Int) -> Text) {
  requests = List.filled_by(count, request)
  tasks.map(requests.chunks(count / desk_count).list(), batch => {
    var desk = connect(port)
    for line in batch { check(desk.ask(line), "OK") }
  })
}

pub fn start(port: net.Port) -> exec.Child {
  program = Env.get("PROGRAM") else panic("PROGRAM isn't set")
  command = exec.any_program(program, ["--listen", "127.0.0.1:{port}", "--data", "data-{port}"])
  :started(server) = exec.start(command, exec.Start { output: :pipe, error: :inherit })
    else panic("the server didn't start")
  if Exec.stream(server, :output)?.next() is none { panic("the server didn't start") }
  server
}

pub fn stop(take server: exec.Child) {
  if exec.stop(server, :term, 30s) is not :exited(0) { panic("the server didn't stop cleanly") }
}
