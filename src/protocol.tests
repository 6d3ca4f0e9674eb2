// Clients whose input stops partway through a line, played against the real main.
import test_peers { Client, Step, send }
import ./main
import ./testing/peers { dial, play }

with main

// Sends `text`, and stays connected.
fn caller(name: Str, at_ms: Int, text: Str) -> Client {
  Client { name, steps: [dial(at_ms), send(0, text)] }
}

// Sends `text`, and closes its sending side.
fn piper(name: Str, at_ms: Int, text: Str) -> Client {
  Client { name, steps: caller(name, at_ms, text).steps + [Step { action: :shutdown }] }
}

// Returns the lines that each client got in 80 seconds, and then "(closed)" if the server closed
// its connection.
fn heard_by(clients: [Client]) -> Map<Text, List<Text>> {
  var heard = Map.of(clients, client => (client.name, List<Text>()))
  played = play(80_000, clients, (event, reply) => {
    heard[event.peer].push(reply)
    []
  })

  for name in played.closed { heard[name].push("(closed)") }
  heard
}

test "a last line with no newline is refused if it has any words, and isn't carried out" {
  heard = heard_by([
    piper("desk", 100, "STANDARD volt\n"),
    piper("file", 1_000, "INSTRUMENT a volt 2027-01-10\nINSTRUMENT b volt 2027-01-11"),
    caller("silent", 2_000, "WITHDRAW a"),
    piper("blank", 3_000, "WAITING\n   "),
    piper("later", 70_000, "QUEUE 1\nWITHDRAW a\n"),
  ])
  expect heard["file"] == ["OK", "ERR bad_command", "(closed)"]
  expect heard["silent"] == ["ERR bad_command", "(closed)"]
  expect heard["blank"] == ["OK 0", "(closed)"]
  expect heard["later"] == ["OK 0 of 1", "OK", "(closed)"]
}

// Each line adds a standard, which is named for its number, or else is blank.
type Shape = plain | crlf | padded | blank | long_blank
type Shapes = List<Shape> where it.size <= 4

fn line_of(shape: Shape, number: Int) -> Text {
  match shape {
    :plain => "STANDARD s{number}x\n"
    :crlf => "STANDARD s{number}x\r\n"
    :padded => " \tSTANDARD s{number}x  \n"
    :blank => " \t\r\n"
    :long_blank => "{" ".repeat(1_100)}\n"
  }
}

test "wherever input stops, each line with words gets one reply, and only whole ones are run" (
  whole: Shapes,
  last: Shape,
  missing: u8,
  closes: Bool,
) {
  line = line_of(last, whole.size)
  rest = line.first_bytes(line.size - 1 - missing % line.size)
  text = "HELLO ann\n{List.filled_by(whole.size, i => line_of(whole[i], i)).join("")}{rest}"
  heard = heard_by([
    if closes { piper("ann", 100, text) } else { caller("ann", 100, text) },
    piper("later", 70_000, "STANDARDS 9\n"),
  ])

  added = whole.count(shape => shape is not :blank | :long_blank)
  var due: List<Text> = ["OK idle"]
  due.grow_by(added, "OK")
  if not rest.is_blank() { due.push("ERR bad_command") }
  if closes or not rest.is_empty() { due.push("(closed)") }
  expect heard["ann"] == due
  expect heard["later"] == ["OK 0 of {added}", "(closed)"]
}

test "closing the sending side ends a wait with no reply, even behind half a line" {
  heard = heard_by([piper("ann", 100, "HELLO ann\nNEXT\nDONE me")])
  expect heard["ann"] == ["OK idle", "(closed)"]
}

test "a browser's request gets no reply" {
  heard = heard_by([caller("browser", 100, "POST / HTTP/1.1\r\n\r\nSTANDARD volt")])
  expect heard["browser"] == ["(closed)"]
}
