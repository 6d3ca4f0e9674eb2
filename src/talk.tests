// How lines are read: blank, long, unfinished and those that aren't requests.
import test_peers { Client, Step }
import server/scenarios { close, wait, write_bytes }
import ./main
import ./testing/peers { dial, play }
import ./testing/scene { receive, send, sign_in, stock, with_lab, with_server }

// Sends `text`, and stays connected.
fn caller(name: Str, at_ms: Int, text: Str) -> Client {
  Client { name, steps: [dial(at_ms), test_peers.send(0, text)] }
}

// Sends `text`, and closes its sending side.
fn piper(name: Str, at_ms: Int, text: Str) -> Client {
  Client { name, steps: caller(name, at_ms, text).steps + [Step { action: :shutdown }] }
}

// Returns the lines that each client got in 80 seconds, and then "(closed)" if the server closed
// its connection.
fn heard_by(clients: [Client]) -> Map<Text, List<Text>> {
  var heard = Map.of(clients, client => (client.name, List<Text>()))
  played = play(80_000, clients, (event, reply) => {
    heard[event.peer].push(reply)
    []
  })

  for name in played.closed { heard[name].push("(closed)") }
  heard
}

// ## Lines with no words

test "a technician who presses Enter while waiting gets the work, and stays connected"
    with scenarios {
  with_server(() => {
    stock(["STANDARD volt"])
    sign_in(["ann"])
    expect send("ann", "NEXT\n\n") == ""
    stock(["INSTRUMENT meter volt 2027-01-10"])
    expect write_bytes("ann", "", 1s).bytes().utf8_lossy() == "OK working meter volt 2027-01-10 3\n"
    expect send("ann", "DONE meter") == "OK holding volt"
  })
}

test "lines with no words get no reply, but half a request still closes the connection"
    with scenarios {
  with_server(() => {
    expect write_bytes("desk", "\n   \n\r\nWAITING\n", 1s).bytes().utf8_lossy() == "OK 0\n"
    reply = write_bytes("desk", "WITHDRAW\n", 1s)
    expect reply.bytes() == "ERR bad_command\n"
    expect reply.is_closed()
  })
}

test "a blank line that arrives slowly takes none of the next request's minute" with scenarios {
  with_server(() => {
    sign_in(["ann"])
    for part in [" ", "\n ", "\nWAIT"] { expect not write_bytes("ann", part, 50s).is_closed() }
    expect send("ann", "ING") == "OK 0"
  })
}

table Blank       | text: Str {
  space           | " "
  tab             | "\t"
  carriage_return | "\r"
  form_feed       | "\u{c}"
  held_down_space | " ".repeat(1_100)  // This is longer than a request may be.
}

type Blanks = List<Blank> where it.size <= 4

fn line_of(blanks: Blanks) -> Text { blanks.map(blank => Text(blank.text)).join("") }

test "a line with no words gets no reply and changes nothing, whatever its sender is doing" (
  blanks: Blanks,
) with scenarios {
  with_server(() => {
    stock(["STANDARD volt", "STANDARD mass", "STANDARD heat"])
    stock(["INSTRUMENT meter volt 2027-01-07", "INSTRUMENT scale mass 2027-01-07"])
    sign_in(["idle", "working", "holding", "first", "second"])
    expect send("working", "NEXT") == "OK working meter volt 2027-01-07 0"
    expect send("holding", "NEXT\nDONE scale").ends_with("OK holding mass")
    for name in ["first", "second"] { expect send(name, "NEXT") == "" }

    for name in ["newcomer", "desk", "idle", "working", "holding", "first"] {
      reply = write_bytes(name, "{line_of(blanks)}\n", 1s)
      expect reply.bytes().is_empty() and not reply.is_closed()
    }

    wait(2m)  // It mustn't count as the start of a request, which has a minute to arrive.
    expect send("newcomer", "INSTRUMENT oven heat 2027-01-07") == "OK"
    expect receive("first") == "OK working oven heat 2027-01-07 0"
    expect send("desk", "WAITING") == "OK 1"
    expect send("first", "DONE oven") == "OK holding heat"
    expect send("idle", "HELLO idle") == "ERR signed_in"
    expect send("working", "DONE meter") == "OK holding volt"
    expect send("holding", "RETURN mass") == "OK idle"
  })
}

test "anything else among the blanks still closes the connection" (before: Blanks, after: Blanks)
    with scenarios {
  with_server(() => {
    for stray in ["x", "\u{0}", "\u{b}", "\u{a0}"] {
      reply = write_bytes("stranger", "{line_of(before)}{stray}{line_of(after)}\nWAITING\n", 1s)
      expect reply.bytes() == "ERR bad_command\n" and reply.is_closed()
      close("stranger")
    }
  })
}

// ## Lines that aren't requests, or are too long

test "a line that isn't a request closes the connection, and the lines after it aren't run"
    with scenarios {
  with_server(() => {
    line: Text = each("STANDARD", "standard volt", "x".repeat(2_000))
    reply = write_bytes("stranger", "{line}\nSTANDARD volt\n", 1s)
    expect reply.bytes() == "ERR bad_command\n"
    expect reply.is_closed()
    expect send("desk", "STANDARD volt") == "OK"
  })
}

test "a request can have 1,024 bytes, and one more closes the connection" with scenarios {
  with_lab(() => {
    expect send("desk", "STANDARD amp".pad_end(1_024)) == "OK"
    reply = write_bytes("desk", "{"STANDARD mass".pad_end(1_025)}\n", 1s)
    expect reply.bytes() == "ERR bad_command\n" and reply.is_closed()
    expect send("other", "STANDARDS") == "OK 3 of 3\nvolt free\nohm free\namp free"
  })
}

test "a browser's request gets no reply" with main {
  heard = heard_by([caller("browser", 100, "POST / HTTP/1.1\r\n\r\nSTANDARD volt")])
  expect heard["browser"] == ["(closed)"]
}

// ## Unfinished lines, and silence

test "a line that's left unfinished for a minute closes even a technician's connection"
    with scenarios {
  with_server(() => {
    sign_in(["ann"])
    expect not write_bytes("ann", "NEX", 55s).is_closed()
    reply = write_bytes("ann", "", 10s)
    expect reply.bytes() == "ERR bad_command\n" and reply.is_closed()
    expect send("again", "HELLO ann") == "OK idle"
  })
}

test "ten silent minutes close a desk's connection, and not a technician's" with scenarios {
  with_lab(() => {
    for name in ["first", "second"] { expect send(name, "WAITING") == "OK 0" }
    wait(9m)
    expect send("second", "WAITING") == "OK 0"
    expect not write_bytes("first", "", 50s).is_closed()
    reply = write_bytes("first", "", 10s)
    expect reply.bytes().is_empty() and reply.is_closed()

    wait(1m)
    for name in ["second", "ann"] { expect send(name, "WAITING") == "OK 0" }
  })
}

test "a last line with no newline is refused if it has any words, and isn't carried out" with main {
  heard = heard_by([
    piper("desk", 100, "STANDARD volt\n"),
    piper("file", 1_000, "INSTRUMENT a volt 2027-01-10\nINSTRUMENT b volt 2027-01-11"),
    caller("silent", 2_000, "WITHDRAW a"),
    piper("blank", 3_000, "WAITING\n   "),
    piper("later", 70_000, "QUEUE 1\nWITHDRAW a\n"),
  ])
  expect heard["file"] == ["OK", "ERR bad_command", "(closed)"]
  expect heard["silent"] == ["ERR bad_command", "(closed)"]
  expect heard["blank"] == ["OK 0", "(closed)"]
  expect heard["later"] == ["OK 0 of 1", "OK", "(closed)"]
}

// Each line adds a standard, which is named for its number, or else is blank.
type Shape = plain | crlf | padded | blank | long_blank
type Shapes = List<Shape> where it.size <= 4

fn shaped_line(shape: Shape, number: Int) -> Text {
  match shape {
    :plain => "STANDARD s{number}x\n"
    :crlf => "STANDARD s{number}x\r\n"
    :padded => " \tSTANDARD s{number}x  \n"
    :blank => " \t\r\n"
    :long_blank => "{" ".repeat(1_100)}\n"
  }
}

test "wherever input stops, each line with words gets one reply, and only whole ones are run" (
  whole: Shapes,
  last: Shape,
  missing: u8,
  closes: Bool,
) with main {
  line = shaped_line(last, whole.size)
  rest = line.first_bytes(line.size - 1 - missing % line.size)
  text = "HELLO ann\n{List.filled_by(whole.size, i => shaped_line(whole[i], i)).join("")}{rest}"
  heard = heard_by([
    if closes { piper("ann", 100, text) } else { caller("ann", 100, text) },
    piper("later", 70_000, "STANDARDS 9\n"),
  ])

  added = whole.count(shape => shape is not :blank | :long_blank)
  var due: List<Text> = ["OK idle"]
  due.grow_by(added, "OK")
  if not rest.is_blank() { due.push("ERR bad_command") }
  if closes or not rest.is_empty() { due.push("(closed)") }
  expect heard["ann"] == due
  expect heard["later"] == ["OK 0 of {added}", "(closed)"]
}

test "closing the sending side ends a wait with no reply, even behind half a line" with main {
  heard = heard_by([piper("ann", 100, "HELLO ann\nNEXT\nDONE me")])
  expect heard["ann"] == ["OK idle", "(closed)"]
}
