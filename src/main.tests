// These tests run the real main on a simulated network, disk and clock.
import tasks
import server/scenarios { power_loss, set_disk_fault, start, wait, write_bytes }

with scenarios

fn with_server(scenario: fn()) {
  scenarios.run(main, settings: ["--listen", "127.0.0.1:8090"], scenario)
}

// Sends a request on the named connection, which stays open, and returns what arrives in a second.
fn send(connection: Str, request: Str) -> Text {
  write_bytes(connection, "{request}\n", 1s).bytes().utf8_lossy().trim_end()
}

test "a standard is added once, and survives a power failure" {
  with_server(() => {
    expect send("desk", "STANDARD volt") == "OK"
    power_loss()
    start([])
    expect send("later", "STANDARD volt") == "ERR exists"
  })
}

test "when two desks add the same standard at once, only one succeeds" {
  with_server(() => {
    replies = simulate(only: [], () => tasks.map_index(2, i => send("desk-{i}", "STANDARD volt")))
    expect replies.sorted() == ["ERR exists", "OK"]
  })
}

test "a name is up to 64 characters of printable ASCII" {
  with_server(() => {
    expect send("desk", "STANDARD {"x".repeat(64)}") == "OK"
    for name in ["x".repeat(65), "µV", "a\u{1b}b"] {
      expect send("desk", "STANDARD {name}") == "ERR bad_name"
    }
  })
}

test "a line that isn't a request closes the connection, and the lines after it aren't run" {
  with_server(() => {
    line: Text = each("", "STANDARD", "standard volt", "x".repeat(2_000))
    reply = write_bytes("stranger", "{line}\nSTANDARD volt\n", 1s)
    expect reply.bytes() == "ERR bad_command\n"
    expect reply.is_closed()
    expect send("desk", "STANDARD volt") == "OK"
  })
}

test "a change that doesn't fit on the disk is refused, and can be sent again" {
  with_server(() => {
    expect send("desk", "STANDARD volt") == "OK"
    set_disk_fault(:full)
    expect send("desk", "STANDARD mass") == "ERR try_later"

    set_disk_fault(:ok)
    wait(5s)
    expect send("desk", "STANDARD mass") == "OK"
  })
}
