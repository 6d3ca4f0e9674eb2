// NEXT, and the order of the line. src/floor.tests has technicians who hang up.
import tasks
import server/scenarios { checkpoint, close, send_sigterm, set_disk_fault, start, wait }
import /src/testing/scene { post, receive, send, sign_in, stock, with_server }

with scenarios

test "technicians are served in the order that they began waiting, and not that they connected" {
  with_server(() => {
    stock(["STANDARD volt", "STANDARD mass", "STANDARD heat"])
    sign_in(["cy", "bob", "ann"])
    for name in ["ann", "bob", "cy"] { expect send(name, "NEXT") == "" }
    close("desk")  // It would time out, unlike a technician's connection.
    wait(1h, jumps: 10)

    stock(["INSTRUMENT meter volt 2027-01-09", "INSTRUMENT scale mass 2027-01-05"])
    expect receive("ann") == "OK working meter volt 2027-01-09 2"
    expect receive("bob") == "OK working scale mass 2027-01-05 -2"
    expect receive("cy") == ""
  })
}

test "an instrument whose standard is out is passed over, however overdue it is" {
  with_server(() => {
    stock(["STANDARD volt", "STANDARD mass", "INSTRUMENT scale mass 2027-03-01"])
    stock(["INSTRUMENT probe volt 2026-01-08", "INSTRUMENT meter volt 2026-01-07"])
    sign_in(["ann", "bob", "cy"])
    expect send("ann", "NEXT") == "OK working meter volt 2026-01-07 -365"
    expect send("bob", "NEXT") == "OK working scale mass 2027-03-01 53"
    expect send("cy", "NEXT") == ""
    expect send("ann", "NEXT") == "ERR busy"
    expect send("desk", "QUEUE") == "OK 1 of 1\nprobe volt 2026-01-08 -364"
  })
}

test "when technicians ask at once, one standard goes to just one of them" {
  with_server(() => {
    stock(["STANDARD volt", "INSTRUMENT meter volt 2027-01-07", "INSTRUMENT probe volt 2027-01-08"])
    names: List<Text> = ["ann", "bob", "cy"]
    sign_in(["ann", "bob", "cy"])
    replies = simulate(only: [], () => tasks.map(names, name => send(name, "NEXT")))
    expect replies.sorted() == ["", "", "OK working meter volt 2027-01-07 0"]
  })
}

// Ann's instrument takes a while to save. Meanwhile it looks as if there's work for Bob, and then
// there really is some just before Cy asks.
test "nobody passes a technician who is waiting on a slow disk" {
  with_server(() => {
    stock(["STANDARD volt", "STANDARD mass", "INSTRUMENT meter volt 2027-01-07"])
    sign_in(["ann", "bob", "cy"])
    set_disk_fault(:slow(1s))
    simulate(only: [], () => {
      post("ann", "NEXT")
      post("bob", "NEXT")
      post("desk", "INSTRUMENT scale mass 2027-01-07")
      post("cy", "NEXT")
      wait(10s)
    })

    expect receive("ann") == "OK working meter volt 2027-01-07 0"
    expect receive("bob") == "OK working scale mass 2027-01-07 0"
    expect receive("cy") == ""
  })
}

test "a long wait costs nobody their place, and nor do others hanging up" {
  with_server(() => {
    stock(["STANDARD volt", "STANDARD mass", "STANDARD heat"])
    sign_in(["ann", "bob", "cy", "di", "ed"])
    for name in ["ed", "di", "cy", "bob", "ann"] { expect send(name, "NEXT") == "" }
    for name in ["desk", "ed", "cy"] { close(name) }
    wait(30 * 24h, jumps: 10)
    expect send("desk", "WAITING") == "OK 3"

    stock(["INSTRUMENT meter volt 2027-02-06", "INSTRUMENT scale mass 2027-02-06"])
    expect receive("di") == "OK working meter volt 2027-02-06 0"
    expect receive("bob") == "OK working scale mass 2027-02-06 0"
    expect receive("ann") == ""
  })
}

test "a shutdown tells those who are waiting, and work is still assigned after it" {
  with_server(() => {
    stock(["STANDARD volt", "INSTRUMENT meter volt 2027-01-07"])
    sign_in(["ann", "bob"])
    expect send("ann", "NEXT") == "OK working meter volt 2027-01-07 0"
    expect send("bob", "NEXT") == ""

    since = checkpoint()
    send_sigterm()
    expect since.exit_codes() == [0]
    expect receive("bob") == "ERR stopping"

    start([])
    expect send("ann-again", "HELLO ann") == "OK working meter volt 2027-01-07 0"
  })
}
