// These tests run the real main on a simulated network, disk and clock.
import tasks
import server/scenarios {
  checkpoint, close, kill, power_loss, send_sigterm, set_disk_fault, start, wait, write_bytes,
}
import ./testing/scene {
  do_jobs, pass_midnight, post, receive, send, set_clock, sign_in, stock, with_ann_holding,
  with_batch, with_bob_waiting, with_lab, with_server,
}

with scenarios

// ## The front desk

test "a standard is added once, and survives a power failure" {
  with_server(() => {
    expect send("desk", "STANDARD volt") == "OK"
    power_loss()
    start([])
    expect send("later", "STANDARD volt") == "ERR exists"
  })
}

test "when two desks add the same standard at once, only one succeeds" {
  with_server(() => {
    replies = simulate(only: [], () => tasks.map_index(2, i => send("desk-{i}", "STANDARD volt")))
    expect replies.sorted() == ["ERR exists", "OK"]
  })
}

test "a name is up to 64 characters of printable ASCII" {
  with_server(() => {
    expect send("desk", "STANDARD {"x".repeat(64)}") == "OK"
    for name in ["x".repeat(65), "µV", "a\u{1b}b"] {
      for request in ["STANDARD {name}", "INSTRUMENT {name} volt 2027-01-07", "HELLO {name}"] {
        expect send("desk", request) == "ERR bad_name"
      }
    }
  })
}

test "names that differ only in case are different names" {
  with_lab(() => {
    stock(["INSTRUMENT dmm-7 volt 2027-01-10", "INSTRUMENT DMM-7 volt 2027-01-09"])
    expect send("desk", "SUSPEND VOLT") == "ERR no_standard"
    expect send("other", "HELLO Ann") == "OK idle"
    expect send("ann", "NEXT") == "OK working DMM-7 volt 2027-01-09 2"
    expect send("ann", "DONE dmm-7") == "ERR not_yours"
  })
}

test "a request can have 1,024 bytes, and one more closes the connection" {
  with_lab(() => {
    expect send("desk", "STANDARD amp".pad_end(1_024)) == "OK"
    reply = write_bytes("desk", "{"STANDARD mass".pad_end(1_025)}\n", 1s)
    expect reply.bytes() == "ERR bad_command\n" and reply.is_closed()
    expect send("other", "STANDARDS") == "OK 3 of 3\nvolt free\nohm free\namp free"
  })
}

test "ten silent minutes close a desk's connection, and not a technician's" {
  with_lab(() => {
    for name in ["first", "second"] { expect send(name, "WAITING") == "OK 0" }
    wait(9m)
    expect send("second", "WAITING") == "OK 0"
    expect not write_bytes("first", "", 50s).is_closed()
    reply = write_bytes("first", "", 10s)
    expect reply.bytes().is_empty() and reply.is_closed()

    wait(1m)
    for name in ["second", "ann"] { expect send(name, "WAITING") == "OK 0" }
  })
}

test "a line that isn't a request closes the connection, and the lines after it aren't run" {
  with_server(() => {
    line: Text = each("STANDARD", "standard volt", "x".repeat(2_000))
    reply = write_bytes("stranger", "{line}\nSTANDARD volt\n", 1s)
    expect reply.bytes() == "ERR bad_command\n"
    expect reply.is_closed()
    expect send("desk", "STANDARD volt") == "OK"
  })
}

test "a line that's left unfinished for a minute closes even a technician's connection" {
  with_server(() => {
    sign_in(["ann"])
    expect not write_bytes("ann", "NEX", 55s).is_closed()
    reply = write_bytes("ann", "", 10s)
    expect reply.bytes() == "ERR bad_command\n" and reply.is_closed()
    expect send("again", "HELLO ann") == "OK idle"
  })
}

test "a change that doesn't fit on the disk is refused, and can be sent again" {
  with_server(() => {
    expect send("desk", "STANDARD volt") == "OK"
    set_disk_fault(:full)
    expect send("desk", "STANDARD mass") == "ERR try_later"

    set_disk_fault(:ok)
    wait(5s)
    expect send("desk", "STANDARD mass") == "OK"
  })
}

test "the queue is in order of deadline, and an overdue instrument has a negative count" {
  with_server(() => {
    stock([
      "STANDARD volt",
      "INSTRUMENT later volt 2027-02-01",
      "INSTRUMENT today volt 2027-01-07",
      "INSTRUMENT overdue volt 2026-12-31",
    ])
    expect send("desk", "QUEUE") == """
      OK 3 of 3
      overdue volt 2026-12-31 -7
      today volt 2027-01-07 0
      later volt 2027-02-01 25
      """
    expect send("desk", "QUEUE 2") == "OK 1 of 3\nlater volt 2027-02-01 25"
  })
}

test "the count changes at midnight in the lab's time zone" {
  with_server(() => {
    stock(["STANDARD volt", "INSTRUMENT meter volt 2027-01-07"])
    power_loss()
    start(["TZ=JST-9"])

    set_clock("2027-01-07T14:59:00Z")
    expect send("tokyo", "QUEUE") == "OK 1 of 1\nmeter volt 2027-01-07 0"
    wait(1m)
    expect send("tokyo", "QUEUE") == "OK 1 of 1\nmeter volt 2027-01-07 -1"
  })
}

test "an instrument needs a new name, a known standard and a real date" {
  with_server(() => {
    stock(["STANDARD volt", "INSTRUMENT meter volt 2027-01-08"])
    expect send("desk", "INSTRUMENT meter volt 2027-01-09") == "ERR exists"
    expect send("desk", "INSTRUMENT scale mass 2027-01-09") == "ERR no_standard"
    for date in ["2027-02-29", "2027-1-9", "2027-01-09T00:00", "10000-01-01", "soon"] {
      expect send("desk", "INSTRUMENT probe volt {date}") == "ERR bad_date"
    }

    for skip in ["-1", "x", "9223372036854775807", "9".repeat(30)] {
      expect send("desk", "QUEUE {skip}") == "ERR bad_number"
    }

    expect send("desk", "QUEUE") == "OK 1 of 1\nmeter volt 2027-01-08 1"
  })
}

// ## Waiting for an instrument

test "technicians are served in the order that they began waiting, and not that they connected" {
  with_server(() => {
    stock(["STANDARD volt", "STANDARD mass", "STANDARD heat"])
    sign_in(["cy", "bob", "ann"])
    for name in ["ann", "bob", "cy"] { expect send(name, "NEXT") == "" }
    close("desk")  // It would time out, unlike a technician's connection.
    wait(1h, jumps: 10)

    stock(["INSTRUMENT meter volt 2027-01-09", "INSTRUMENT scale mass 2027-01-05"])
    expect receive("ann") == "OK working meter volt 2027-01-09 2"
    expect receive("bob") == "OK working scale mass 2027-01-05 -2"
    expect receive("cy") == ""
  })
}

test "an instrument whose standard is out is passed over, however overdue it is" {
  with_server(() => {
    stock(["STANDARD volt", "STANDARD mass", "INSTRUMENT scale mass 2027-03-01"])
    stock(["INSTRUMENT probe volt 2026-01-08", "INSTRUMENT meter volt 2026-01-07"])
    sign_in(["ann", "bob", "cy"])
    expect send("ann", "NEXT") == "OK working meter volt 2026-01-07 -365"
    expect send("bob", "NEXT") == "OK working scale mass 2027-03-01 53"
    expect send("cy", "NEXT") == ""
    expect send("ann", "NEXT") == "ERR busy"
    expect send("desk", "QUEUE") == "OK 1 of 1\nprobe volt 2026-01-08 -364"
  })
}

test "a technician has one connection, and a connection has one technician" {
  with_server(() => {
    expect send("ann", "NEXT") == "ERR no_hello"
    sign_in(["ann"])
    expect send("ann", "HELLO bob") == "ERR signed_in"
    expect send("other", "HELLO ann") == "ERR name_in_use"
    expect send("other", "HELLO bob") == "OK idle"
  })
}

test "a technician who has finished, and is still connected, can't be impersonated" {
  with_server(() => {
    stock(["STANDARD volt", "INSTRUMENT meter volt 2027-01-10"])
    sign_in(["ann"])
    expect send("ann", "NEXT") == "OK working meter volt 2027-01-10 3"
    expect send("ann", "DONE meter") == "OK holding volt"
    expect send("other", "HELLO ann") == "ERR name_in_use"
    expect send("other", "RETURN volt") == "ERR no_hello"
    expect send("desk", "STANDARDS") == "OK 1 of 1\nvolt out ann"
  })
}

// It asks twice, since a HELLO that's refused mustn't free the name either.
fn expect_in_use(technicians: [Str]) {
  for name in technicians {
    expect send("other", "HELLO {name}\nHELLO {name}") == "ERR name_in_use\nERR name_in_use"
  }
}

test "a name stays signed in after any request, whether it's accepted or refused" {
  with_server(() => {
    sign_in(["ann", "bob"])
    for (request, reply) in [
      ("", ""),
      ("STANDARD volt", "OK"),
      ("STANDARD volt", "ERR exists"),
      ("STANDARD µV", "ERR bad_name"),
      ("INSTRUMENT meter volt 2027-01-07", "OK"),
      ("INSTRUMENT probe mass 2027-01-07", "ERR no_standard"),
      ("INSTRUMENT probe volt soon", "ERR bad_date"),
      ("INSTRUMENT probe volt 2027-01-07", "OK"),
      ("WITHDRAW probe", "OK"),
      ("WITHDRAW probe", "ERR no_instrument"),
      ("REDO volt 2027-01-07 2027-01-07", "OK 0"),
      ("SUSPEND volt", "OK"),
      ("SUSPEND mass", "ERR no_standard"),
      ("CERTIFY volt 2027-01-07", "OK"),
      ("QUEUE 1", "OK 0 of 1"),
      ("QUEUE x", "ERR bad_number"),
      ("STANDARDS 1", "OK 0 of 1"),
      ("CERTIFICATES 1", "OK 0 of 1"),
      ("TRACE volt", "OK 0 of 0"),
      ("TRACE mass", "ERR no_standard"),
      ("WAITING", "OK 0"),
      ("HELLO ann", "ERR signed_in"),
      ("HELLO bob", "ERR signed_in"),
      ("NEXT", "OK working meter volt 2027-01-07 0"),
      ("NEXT", "ERR busy"),
      ("WITHDRAW meter", "ERR on_bench"),
      ("RETURN volt", "ERR unfinished"),
      ("PUTBACK meter", "OK holding volt"),
      ("MORE volt", "OK working meter volt 2027-01-07 0"),
      ("MORE volt", "ERR unfinished"),
      ("PUTBACK meter", "OK holding volt"),
      ("DONE meter", "ERR not_yours"),
      ("RETURN volt", "OK idle"),
      ("NEXT", "OK working meter volt 2027-01-07 0"),
      ("DONE meter", "OK holding volt"),
      ("MORE volt", "OK holding volt"),
    ] {
      expect send("ann", request) == reply
      expect_in_use(["ann", "bob"])
    }

    set_disk_fault(:full)
    expect send("ann", "RETURN volt") == "ERR try_later"
    expect_in_use(["ann", "bob"])
  })
}

// The simulated network ignores this setting, so slow/dead_technicians.py tests what it does.
test "a technician's connection has a time limit on replies that aren't acknowledged" {
  with_server(() => {
    sign_in(["ann"])
    expect Sockets.set_option.calls.any(
      call => call.args.what is :user_timeout and call.args.value is :time(limit) and limit <= 90s
    )
  })
}

test "when technicians ask at once, one standard goes to just one of them" {
  with_server(() => {
    stock(["STANDARD volt", "INSTRUMENT meter volt 2027-01-07", "INSTRUMENT probe volt 2027-01-08"])
    names: List<Text> = ["ann", "bob", "cy"]
    sign_in(["ann", "bob", "cy"])
    replies = simulate(only: [], () => tasks.map(names, name => send(name, "NEXT")))
    expect replies.sorted() == ["", "", "OK working meter volt 2027-01-07 0"]
  })
}

// Ann's instrument takes a while to save. Meanwhile it looks as if there's work for Bob, and then
// there really is some just before Cy asks.
test "nobody passes a technician who is waiting on a slow disk" {
  with_server(() => {
    stock(["STANDARD volt", "STANDARD mass", "INSTRUMENT meter volt 2027-01-07"])
    sign_in(["ann", "bob", "cy"])
    set_disk_fault(:slow(1s))
    simulate(only: [], () => {
      post("ann", "NEXT")
      post("bob", "NEXT")
      post("desk", "INSTRUMENT scale mass 2027-01-07")
      post("cy", "NEXT")
      wait(10s)
    })

    expect receive("ann") == "OK working meter volt 2027-01-07 0"
    expect receive("bob") == "OK working scale mass 2027-01-07 0"
    expect receive("cy") == ""
  })
}

test "a long wait costs nobody their place, and nor do others hanging up" {
  with_server(() => {
    stock(["STANDARD volt", "STANDARD mass", "STANDARD heat"])
    sign_in(["ann", "bob", "cy", "di", "ed"])
    for name in ["ed", "di", "cy", "bob", "ann"] { expect send(name, "NEXT") == "" }
    for name in ["desk", "ed", "cy"] { close(name) }
    wait(30 * 24h, jumps: 10)
    expect send("desk", "WAITING") == "OK 3"

    stock(["INSTRUMENT meter volt 2027-02-06", "INSTRUMENT scale mass 2027-02-06"])
    expect receive("di") == "OK working meter volt 2027-02-06 0"
    expect receive("bob") == "OK working scale mass 2027-02-06 0"
    expect receive("ann") == ""
  })
}

test "a shutdown tells those who are waiting, and work is still assigned after it" {
  with_server(() => {
    stock(["STANDARD volt", "INSTRUMENT meter volt 2027-01-07"])
    sign_in(["ann", "bob"])
    expect send("ann", "NEXT") == "OK working meter volt 2027-01-07 0"
    expect send("bob", "NEXT") == ""

    since = checkpoint()
    send_sigterm()
    expect since.exit_codes() == [0]
    expect receive("bob") == "ERR stopping"

    start([])
    expect send("ann-again", "HELLO ann") == "OK working meter volt 2027-01-07 0"
  })
}

// ## Lines with no words

test "a technician who presses Enter while waiting gets the work, and stays connected" {
  with_server(() => {
    stock(["STANDARD volt"])
    sign_in(["ann"])
    expect send("ann", "NEXT\n\n") == ""
    stock(["INSTRUMENT meter volt 2027-01-10"])
    expect write_bytes("ann", "", 1s).bytes().utf8_lossy() == "OK working meter volt 2027-01-10 3\n"
    expect send("ann", "DONE meter") == "OK holding volt"
  })
}

test "lines with no words get no reply, but half a request still closes the connection" {
  with_server(() => {
    expect write_bytes("desk", "\n   \n\r\nWAITING\n", 1s).bytes().utf8_lossy() == "OK 0\n"
    reply = write_bytes("desk", "WITHDRAW\n", 1s)
    expect reply.bytes() == "ERR bad_command\n"
    expect reply.is_closed()
  })
}

test "a blank line that arrives slowly takes none of the next request's minute" {
  with_server(() => {
    sign_in(["ann"])
    for part in [" ", "\n ", "\nWAIT"] { expect not write_bytes("ann", part, 50s).is_closed() }
    expect send("ann", "ING") == "OK 0"
  })
}

table Blank       | text: Str {
  space           | " "
  tab             | "\t"
  carriage_return | "\r"
  form_feed       | "\u{c}"
  held_down_space | " ".repeat(1_100)  // This is longer than a request may be.
}

type Blanks = List<Blank> where it.size <= 4

fn line_of(blanks: Blanks) -> Text { blanks.map(blank => Text(blank.text)).join("") }

test "a line with no words gets no reply and changes nothing, whatever its sender is doing" (
  blanks: Blanks,
) {
  with_server(() => {
    stock(["STANDARD volt", "STANDARD mass", "STANDARD heat"])
    stock(["INSTRUMENT meter volt 2027-01-07", "INSTRUMENT scale mass 2027-01-07"])
    sign_in(["idle", "working", "holding", "first", "second"])
    expect send("working", "NEXT") == "OK working meter volt 2027-01-07 0"
    expect send("holding", "NEXT\nDONE scale").ends_with("OK holding mass")
    for name in ["first", "second"] { expect send(name, "NEXT") == "" }

    for name in ["newcomer", "desk", "idle", "working", "holding", "first"] {
      reply = write_bytes(name, "{line_of(blanks)}\n", 1s)
      expect reply.bytes().is_empty() and not reply.is_closed()
    }

    wait(2m)  // It mustn't count as the start of a request, which has a minute to arrive.
    expect send("newcomer", "INSTRUMENT oven heat 2027-01-07") == "OK"
    expect receive("first") == "OK working oven heat 2027-01-07 0"
    expect send("desk", "WAITING") == "OK 1"
    expect send("first", "DONE oven") == "OK holding heat"
    expect send("idle", "HELLO idle") == "ERR signed_in"
    expect send("working", "DONE meter") == "OK holding volt"
    expect send("holding", "RETURN mass") == "OK idle"
  })
}

test "anything else among the blanks still closes the connection" (before: Blanks, after: Blanks) {
  with_server(() => {
    for stray in ["x", "\u{0}", "\u{b}", "\u{a0}"] {
      reply = write_bytes("stranger", "{line_of(before)}{stray}{line_of(after)}\nWAITING\n", 1s)
      expect reply.bytes() == "ERR bad_command\n" and reply.is_closed()
      close("stranger")
    }
  })
}

// ## Finishing and returning

test "a standard is reserved until it's returned, and not just until the work is done" {
  with_bob_waiting(() => {
    expect send("ann", "RETURN volt") == "ERR unfinished"
    expect send("ann", "DONE meter") == "OK holding volt"
    expect send("ann", "NEXT") == "ERR busy"
    expect receive("bob") == ""

    expect send("ann", "RETURN volt") == "OK idle"
    expect receive("bob") == "OK working probe volt 2027-01-08 1"
  })
}

test "a technician who returns a standard and asks in the same breath goes to the back" {
  with_bob_waiting(() => {
    replies = simulate(only: [], () => send("ann", "DONE meter\nRETURN volt\nNEXT"))
    expect replies == "OK holding volt\nOK idle"
    expect receive("bob") == "OK working probe volt 2027-01-08 1"
  })
}

test "an instrument that's put back keeps its rank" {
  with_bob_waiting(() => {
    expect send("ann", "PUTBACK meter") == "OK holding volt"
    expect send("ann", "DONE meter") == "ERR not_yours"
    expect send("ann", "RETURN volt") == "OK idle"
    expect receive("bob") == "OK working meter volt 2027-01-07 0"
  })
}

test "nobody can report on someone else's bench" {
  with_bob_waiting(() => {
    sign_in(["cy"])
    for request in ["DONE meter", "PUTBACK meter", "RETURN volt"] {
      expect send("cy", request) == "ERR not_yours"
      expect send("desk", request) == "ERR no_hello"
    }

    expect send("ann", "DONE probe") == "ERR not_yours"
    expect receive("bob") == ""
  })
}

test "an instrument can be added again once it's finished, and not before" {
  with_bob_waiting(() => {
    expect send("desk", "INSTRUMENT meter volt 2028-01-07") == "ERR exists"
    expect send("ann", "DONE meter") == "OK holding volt"
    expect send("desk", "INSTRUMENT meter volt 2028-01-07") == "OK"
  })
}

test "the desk can see where each standard is, and how many technicians are waiting" {
  with_bob_waiting(() => {
    stock(["STANDARD mass"])
    expect send("desk", "STANDARDS") == "OK 2 of 2\nvolt out ann meter\nmass free"
    expect send("desk", "STANDARDS 1") == "OK 1 of 2\nmass free"
    expect send("desk", "WAITING") == "OK 1"

    expect send("ann", "DONE meter") == "OK holding volt"
    expect send("desk", "STANDARDS") == "OK 2 of 2\nvolt out ann\nmass free"
    expect send("ann", "RETURN volt") == "OK idle"
    expect send("desk", "STANDARDS") == "OK 2 of 2\nvolt out bob probe\nmass free"
    expect send("desk", "WAITING") == "OK 0"
  })
}

// ## Withdrawing

test "an instrument can be withdrawn once it's put back, and its standard stays out" {
  with_server(() => {
    stock(["STANDARD volt", "INSTRUMENT lost volt 2027-01-02", "INSTRUMENT meter volt 2027-01-10"])
    sign_in(["ann"])
    expect send("ann", "NEXT") == "OK working lost volt 2027-01-02 -5"
    expect send("desk", "WITHDRAW lost") == "ERR on_bench"
    expect send("ann", "PUTBACK lost") == "OK holding volt"
    expect send("desk", "WITHDRAW lost") == "OK"
    expect send("desk", "STANDARDS") == "OK 1 of 1\nvolt out ann"

    expect send("ann", "RETURN volt") == "OK idle"
    expect send("ann", "NEXT") == "OK working meter volt 2027-01-10 3"
  })
}

test "a withdrawn name that's added again ranks as new, even after a kill" {
  with_server(() => {
    stock(["STANDARD volt", "INSTRUMENT a volt 2017-03-01", "INSTRUMENT b volt 2027-03-01"])
    stock(["WITHDRAW a", "INSTRUMENT a volt 2027-03-01"])
    kill()
    start([])
    expect send("later", "QUEUE") == "OK 2 of 2\nb volt 2027-03-01 53\na volt 2027-03-01 53"
  })
}

test "only a queued instrument can be withdrawn, and not one on an absent technician's bench" {
  with_server(() => {
    stock(["STANDARD volt", "INSTRUMENT meter volt 2027-01-10", "INSTRUMENT probe volt 2027-01-11"])
    sign_in(["ann"])
    expect send("ann", "NEXT") == "OK working meter volt 2027-01-10 3"
    close("ann")
    expect send("desk", "WITHDRAW meter") == "ERR on_bench"
    expect send("desk", "WITHDRAW probe") == "OK"
    expect send("desk", "WITHDRAW probe") == "ERR no_instrument"

    expect send("ann", "HELLO ann") == "OK working meter volt 2027-01-10 3"
    expect send("ann", "DONE meter") == "OK holding volt"
    expect send("desk", "WITHDRAW meter") == "ERR no_instrument"
    expect send("desk", "WITHDRAW volt") == "ERR no_instrument"
    expect send("desk", "WITHDRAW {"x".repeat(65)}") == "ERR bad_name"
  })
}

test "withdrawing what technicians are waiting for costs nobody their place" {
  with_server(() => {
    stock(["STANDARD volt", "INSTRUMENT meter volt 2027-01-10", "INSTRUMENT probe volt 2027-01-11"])
    sign_in(["ann", "bob", "cy"])
    expect send("ann", "NEXT") == "OK working meter volt 2027-01-10 3"
    for name in ["bob", "cy"] { expect send(name, "NEXT") == "" }
    expect send("desk", "WITHDRAW probe") == "OK"
    expect send("ann", "DONE meter\nRETURN volt") == "OK holding volt\nOK idle"
    for name in ["bob", "cy"] { expect receive(name) == "" }
    expect send("desk", "WAITING") == "OK 2"

    stock(["INSTRUMENT gauge volt 2027-01-07"])
    expect receive("bob") == "OK working gauge volt 2027-01-07 0"
    expect send("desk", "WAITING") == "OK 1"
  })
}

// Checks that the probe went to Bob or was withdrawn, and that the line is still in order. Bob was
// waiting for it, with Cy behind him, and the standard has been returned.
fn expect_one_winner(to_desk: Str, to_bob: Str) {
  if to_desk == "OK" {
    expect to_bob == ""
    expect send("desk", "WAITING") == "OK 2"
    stock(["INSTRUMENT gauge volt 2027-01-09"])
    expect receive("bob") == "OK working gauge volt 2027-01-09 2"
  } else {
    expect to_desk == "ERR on_bench" and to_bob == "OK working probe volt 2027-01-08 1"
    expect send("desk", "STANDARDS") == "OK 1 of 1\nvolt out bob probe"
  }

  expect receive("cy") == ""
  expect send("desk", "WAITING") == "OK 1"
}

test "when a withdrawal and a hand-out come at once, only one succeeds" {
  with_bob_waiting(() => {
    sign_in(["cy"])
    expect send("cy", "NEXT") == ""
    expect send("ann", "DONE meter") == "OK holding volt"
    (to_ann, to_desk) = simulate(
      only: [],
      () => tasks.all(() => send("ann", "RETURN volt"), () => send("desk", "WITHDRAW probe")),
    )
    expect to_ann == "OK idle"
    expect_one_winner(to_desk, receive("bob"))
  })
}

// While the first request is being saved, it still looks as if the probe is there for the second.
test "on a slow disk, the earlier of a withdrawal and a hand-out succeeds" {
  with_server(() => {
    stock(["STANDARD volt", "INSTRUMENT probe volt 2027-01-08"])
    sign_in(["bob", "cy"])
    set_disk_fault(:slow(1s))
    is_desk_first = each(true, false)
    if is_desk_first { post("desk", "WITHDRAW probe") }
    for name in ["bob", "cy"] { post(name, "NEXT") }
    if not is_desk_first { post("desk", "WITHDRAW probe") }
    wait(10s)
    set_disk_fault(:ok)

    to_desk = receive("desk")
    expect (to_desk == "OK") == is_desk_first
    expect_one_winner(to_desk, receive("bob"))
  })
}

// ## Fit and unfit standards

test "a lapsed standard's work is passed over, and goes to the first in line once it's certified" {
  with_lab(() => {
    stock(["INSTRUMENT meter volt 2027-01-02", "INSTRUMENT box ohm 2027-01-20"])
    stock(["CERTIFY volt 2027-01-06"])
    expect send("ann", "NEXT") == "OK working box ohm 2027-01-20 13"
    for name in ["bob", "cy"] { expect send(name, "NEXT") == "" }
    expect send("desk", "QUEUE") == "OK 1 of 1\nmeter volt 2027-01-02 -5"

    stock(["CERTIFY volt 2027-01-07"])
    expect receive("bob") == "OK working meter volt 2027-01-02 -5"
    expect send("desk", "WAITING") == "OK 1"
  })
}

test "a standard that lapses at midnight stops DONE, and a wait from the day before" {
  with_lab(() => {
    stock(["CERTIFY volt 2027-01-07", "INSTRUMENT meter volt 2027-01-10"])
    expect send("ann", "NEXT") == "OK working meter volt 2027-01-10 3"
    expect send("bob", "NEXT") == ""
    pass_midnight()
    expect send("ann", "DONE meter") == "ERR unfit"
    expect send("ann", "PUTBACK meter") == "OK holding volt"
    expect send("ann", "RETURN volt") == "OK idle"
    expect receive("bob") == ""
    expect send("desk", "TRACE volt") == "OK 0 of 0"

    stock(["CERTIFY volt 2028-01-07"])
    expect receive("bob") == "OK working meter volt 2027-01-10 2"
  })
}

test "certificates are listed by date, with ties in the order added, and survive a kill" {
  with_lab(() => {
    stock(["STANDARD mass", "STANDARD heat", "CERTIFY ohm 2027-03-01", "CERTIFY heat 2027-01-05"])
    stock(["CERTIFY mass 2027-01-05", "SUSPEND heat", "SUSPEND heat"])
    kill()
    start([])
    expect send("later", "CERTIFICATES") == """
      OK 4 of 4
      mass lapsed 2027-01-05 -2
      heat suspended 2027-01-05 -2
      ohm fit 2027-03-01 53
      volt fit - -
      """
    expect send("later", "STANDARDS") == "OK 4 of 4\nvolt free\nohm free\nmass free\nheat free"
    expect send("later", "CERTIFICATES 3") == "OK 1 of 4\nvolt fit - -"
    expect send("later", "CERTIFICATES -1") == "ERR bad_number"
  })
}

test "a standard with no date is listed after even the last date there is" {
  with_lab(() => {
    stock(["CERTIFY ohm 9999-12-31"])
    expect send("desk", "CERTIFICATES") == "OK 2 of 2\nohm fit 9999-12-31 2912071\nvolt fit - -"
  })
}

test "a standard lapses at midnight in the lab's time zone, with no request to prompt it" {
  with_server(() => {
    stock(["STANDARD volt", "CERTIFY volt 2027-01-07", "INSTRUMENT meter volt 2027-01-10"])
    power_loss()
    start(["TZ=JST-9"])
    set_clock("2027-01-07T14:59:00Z")
    sign_in(["ann"])
    wait(1m)
    expect send("ann", "NEXT") == ""
  })
}

test "when a clock that ran ahead is set back, those waiting for a standard are served" {
  with_lab(() => {
    pass_midnight()
    stock(["CERTIFY volt 2027-01-07", "INSTRUMENT meter volt 2027-01-10"])
    expect send("ann", "NEXT") == ""
    set_clock("2027-01-07T12:00:00Z")
    wait(1s)
    expect receive("ann") == "OK working meter volt 2027-01-10 3"
  })
}

test "a turn that a full disk holds up until after midnight goes by the new date" {
  with_lab(() => {
    stock(["CERTIFY volt 2027-01-07", "INSTRUMENT meter volt 2027-01-10"])
    set_disk_fault(:full)
    expect send("ann", "NEXT") == ""
    pass_midnight()
    set_disk_fault(:ok)
    wait(10s)
    expect receive("ann") == ""
    expect send("desk", "WAITING") == "OK 1"
  })
}

test "a restart on a later day keeps what was handed out and done while the standard was fit" {
  with_lab(() => {
    stock(["CERTIFY volt 2027-01-07", "INSTRUMENT meter volt 2027-01-10"])
    expect send("ann", "NEXT\nDONE meter").ends_with("OK holding volt")
    pass_midnight()
    kill()
    start([])
    expect send("later", "HELLO ann\nQUEUE") == "OK holding volt\nOK 0 of 0"
    expect send("later", "TRACE volt") == "OK 1 of 1\nmeter ann 2027-01-07"
  })
}

test "after a clean stop, a technician waits until a fit standard has an instrument" {
  with_lab(() => {
    stock(["INSTRUMENT a volt 2027-01-10", "INSTRUMENT b ohm 2027-01-11"])
    stock(["CERTIFY volt 2027-01-06", "SUSPEND ohm"])
    send_sigterm()
    start([])
    for name in ["desk", "ann"] { close(name) }
    sign_in(["ann"])
    expect send("ann", "NEXT") == ""

    expect send("desk", "WITHDRAW c") == "ERR no_instrument"
    stock(["WITHDRAW a", "CERTIFY volt 2028-01-07"])
    expect receive("ann") == ""
    stock(["CERTIFY ohm 2028-01-07"])
    expect receive("ann") == "OK working b ohm 2027-01-11 4"
  })
}

test "when a suspension and a DONE come at once, the work is either refused or off the records" {
  with_bob_waiting(() => {
    (to_ann, to_desk) = simulate(
      only: [],
      () => tasks.all(() => send("ann", "DONE meter"), () => send("desk", "SUSPEND volt")),
    )
    expect to_desk == "OK"
    place = send("desk", "STANDARDS").trim_prefix("OK 1 of 1\nvolt ")
    expect (to_ann == "ERR unfit" and place == "out ann meter")
      or (to_ann == "OK holding volt" and place == "out ann")
  })
}

// While the suspension is being saved, it still looks as if there's work.
test "a technician who misses out to a suspension keeps their place" {
  with_lab(() => {
    stock(["INSTRUMENT meter volt 2027-01-10"])
    set_disk_fault(:slow(1s))
    post("desk", "SUSPEND volt")
    for name in ["bob", "ann"] { post(name, "NEXT") }
    wait(10s)
    set_disk_fault(:ok)
    expect receive("desk") == "OK"
    for name in ["bob", "ann"] { expect receive(name) == "" }

    stock(["CERTIFY volt 2027-01-07"])
    expect receive("bob") == "OK working meter volt 2027-01-10 3"
  })
}

// ## Finding and redoing work

test "a job is remembered until the instrument's next one, through adding and withdrawing it" {
  with_lab(() => {
    do_jobs("ann", "volt", ["a", "b", "c"])
    do_jobs("bob", "volt", ["a"])
    do_jobs("bob", "ohm", ["c"])
    stock(["INSTRUMENT a ohm 2027-02-01", "INSTRUMENT b ohm 2027-02-01", "WITHDRAW b"])
    expect send("desk", "TRACE volt") == "OK 2 of 2\na bob 2027-01-07\nb ann 2027-01-07"
    expect send("desk", "TRACE volt 1") == "OK 1 of 2\nb ann 2027-01-07"
    expect send("desk", "TRACE ohm") == "OK 1 of 1\nc bob 2027-01-07"
    expect send("desk", "TRACE amp x") == "ERR bad_number"
  })
}

test "REDO calls back the work since a date, oldest first, and holds it until CERTIFY" {
  with_lab(() => {
    do_jobs("ann", "volt", ["a"])
    pass_midnight()
    do_jobs("bob", "volt", ["c"])
    do_jobs("ann", "volt", ["b"])
    do_jobs("ann", "ohm", ["d"])
    expect send("desk", "TRACE volt") == """
      OK 3 of 3
      b ann 2027-01-08
      c bob 2027-01-08
      a ann 2027-01-07
      """
    expect send("desk", "REDO volt 2027-01-08 2027-01-15") == "OK 2"
    kill()
    start([])
    for name in ["desk", "ann"] { close(name) }
    expect send("desk", "QUEUE") == "OK 2 of 2\nc volt 2027-01-15 7\nb volt 2027-01-15 7"

    sign_in(["ann"])
    expect send("ann", "NEXT") == ""
    stock(["CERTIFY volt 2028-01-08"])
    expect receive("ann") == "OK working c volt 2027-01-15 7"
  })
}

test "REDO only brings deadlines forward, skips what was withdrawn, and can be repeated" {
  with_lab(() => {
    do_jobs("ann", "volt", ["d", "c", "b", "a"])
    stock(["INSTRUMENT a volt 2028-01-07", "INSTRUMENT b volt 2027-01-09"])
    stock(["INSTRUMENT c volt 2028-01-07", "WITHDRAW c"])
    for _ in 0..2 {
      expect send("desk", "REDO volt 2027-01-07 2027-01-15") == "OK 3"
    }

    expect send("desk", "QUEUE") == """
      OK 3 of 3
      b volt 2027-01-09 2
      a volt 2027-01-15 8
      d volt 2027-01-15 8
      """
    expect send("desk", "TRACE volt 2") == "OK 2 of 4\nc ann 2027-01-07\nd ann 2027-01-07"
  })
}

test "REDO goes by an instrument's latest job, and leaves one on its bench with its new standard" {
  with_lab(() => {
    do_jobs("ann", "volt", ["a", "b"])
    do_jobs("ann", "ohm", ["a"])
    stock(["INSTRUMENT b ohm 2027-06-01"])
    expect send("ann", "NEXT") == "OK working b ohm 2027-06-01 145"
    expect send("desk", "REDO volt 2027-01-01 2027-01-15") == "OK 1"
    expect send("desk", "STANDARDS") == "OK 2 of 2\nvolt free\nohm out ann b"
    expect send("ann", "PUTBACK b") == "OK holding ohm"
    expect send("desk", "QUEUE") == "OK 1 of 1\nb ohm 2027-01-15 8"
    expect send("desk", "TRACE volt") == "OK 1 of 1\nb ann 2027-01-07"
  })
}

test "bad words are refused before an unknown standard, and an empty REDO still suspends" {
  with_lab(() => {
    for request in [
      "SUSPEND amp",
      "TRACE amp",
      "CERTIFY amp 2027-02-28",
      "REDO amp 2027-01-07 2027-01-15",
    ] {
      expect send("desk", request) == "ERR no_standard"
    }

    for request in [
      "CERTIFY amp 2027-02-29",
      "REDO volt 2027-01-07 soon",
      "REDO amp x 2027-01-15",
    ] {
      expect send("desk", request) == "ERR bad_date"
    }

    for request in ["SUSPEND µV", "CERTIFY µV x", "TRACE µV x", "REDO µV x x"] {
      expect send("desk", request) == "ERR bad_name"
    }

    stock(["INSTRUMENT meter volt 2027-01-10"])
    expect send("ann", "NEXT") == "OK working meter volt 2027-01-10 3"
    expect send("desk", "REDO volt 2027-01-07 2027-01-15") == "OK 0"
    expect send("desk", "CERTIFICATES") == "OK 2 of 2\nvolt suspended - -\nohm fit - -"
    expect send("bob", "DONE meter") == "ERR not_yours"
    expect send("ann", "DONE meter") == "ERR start_over"
    stock(["CERTIFY volt 2028-01-07"])
    expect send("ann", "DONE meter") == "ERR start_over"
  })
}

test "when a REDO and a DONE come at once, the work is called back or refused, and never missed" {
  with_lab(() => {
    stock(["INSTRUMENT meter volt 2027-06-01"])
    expect send("ann", "NEXT") == "OK working meter volt 2027-06-01 145"
    (to_ann, to_desk) = simulate(
      only: [],
      () => tasks.all(
        () => send("ann", "DONE meter"),
        () => send("desk", "REDO volt 2027-01-07 2027-01-15"),
      ),
    )
    if to_ann == "ERR start_over" {
      expect to_desk == "OK 0"
    } else {
      expect to_ann == "OK holding volt" and to_desk == "OK 1"
      expect send("desk", "QUEUE") == "OK 1 of 1\nmeter volt 2027-01-15 8"
    }
  })
}

test "what was withdrawn stays withdrawn through a restart and a REDO, until it's added again" {
  with_lab(() => {
    do_jobs("ann", "volt", ["a"])
    expect send("desk", "REDO volt 2027-01-07 2027-01-15\nWITHDRAW a") == "OK 1\nOK"
    if each(true, false) { send_sigterm() } else { power_loss() }
    start([])
    expect send("later", "REDO volt 2027-01-07 2027-01-15\nQUEUE") == "OK 0\nOK 0 of 0"

    expect send("later", "INSTRUMENT a ohm 2028-01-07") == "OK"
    expect send("later", "REDO volt 2027-01-07 2027-01-15") == "OK 1"
    expect send("later", "QUEUE") == "OK 1 of 1\na ohm 2027-01-15 8"
  })
}

test "a REDO from a day that hasn't come is refused, but one with a past deadline isn't" {
  with_lab(() => {
    do_jobs("ann", "volt", ["a"])
    for (request, reply) in [
      ("REDO volt 2027-01-15 2027-01-01", "ERR in_future"),
      ("REDO amp 2027-01-08 2027-01-15", "ERR in_future"),
      ("REDO volt 2027-01-08 soon", "ERR bad_date"),
      ("REDO µV 2027-01-08 2027-01-15", "ERR bad_name"),
      ("CERTIFICATES", "OK 2 of 2\nvolt fit - -\nohm fit - -"),
      ("REDO volt 2027-01-07 2027-01-01", "OK 1"),
      ("QUEUE", "OK 1 of 1\na volt 2027-01-01 -6"),
    ] {
      expect send("desk", request) == reply
    }
  })
}

test "a REDO goes by the lab's own date, and one that was refused stays so on a later day" {
  with_lab(() => {
    expect send("desk", "REDO volt 2027-01-08 2027-01-15") == "ERR in_future"
    set_clock("2027-01-07T15:00:00Z")
    kill()
    start(["TZ=JST-9"])
    expect send("tokyo", "CERTIFICATES") == "OK 2 of 2\nvolt fit - -\nohm fit - -"
    expect send("tokyo", "REDO volt 2027-01-08 2027-01-15") == "OK 0"
  })
}

// ## Starting over

test "work that was on the bench at a REDO has to start over, even after a CERTIFY and a restart" {
  with_lab(() => {
    stock(["INSTRUMENT b volt 2027-01-10"])
    expect send("ann", "NEXT") == "OK working b volt 2027-01-10 3"
    expect send("desk", "REDO volt 2027-01-01 2027-01-09") == "OK 0"
    expect send("bob", "DONE b") == "ERR not_yours"
    expect send("ann", "DONE b") == "ERR start_over"

    stock(["CERTIFY volt 2028-01-07"])
    match each(0..3) {
      0 => kill()
      1 => power_loss()
      else => send_sigterm()
    }

    start([])
    expect send("again", "HELLO ann") == "OK working b volt 2027-01-10 3"
    expect send("again", "DONE b") == "ERR start_over"
    expect send("later", "TRACE volt") == "OK 0 of 0"

    expect send("again", "PUTBACK b") == "OK holding volt"
    expect send("again", "MORE volt") == "OK working b volt 2027-01-10 3"
    expect send("again", "DONE b") == "OK holding volt"
  })
}

test "an instrument that's called back while it's on a bench starts over, with the new deadline" {
  with_lab(() => {
    stock(["INSTRUMENT a volt 2027-01-10"])
    expect send("ann", "NEXT") == "OK working a volt 2027-01-10 3"
    expect send("ann", "DONE a\nRETURN volt") == "OK holding volt\nOK idle"
    stock(["INSTRUMENT a volt 2027-06-01"])
    expect send("ann", "NEXT") == "OK working a volt 2027-06-01 145"
    expect send("bob", "NEXT") == ""

    expect send("desk", "REDO volt 2027-01-07 2027-01-15") == "OK 1"
    expect send("ann", "DONE a") == "ERR start_over"
    expect send("ann", "PUTBACK a") == "OK holding volt"
    expect send("ann", "RETURN volt") == "OK idle"
    expect receive("bob") == ""

    stock(["CERTIFY volt 2028-01-07"])
    expect receive("bob") == "OK working a volt 2027-01-15 8"
    expect send("bob", "DONE a") == "OK holding volt"
    expect send("desk", "TRACE volt") == "OK 1 of 1\na bob 2027-01-07"
  })
}

test "work that has started over once has to again, after a second REDO" {
  with_batch(["a volt 2027-01-10"], () => {
    expect send("desk", "REDO volt 2027-01-07 2027-01-15") == "OK 0"
    stock(["CERTIFY volt 2028-01-07"])
    expect send("ann", "PUTBACK a") == "OK holding volt"
    expect send("ann", "MORE volt") == "OK working a volt 2027-01-10 3"

    expect send("desk", "REDO volt 2027-01-07 2027-01-15") == "OK 0"
    stock(["CERTIFY volt 2028-01-07"])
    expect send("ann", "DONE a") == "ERR start_over"
    expect send("desk", "STANDARDS") == "OK 2 of 2\nvolt out ann a\nohm free"
  })
}

test "a SUSPEND, a refused REDO or a REDO of another standard makes nobody start over" {
  with_lab(() => {
    do_jobs("ann", "volt", ["c"])
    stock(["INSTRUMENT c ohm 2027-06-01", "INSTRUMENT b volt 2027-07-01"])
    expect send("bob", "NEXT") == "OK working c ohm 2027-06-01 145"
    expect send("ann", "NEXT") == "OK working b volt 2027-07-01 175"
    stock(["SUSPEND volt"])
    expect send("desk", "REDO volt 2027-01-08 2027-01-15") == "ERR in_future"
    expect send("ann", "DONE b") == "ERR unfit"
    stock(["CERTIFY volt 2028-01-07"])
    expect send("ann", "DONE b") == "OK holding volt"

    expect send("desk", "REDO volt 2027-01-07 2027-01-15") == "OK 2"
    expect send("bob", "DONE c") == "OK holding ohm"
    stock(["CERTIFY volt 2028-01-07"])
    expect send("ann", "MORE volt") == "OK working b volt 2027-01-15 8"
    expect send("ann", "DONE b") == "OK holding volt"
  })
}

test "work that's handed out after a REDO counts, even if the standard was out all along" {
  with_ann_holding(() => {
    expect send("desk", "REDO volt 2027-01-07 2027-01-15") == "OK 1"
    stock(["CERTIFY volt 2028-01-07"])
    expect send("ann", "MORE volt\nDONE b") == "OK working b volt 2027-01-09 2\nOK holding volt"
  })
}

// ## Keeping a standard for the next instrument

test "MORE puts the standard's most urgent instrument on the bench" {
  with_batch(["a volt 2027-01-05", "b volt 2027-01-12", "c volt 2027-01-09"], () => {
    expect send("ann", "DONE a") == "OK holding volt"
    expect send("ann", "MORE volt") == "OK working c volt 2027-01-09 2"
    expect send("desk", "STANDARDS") == "OK 2 of 2\nvolt out ann c\nohm free"
    expect send("desk", "QUEUE") == "OK 1 of 1\nb volt 2027-01-12 5"
    expect send("desk", "WITHDRAW c") == "ERR on_bench"
  })
}

test "MORE goes through a batch in the order that it was added, and each job is remembered" {
  with_batch(["a volt 2027-01-06", "c volt 2027-01-06", "b volt 2027-01-06"], () => {
    expect send("ann", "DONE a\nMORE volt") == "OK holding volt\nOK working c volt 2027-01-06 -1"
    expect send("ann", "DONE c\nMORE volt") == "OK holding volt\nOK working b volt 2027-01-06 -1"
    expect send("ann", "DONE b\nMORE volt") == "OK holding volt\nOK holding volt"
    expect send("desk", "TRACE volt") == """
      OK 3 of 3
      b ann 2027-01-07
      c ann 2027-01-07
      a ann 2027-01-07
      """
  })
}

test "MORE never waits, and can be sent again" {
  with_batch(["a volt 2027-01-08", "b volt 2027-01-09", "box ohm 2027-02-01"], () => {
    stock(["WITHDRAW b"])
    expect send("ann", "DONE a") == "OK holding volt"
    expect send("ann", "MORE volt") == "OK holding volt"
    expect send("desk", "WAITING") == "OK 0"
    expect send("ann", "NEXT") == "ERR busy"

    stock(["INSTRUMENT d volt 2027-01-10"])
    expect receive("ann") == ""
    expect send("ann", "MORE volt") == "OK working d volt 2027-01-10 3"
  })
}

test "MORE can give the instrument that was just put back" {
  with_batch(["a volt 2027-01-08", "b volt 2027-01-08"], () => {
    expect send("ann", "PUTBACK a") == "OK holding volt"
    expect send("ann", "MORE volt") == "OK working a volt 2027-01-08 1"
  })
}

test "MORE is refused as RETURN is, whether or not anyone is waiting" {
  with_batch(["a volt 2027-01-08", "b volt 2027-01-09"], () => {
    if each(false, true) { expect send("cy", "NEXT") == "" }
    expect send("desk", "MORE volt") == "ERR no_hello"
    expect send("desk", "MORE {"x".repeat(65)}") == "ERR bad_name"
    expect send("ann", "MORE volt") == "ERR unfinished"
    expect send("ann", "MORE ohm") == "ERR not_yours"
    expect send("bob", "MORE volt") == "ERR not_yours"

    expect send("ann", "DONE a") == "OK holding volt"
    for request in ["MORE ohm", "MORE amp"] { expect send("ann", request) == "ERR not_yours" }
    expect send("bob", "MORE volt") == "ERR not_yours"
    expect send("desk", "QUEUE") == "OK 1 of 1\nb volt 2027-01-09 2"
  })
}

test "MORE works after a kill, and what it gave is still there after another" {
  with_batch(["a volt 2027-01-08", "b volt 2027-01-09"], () => {
    expect send("ann", "DONE a") == "OK holding volt"
    kill()
    start([])
    expect send("again", "HELLO ann") == "OK holding volt"
    expect send("again", "MORE volt") == "OK working b volt 2027-01-09 2"
    kill()
    start([])
    expect send("later", "HELLO ann") == "OK working b volt 2027-01-09 2"
    expect send("later", "QUEUE") == "OK 0 of 0"
  })
}

test "MORE doesn't pass a technician who is waiting, who gets the work once the standard is back" {
  with_bob_waiting(() => {
    expect send("ann", "DONE meter\nMORE volt") == "OK holding volt\nOK holding volt"
    expect send("desk", "WAITING") == "OK 1"
    expect send("ann", "RETURN volt") == "OK idle"
    expect receive("bob") == "OK working probe volt 2027-01-08 1"
  })
}

test "MORE gives work again once the last in line has hung up or been served" {
  with_bob_waiting(() => {
    expect send("ann", "DONE meter\nMORE volt") == "OK holding volt\nOK holding volt"
    if each(true, false) {
      close("bob")
    } else {
      stock(["STANDARD ohm", "INSTRUMENT box ohm 2027-01-01"])
    }

    wait(1s)
    expect send("ann", "MORE volt") == "OK working probe volt 2027-01-08 1"
  })
}

test "MORE doesn't pass over a more urgent instrument that could be done" {
  with_batch(["a volt 2027-01-05", "box ohm 2027-01-06", "b volt 2027-06-01"], () => {
    expect send("ann", "DONE a\nMORE volt") == "OK holding volt\nOK holding volt"
    expect send("bob", "NEXT") == "OK working box ohm 2027-01-06 -1"
    expect send("ann", "MORE volt") == "OK working b volt 2027-06-01 145"
  })
}

test "MORE gives nothing while the standard is suspended or lapsed" {
  with_batch(["a volt 2027-01-08", "b volt 2027-01-09"], () => {
    expect send("ann", "DONE a") == "OK holding volt"
    stock([each("SUSPEND volt", "CERTIFY volt 2027-01-07")])
    pass_midnight()
    expect send("ann", "MORE volt") == "OK holding volt"
    stock(["CERTIFY volt 2027-01-08"])
    expect send("ann", "MORE volt") == "OK working b volt 2027-01-09 1"
  })
}

test "when MORE and a withdrawal come at once, only one succeeds" {
  with_ann_holding(() => {
    (to_ann, to_desk) = simulate(
      only: [],
      () => tasks.all(() => send("ann", "MORE volt"), () => send("desk", "WITHDRAW b")),
    )
    if to_desk == "OK" {
      expect to_ann == "OK holding volt"
    } else {
      expect to_desk == "ERR on_bench" and to_ann == "OK working b volt 2027-01-09 2"
    }

    expect send("desk", "QUEUE") == "OK 0 of 0"
  })
}

// Nothing has been saved yet when the second request is read.
test "on a slow disk, MORE gives work only if it came before a NEXT, a suspension or a rush job" {
  with_ann_holding(() => {
    set_disk_fault(:slow(1s))
    request: Text = each("NEXT", "SUSPEND volt", "INSTRUMENT box ohm 2027-01-01")
    is_ann_first = each(true, false)
    if is_ann_first { post("ann", "MORE volt") }
    post("bob", request)
    if not is_ann_first { post("ann", "MORE volt") }
    wait(10s)

    expect receive("ann")
      == if is_ann_first { "OK working b volt 2027-01-09 2" } else { "OK holding volt" }
    expect receive("bob") == if request == "NEXT" { "" } else { "OK" }
  })
}

// Nobody is in line after the restart, and the standard may have lapsed.
test "a restart keeps what MORE gave, and doesn't give what it held back" {
  with_ann_holding(() => {
    stock(["CERTIFY volt 2027-01-07"])
    is_bob_waiting = each(true, false)
    if is_bob_waiting { expect send("bob", "NEXT") == "" }
    expect (send("ann", "MORE volt") == "OK holding volt") == is_bob_waiting
    if each(true, false) { pass_midnight() }
    kill()
    start([])
    place = if is_bob_waiting { "out ann" } else { "out ann b" }
    expect send("later", "STANDARDS") == "OK 2 of 2\nvolt {place}\nohm free"
  })
}

// ## Failures
//
// `simulate` runs a test many times, each with a different fault inside it: a crash, a power loss,
// a full disk or a failed sync, at each write and sync in turn.

// Hangs up the connections, which may be broken, and lets the server recover.
fn settle(connections: [Str]) {
  for name in connections { close(name) }
  wait(10s)
}

test "whatever fails, an instrument that was confirmed is kept" {
  with_server(() => {
    stock(["STANDARD volt"])
    reply = simulate(() => send("desk", "INSTRUMENT meter volt 2028-01-07"))
    settle(["desk"])

    queue = send("desk", "QUEUE")
    expect queue == "OK 1 of 1\nmeter volt 2028-01-07 365"
      or (queue == "OK 0 of 0" and reply != "OK")
  })
}

test "whatever fails, an instrument is in one place, and stays with whoever was told it's theirs" {
  with_server(() => {
    stock(["STANDARD volt", "INSTRUMENT meter volt 2027-01-07"])
    sign_in(["ann", "bob"])
    (to_ann, to_bob) = simulate(() => (send("ann", "NEXT"), send("bob", "NEXT")))
    settle(["ann", "bob", "desk"])

    job = "OK working meter volt 2027-01-07 0"
    ann_has_it = send("ann", "HELLO ann") == job
    bob_has_it = send("bob", "HELLO bob") == job
    is_queued = send("desk", "QUEUE") != "OK 0 of 0"
    expect [ann_has_it, bob_has_it, is_queued].count(is_there => is_there) == 1
    expect (ann_has_it or to_ann != job) and (bob_has_it or to_bob != job)
  })
}

test "whatever fails, a standard is on one bench, and a confirmed report is kept" {
  with_bob_waiting(() => {
    (done, returned, to_bob) =
      simulate(() => (send("ann", "DONE meter"), send("ann", "RETURN volt"), receive("bob")))
    settle(["ann", "bob", "desk"])

    stages: List<Text> = ["out ann meter", "out ann", "free", "out bob probe"]
    place = send("desk", "STANDARDS").trim_prefix("OK 1 of 1\nvolt ")
    stage = stages.find(place) else panic("the standard is somewhere else")
    if done == "OK holding volt" { expect stage >= 1 }
    expect (send("desk", "TRACE volt") == "OK 0 of 0") == (stage == 0)
    if returned == "OK idle" { expect stage >= 2 }
    if to_bob.starts_with("OK") { expect stage == 3 }
  })
}

test "whatever fails, nobody is given an instrument whose withdrawal was confirmed" {
  with_server(() => {
    stock(["STANDARD volt", "INSTRUMENT lost volt 2027-01-02", "INSTRUMENT meter volt 2027-01-10"])
    reply = simulate(() => send("desk", "WITHDRAW lost"))
    settle(["desk"])
    power_loss()
    start([])

    sign_in(["ann"])
    job = send("ann", "NEXT")
    expect job == "OK working meter volt 2027-01-10 3"
      or (job == "OK working lost volt 2027-01-02 -5" and reply != "OK")
  })
}

test "whatever fails, nobody is given work on a standard that was confirmed as unfit" {
  with_server(() => {
    stock(["STANDARD volt", "INSTRUMENT meter volt 2027-01-10"])
    request: Text = each("SUSPEND volt", "CERTIFY volt 2027-01-06")
    reply = simulate(() => send("desk", request))
    settle(["desk"])
    power_loss()
    start([])

    sign_in(["ann"])
    job = send("ann", "NEXT")
    expect job == "" or (job == "OK working meter volt 2027-01-10 3" and reply != "OK")
  })
}

test "whatever fails, a REDO happens whole or not at all, and is kept once it's confirmed" {
  with_lab(() => {
    do_jobs("ann", "volt", ["a", "b", "c"])
    stock(["INSTRUMENT b ohm 2027-02-01", "INSTRUMENT other volt 2027-02-01"])
    reply = simulate(() => send("desk", "REDO volt 2027-01-07 2027-01-15"))
    settle(["desk"])
    power_loss()
    start([])

    untouched = """
      OK 2 of 2
      b ohm 2027-02-01 25
      other volt 2027-02-01 25
      OK 2 of 2
      volt fit - -
      ohm fit - -
      """
    redone = """
      OK 4 of 4
      b ohm 2027-01-15 8
      a volt 2027-01-15 8
      c volt 2027-01-15 8
      other volt 2027-02-01 25
      OK 2 of 2
      volt suspended - -
      ohm fit - -
      """
    found = send("desk", "QUEUE\nCERTIFICATES")
    match reply {
      "OK 3" => expect found == redone
      "ERR try_later" => expect found == untouched
      "" | "ERR unsure" | "ERR stopping" => expect found == redone or found == untouched
      else => panic("the desk was told {reply}")
    }
  })
}

test "whatever fails, work has to start over exactly if its REDO happened" {
  with_batch(["a volt 2027-01-10"], () => {
    reply = simulate(() => send("desk", "REDO volt 2027-01-07 2027-01-15"))
    settle(["ann", "desk"])
    power_loss()
    start([])

    has_happened = send("desk", "CERTIFICATES").contains("volt suspended")
    expect has_happened or reply != "OK 0"
    stock(["CERTIFY volt 2028-01-07"])
    expect send("ann", "HELLO ann") == "OK working a volt 2027-01-10 3"
    expect send("ann", "DONE a") == if has_happened { "ERR start_over" } else { "OK holding volt" }
  })
}

test "whatever fails, MORE leaves the standard out, and an instrument that it confirmed is kept" {
  with_ann_holding(() => {
    reply = simulate(() => send("ann", "MORE volt"))
    settle(["ann", "desk"])
    power_loss()
    start([])

    untouched = "OK holding volt\nOK 1 of 1\nb volt 2027-01-09 2"
    given = "OK working b volt 2027-01-09 2\nOK 0 of 0"
    found = send("ann", "HELLO ann\nQUEUE")
    match reply {
      "OK working b volt 2027-01-09 2" => expect found == given
      "ERR try_later" => expect found == untouched
      "" | "ERR unsure" | "ERR stopping" => expect found == given or found == untouched
      else => panic("Ann was told {reply}")
    }
  })
}

test "a MORE that the disk refuses doesn't wait, and can be sent again" {
  with_ann_holding(() => {
    set_disk_fault(:full)
    expect send("ann", "MORE volt") == "ERR try_later"
    set_disk_fault(:ok)
    wait(5s)
    expect send("ann", "MORE volt") == "OK working b volt 2027-01-09 2"
  })
}

test "a technician who hangs up while MORE is being saved finds the instrument on returning" {
  with_ann_holding(() => {
    set_disk_fault(:slow(1s))
    post("ann", "MORE volt")
    close("ann")
    wait(5s)
    expect send("ann", "HELLO ann") == "OK working b volt 2027-01-09 2"
  })
}

test "a withdrawal that the disk refuses leaves the instrument in the queue" {
  with_server(() => {
    stock(["STANDARD volt", "INSTRUMENT meter volt 2027-01-07"])
    set_disk_fault(:full)
    expect send("desk", "WITHDRAW meter") == "ERR try_later"
    set_disk_fault(:ok)
    wait(5s)
    expect send("desk", "QUEUE") == "OK 1 of 1\nmeter volt 2027-01-07 0"
    expect send("desk", "WITHDRAW meter") == "OK"
  })
}

test "a full disk costs nobody their place in line" {
  with_server(() => {
    stock(["STANDARD volt", "INSTRUMENT meter volt 2027-01-07"])
    sign_in(["ann", "bob"])
    set_disk_fault(:full)
    for name in ["ann", "bob"] { expect send(name, "NEXT") == "" }
    wait(30s)
    expect send("desk", "WAITING") == "OK 2"

    set_disk_fault(:ok)
    wait(5s)
    expect receive("ann") == "OK working meter volt 2027-01-07 0"
    expect receive("bob") == ""
  })
}

test "a return that the disk refuses doesn't release the standard" {
  with_bob_waiting(() => {
    expect send("ann", "DONE meter") == "OK holding volt"
    set_disk_fault(:full)
    expect send("ann", "RETURN volt") == "ERR try_later"
    set_disk_fault(:ok)
    wait(5s)
    expect receive("bob") == ""

    expect send("ann", "RETURN volt") == "OK idle"
    expect receive("bob") == "OK working probe volt 2027-01-08 1"
  })
}

test "a technician who hangs up while their instrument is being saved finds it on returning" {
  with_server(() => {
    stock(["STANDARD volt", "INSTRUMENT meter volt 2027-01-07"])
    sign_in(["ann", "bob"])
    set_disk_fault(:slow(1s))
    post("ann", "NEXT")
    close("ann")
    post("bob", "NEXT")
    wait(5s)

    expect receive("bob") == ""
    expect send("ann", "HELLO ann") == "OK working meter volt 2027-01-07 0"
  })
}

// Her HELLO waits for the desk's change to be saved, so she has gone before NEXT is read.
test "a technician who has already hung up gets nothing, even if the line is empty" {
  with_server(() => {
    stock(["STANDARD volt", "INSTRUMENT meter volt 2027-01-07"])
    set_disk_fault(:slow(1s))
    post("desk", "STANDARD mass")
    post("ann", "HELLO ann\nNEXT")
    close("ann")
    wait(5s)
    expect send("other", "STANDARDS") == "OK 2 of 2\nvolt free\nmass free"
  })
}

test "a technician who hangs up behind a slow disk gets nothing" {
  with_bob_waiting(() => {
    sign_in(["cy"])
    expect send("cy", "NEXT") == ""
    expect send("ann", "DONE meter") == "OK holding volt"
    set_disk_fault(:slow(1s))
    post("ann", "RETURN volt")
    close("bob")
    wait(5s)
    expect receive("cy") == "OK working probe volt 2027-01-08 1"
  })
}

test "a technician whose instrument may not have been saved is told so, and leaves the line" {
  with_server(() => {
    stock(["STANDARD volt", "INSTRUMENT meter volt 2027-01-07"])
    sign_in(["ann"])
    set_disk_fault(:error)
    reply = write_bytes("ann", "NEXT\n", 60s)
    expect reply.bytes().utf8_lossy() == "ERR unsure\n"
    expect reply.is_closed()
  })
}
