// Adding standards and instruments, the queue, and the names and dates that a request may give.
import tasks
import server/scenarios { power_loss, start, wait }
import /src/testing/scene { send, set_clock, stock, with_lab, with_server }

with scenarios

test "a standard is added once, and survives a power failure" {
  with_server(() => {
    expect send("desk", "STANDARD volt") == "OK"
    power_loss()
    start([])
    expect send("later", "STANDARD volt") == "ERR exists"
  })
}

test "when two desks add the same standard at once, only one succeeds" {
  with_server(() => {
    replies = simulate(only: [], () => tasks.map_index(2, i => send("desk-{i}", "STANDARD volt")))
    expect replies.sorted() == ["ERR exists", "OK"]
  })
}

test "a name is up to 64 characters of printable ASCII" {
  with_server(() => {
    expect send("desk", "STANDARD {"x".repeat(64)}") == "OK"
    for name in ["x".repeat(65), "µV", "a\u{1b}b"] {
      for request in ["STANDARD {name}", "INSTRUMENT {name} volt 2027-01-07", "HELLO {name}"] {
        expect send("desk", request) == "ERR bad_name"
      }
    }
  })
}

test "names that differ only in case are different names" {
  with_lab(() => {
    stock(["INSTRUMENT dmm-7 volt 2027-01-10", "INSTRUMENT DMM-7 volt 2027-01-09"])
    expect send("desk", "SUSPEND VOLT") == "ERR no_standard"
    expect send("other", "HELLO Ann") == "OK idle"
    expect send("ann", "NEXT") == "OK working DMM-7 volt 2027-01-09 2"
    expect send("ann", "DONE dmm-7") == "ERR not_yours"
  })
}

test "the queue is in order of deadline, and an overdue instrument has a negative count" {
  with_server(() => {
    stock([
      "STANDARD volt",
      "INSTRUMENT later volt 2027-02-01",
      "INSTRUMENT today volt 2027-01-07",
      "INSTRUMENT overdue volt 2026-12-31",
    ])
    expect send("desk", "QUEUE") == """
      OK 3 of 3
      overdue volt 2026-12-31 -7
      today volt 2027-01-07 0
      later volt 2027-02-01 25
      """
    expect send("desk", "QUEUE 2") == "OK 1 of 3\nlater volt 2027-02-01 25"
  })
}

test "the count changes at midnight in the lab's time zone" {
  with_server(() => {
    stock(["STANDARD volt", "INSTRUMENT meter volt 2027-01-07"])
    power_loss()
    start(["TZ=JST-9"])

    set_clock("2027-01-07T14:59:00Z")
    expect send("tokyo", "QUEUE") == "OK 1 of 1\nmeter volt 2027-01-07 0"
    wait(1m)
    expect send("tokyo", "QUEUE") == "OK 1 of 1\nmeter volt 2027-01-07 -1"
  })
}

test "an instrument needs a new name, a known standard and a real date" {
  with_server(() => {
    stock(["STANDARD volt", "INSTRUMENT meter volt 2027-01-08"])
    expect send("desk", "INSTRUMENT meter volt 2027-01-09") == "ERR exists"
    expect send("desk", "INSTRUMENT scale mass 2027-01-09") == "ERR no_standard"
    for date in ["2027-02-29", "2027-1-9", "2027-01-09T00:00", "10000-01-01", "soon"] {
      expect send("desk", "INSTRUMENT probe volt {date}") == "ERR bad_date"
    }

    for skip in ["-1", "x", "9223372036854775807", "9".repeat(30)] {
      expect send("desk", "QUEUE {skip}") == "ERR bad_number"
    }

    expect send("desk", "QUEUE") == "OK 1 of 1\nmeter volt 2027-01-08 1"
  })
}

test "a bad name or date is refused before an unknown standard" {
  with_lab(() => {
    for request in [
      "SUSPEND amp",
      "TRACE amp",
      "CERTIFY amp 2027-02-28",
      "REDO amp 2027-01-07 2027-01-15",
    ] {
      expect send("desk", request) == "ERR no_standard"
    }

    for request in [
      "CERTIFY amp 2027-02-29",
      "REDO volt 2027-01-07 soon",
      "REDO amp x 2027-01-15",
    ] {
      expect send("desk", request) == "ERR bad_date"
    }

    for request in ["SUSPEND µV", "CERTIFY µV x", "TRACE µV x", "REDO µV x x"] {
      expect send("desk", request) == "ERR bad_name"
    }

    expect send("desk", "CERTIFICATES") == "OK 2 of 2\nvolt fit - -\nohm fit - -"
  })
}
