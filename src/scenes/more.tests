// MORE, which keeps a standard for the next instrument.
import tasks
import server/scenarios { close, kill, set_disk_fault, start, wait }
import /src/testing/scene {
  pass_midnight, post, receive, send, stock, with_ann_holding, with_batch, with_bob_waiting,
}

with scenarios

test "MORE puts the standard's most urgent instrument on the bench" {
  with_batch(["a volt 2027-01-05", "b volt 2027-01-12", "c volt 2027-01-09"], () => {
    expect send("ann", "DONE a") == "OK holding volt"
    expect send("ann", "MORE volt") == "OK working c volt 2027-01-09 2"
    expect send("desk", "STANDARDS") == "OK 2 of 2\nvolt out ann c\nohm free"
    expect send("desk", "QUEUE") == "OK 1 of 1\nb volt 2027-01-12 5"
    expect send("desk", "WITHDRAW c") == "ERR on_bench"
  })
}

test "MORE goes through a batch in the order that it was added, and each job is remembered" {
  with_batch(["a volt 2027-01-06", "c volt 2027-01-06", "b volt 2027-01-06"], () => {
    expect send("ann", "DONE a\nMORE volt") == "OK holding volt\nOK working c volt 2027-01-06 -1"
    expect send("ann", "DONE c\nMORE volt") == "OK holding volt\nOK working b volt 2027-01-06 -1"
    expect send("ann", "DONE b\nMORE volt") == "OK holding volt\nOK holding volt"
    expect send("desk", "TRACE volt") == """
      OK 3 of 3
      b ann 2027-01-07
      c ann 2027-01-07
      a ann 2027-01-07
      """
  })
}

test "MORE never waits, and can be sent again" {
  with_batch(["a volt 2027-01-08", "b volt 2027-01-09", "box ohm 2027-02-01"], () => {
    stock(["WITHDRAW b"])
    expect send("ann", "DONE a") == "OK holding volt"
    expect send("ann", "MORE volt") == "OK holding volt"
    expect send("desk", "WAITING") == "OK 0"
    expect send("ann", "NEXT") == "ERR busy"

    stock(["INSTRUMENT d volt 2027-01-10"])
    expect receive("ann") == ""
    expect send("ann", "MORE volt") == "OK working d volt 2027-01-10 3"
  })
}

test "MORE can give the instrument that was just put back" {
  with_batch(["a volt 2027-01-08", "b volt 2027-01-08"], () => {
    expect send("ann", "PUTBACK a") == "OK holding volt"
    expect send("ann", "MORE volt") == "OK working a volt 2027-01-08 1"
  })
}

test "MORE is refused as RETURN is, whether or not anyone is waiting" {
  with_batch(["a volt 2027-01-08", "b volt 2027-01-09"], () => {
    if each(false, true) { expect send("cy", "NEXT") == "" }
    expect send("desk", "MORE volt") == "ERR no_hello"
    expect send("desk", "MORE {"x".repeat(65)}") == "ERR bad_name"
    expect send("ann", "MORE volt") == "ERR unfinished"
    expect send("ann", "MORE ohm") == "ERR not_yours"
    expect send("bob", "MORE volt") == "ERR not_yours"

    expect send("ann", "DONE a") == "OK holding volt"
    for request in ["MORE ohm", "MORE amp"] { expect send("ann", request) == "ERR not_yours" }
    expect send("bob", "MORE volt") == "ERR not_yours"
    expect send("desk", "QUEUE") == "OK 1 of 1\nb volt 2027-01-09 2"
  })
}

test "MORE works after a kill, and what it gave is still there after another" {
  with_batch(["a volt 2027-01-08", "b volt 2027-01-09"], () => {
    expect send("ann", "DONE a") == "OK holding volt"
    kill()
    start([])
    expect send("again", "HELLO ann") == "OK holding volt"
    expect send("again", "MORE volt") == "OK working b volt 2027-01-09 2"
    kill()
    start([])
    expect send("later", "HELLO ann") == "OK working b volt 2027-01-09 2"
    expect send("later", "QUEUE") == "OK 0 of 0"
  })
}

test "MORE doesn't pass a technician who is waiting, who gets the work once the standard is back" {
  with_bob_waiting(() => {
    expect send("ann", "DONE meter\nMORE volt") == "OK holding volt\nOK holding volt"
    expect send("desk", "WAITING") == "OK 1"
    expect send("ann", "RETURN volt") == "OK idle"
    expect receive("bob") == "OK working probe volt 2027-01-08 1"
  })
}

test "MORE gives work again once the last in line has hung up or been served" {
  with_bob_waiting(() => {
    expect send("ann", "DONE meter\nMORE volt") == "OK holding volt\nOK holding volt"
    if each(true, false) {
      close("bob")
    } else {
      stock(["STANDARD ohm", "INSTRUMENT box ohm 2027-01-01"])
    }

    wait(1s)
    expect send("ann", "MORE volt") == "OK working probe volt 2027-01-08 1"
  })
}

test "MORE doesn't pass over a more urgent instrument that could be done" {
  with_batch(["a volt 2027-01-05", "box ohm 2027-01-06", "b volt 2027-06-01"], () => {
    expect send("ann", "DONE a\nMORE volt") == "OK holding volt\nOK holding volt"
    expect send("bob", "NEXT") == "OK working box ohm 2027-01-06 -1"
    expect send("ann", "MORE volt") == "OK working b volt 2027-06-01 145"
  })
}

test "MORE gives nothing while the standard is suspended or lapsed" {
  with_batch(["a volt 2027-01-08", "b volt 2027-01-09"], () => {
    expect send("ann", "DONE a") == "OK holding volt"
    stock([each("SUSPEND volt", "CERTIFY volt 2027-01-07")])
    pass_midnight()
    expect send("ann", "MORE volt") == "OK holding volt"
    stock(["CERTIFY volt 2027-01-08"])
    expect send("ann", "MORE volt") == "OK working b volt 2027-01-09 1"
  })
}

test "when MORE and a withdrawal come at once, only one succeeds" {
  with_ann_holding(() => {
    (to_ann, to_desk) = simulate(
      only: [],
      () => tasks.all(() => send("ann", "MORE volt"), () => send("desk", "WITHDRAW b")),
    )
    if to_desk == "OK" {
      expect to_ann == "OK holding volt"
    } else {
      expect to_desk == "ERR on_bench" and to_ann == "OK working b volt 2027-01-09 2"
    }

    expect send("desk", "QUEUE") == "OK 0 of 0"
  })
}

// Nothing has been saved yet when the second request is read.
test "on a slow disk, MORE gives work only if it came before a NEXT, a suspension or a rush job" {
  with_ann_holding(() => {
    set_disk_fault(:slow(1s))
    request: Text = each("NEXT", "SUSPEND volt", "INSTRUMENT box ohm 2027-01-01")
    is_ann_first = each(true, false)
    if is_ann_first { post("ann", "MORE volt") }
    post("bob", request)
    if not is_ann_first { post("ann", "MORE volt") }
    wait(10s)

    expect receive("ann")
      == if is_ann_first { "OK working b volt 2027-01-09 2" } else { "OK holding volt" }
    expect receive("bob") == if request == "NEXT" { "" } else { "OK" }
  })
}

// Nobody is in line after the restart, and the standard may have lapsed.
test "a restart keeps what MORE gave, and doesn't give what it held back" {
  with_ann_holding(() => {
    stock(["CERTIFY volt 2027-01-07"])
    is_bob_waiting = each(true, false)
    if is_bob_waiting { expect send("bob", "NEXT") == "" }
    expect (send("ann", "MORE volt") == "OK holding volt") == is_bob_waiting
    if each(true, false) { pass_midnight() }
    kill()
    start([])
    place = if is_bob_waiting { "out ann" } else { "out ann b" }
    expect send("later", "STANDARDS") == "OK 2 of 2\nvolt {place}\nohm free"
  })
}
