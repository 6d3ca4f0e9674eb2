// WITHDRAW, and its races with a hand-out.
import tasks
import server/scenarios { close, kill, set_disk_fault, start, wait }
import /src/testing/scene { post, receive, send, sign_in, stock, with_bob_waiting, with_server }

with scenarios

test "an instrument can be withdrawn once it's put back, and its standard stays out" {
  with_server(() => {
    stock(["STANDARD volt", "INSTRUMENT lost volt 2027-01-02", "INSTRUMENT meter volt 2027-01-10"])
    sign_in(["ann"])
    expect send("ann", "NEXT") == "OK working lost volt 2027-01-02 -5"
    expect send("desk", "WITHDRAW lost") == "ERR on_bench"
    expect send("ann", "PUTBACK lost") == "OK holding volt"
    expect send("desk", "WITHDRAW lost") == "OK"
    expect send("desk", "STANDARDS") == "OK 1 of 1\nvolt out ann"

    expect send("ann", "RETURN volt") == "OK idle"
    expect send("ann", "NEXT") == "OK working meter volt 2027-01-10 3"
  })
}

test "a withdrawn name that's added again ranks as new, even after a kill" {
  with_server(() => {
    stock(["STANDARD volt", "INSTRUMENT a volt 2017-03-01", "INSTRUMENT b volt 2027-03-01"])
    stock(["WITHDRAW a", "INSTRUMENT a volt 2027-03-01"])
    kill()
    start([])
    expect send("later", "QUEUE") == "OK 2 of 2\nb volt 2027-03-01 53\na volt 2027-03-01 53"
  })
}

test "only a queued instrument can be withdrawn, and not one on an absent technician's bench" {
  with_server(() => {
    stock(["STANDARD volt", "INSTRUMENT meter volt 2027-01-10", "INSTRUMENT probe volt 2027-01-11"])
    sign_in(["ann"])
    expect send("ann", "NEXT") == "OK working meter volt 2027-01-10 3"
    close("ann")
    expect send("desk", "WITHDRAW meter") == "ERR on_bench"
    expect send("desk", "WITHDRAW probe") == "OK"
    expect send("desk", "WITHDRAW probe") == "ERR no_instrument"

    expect send("ann", "HELLO ann") == "OK working meter volt 2027-01-10 3"
    expect send("ann", "DONE meter") == "OK holding volt"
    expect send("desk", "WITHDRAW meter") == "ERR no_instrument"
    expect send("desk", "WITHDRAW volt") == "ERR no_instrument"
    expect send("desk", "WITHDRAW {"x".repeat(65)}") == "ERR bad_name"
  })
}

test "withdrawing what technicians are waiting for costs nobody their place" {
  with_server(() => {
    stock(["STANDARD volt", "INSTRUMENT meter volt 2027-01-10", "INSTRUMENT probe volt 2027-01-11"])
    sign_in(["ann", "bob", "cy"])
    expect send("ann", "NEXT") == "OK working meter volt 2027-01-10 3"
    for name in ["bob", "cy"] { expect send(name, "NEXT") == "" }
    expect send("desk", "WITHDRAW probe") == "OK"
    expect send("ann", "DONE meter\nRETURN volt") == "OK holding volt\nOK idle"
    for name in ["bob", "cy"] { expect receive(name) == "" }
    expect send("desk", "WAITING") == "OK 2"

    stock(["INSTRUMENT gauge volt 2027-01-07"])
    expect receive("bob") == "OK working gauge volt 2027-01-07 0"
    expect send("desk", "WAITING") == "OK 1"
  })
}

// Checks that the probe went to Bob or was withdrawn, and that the line is still in order. Bob was
// waiting for it, with Cy behind him, and the standard has been returned.
fn expect_one_winner(to_desk: Str, to_bob: Str) {
  if to_desk == "OK" {
    expect to_bob == ""
    expect send("desk", "WAITING") == "OK 2"
    stock(["INSTRUMENT gauge volt 2027-01-09"])
    expect receive("bob") == "OK working gauge volt 2027-01-09 2"
  } else {
    expect to_desk == "ERR on_bench" and to_bob == "OK working probe volt 2027-01-08 1"
    expect send("desk", "STANDARDS") == "OK 1 of 1\nvolt out bob probe"
  }

  expect receive("cy") == ""
  expect send("desk", "WAITING") == "OK 1"
}

test "when a withdrawal and a hand-out come at once, only one succeeds" {
  with_bob_waiting(() => {
    sign_in(["cy"])
    expect send("cy", "NEXT") == ""
    expect send("ann", "DONE meter") == "OK holding volt"
    (to_ann, to_desk) = simulate(
      only: [],
      () => tasks.all(() => send("ann", "RETURN volt"), () => send("desk", "WITHDRAW probe")),
    )
    expect to_ann == "OK idle"
    expect_one_winner(to_desk, receive("bob"))
  })
}

// While the first request is being saved, it still looks as if the probe is there for the second.
test "on a slow disk, the earlier of a withdrawal and a hand-out succeeds" {
  with_server(() => {
    stock(["STANDARD volt", "INSTRUMENT probe volt 2027-01-08"])
    sign_in(["bob", "cy"])
    set_disk_fault(:slow(1s))
    is_desk_first = each(true, false)
    if is_desk_first { post("desk", "WITHDRAW probe") }
    for name in ["bob", "cy"] { post(name, "NEXT") }
    if not is_desk_first { post("desk", "WITHDRAW probe") }
    wait(10s)
    set_disk_fault(:ok)

    to_desk = receive("desk")
    expect (to_desk == "OK") == is_desk_first
    expect_one_winner(to_desk, receive("bob"))
  })
}
