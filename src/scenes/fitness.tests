// CERTIFY, SUSPEND, and standards that lapse.
import tasks
import server/scenarios { close, kill, power_loss, send_sigterm, set_disk_fault, start, wait }
import /src/testing/scene {
  pass_midnight, post, receive, send, set_clock, sign_in, stock, with_bob_waiting, with_lab,
  with_server,
}

with scenarios

test "a lapsed standard's work is passed over, and goes to the first in line once it's certified" {
  with_lab(() => {
    stock(["INSTRUMENT meter volt 2027-01-02", "INSTRUMENT box ohm 2027-01-20"])
    stock(["CERTIFY volt 2027-01-06"])
    expect send("ann", "NEXT") == "OK working box ohm 2027-01-20 13"
    for name in ["bob", "cy"] { expect send(name, "NEXT") == "" }
    expect send("desk", "QUEUE") == "OK 1 of 1\nmeter volt 2027-01-02 -5"

    stock(["CERTIFY volt 2027-01-07"])
    expect receive("bob") == "OK working meter volt 2027-01-02 -5"
    expect send("desk", "WAITING") == "OK 1"
  })
}

test "a standard that lapses at midnight stops DONE, and a wait from the day before" {
  with_lab(() => {
    stock(["CERTIFY volt 2027-01-07", "INSTRUMENT meter volt 2027-01-10"])
    expect send("ann", "NEXT") == "OK working meter volt 2027-01-10 3"
    expect send("bob", "NEXT") == ""
    pass_midnight()
    expect send("ann", "DONE meter") == "ERR unfit"
    expect send("ann", "PUTBACK meter") == "OK holding volt"
    expect send("ann", "RETURN volt") == "OK idle"
    expect receive("bob") == ""
    expect send("desk", "TRACE volt") == "OK 0 of 0"

    stock(["CERTIFY volt 2028-01-07"])
    expect receive("bob") == "OK working meter volt 2027-01-10 2"
  })
}

test "certificates are listed by date, with ties in the order added, and survive a kill" {
  with_lab(() => {
    stock(["STANDARD mass", "STANDARD heat", "CERTIFY ohm 2027-03-01", "CERTIFY heat 2027-01-05"])
    stock(["CERTIFY mass 2027-01-05", "SUSPEND heat", "SUSPEND heat"])
    kill()
    start([])
    expect send("later", "CERTIFICATES") == """
      OK 4 of 4
      mass lapsed 2027-01-05 -2
      heat suspended 2027-01-05 -2
      ohm fit 2027-03-01 53
      volt fit - -
      """
    expect send("later", "STANDARDS") == "OK 4 of 4\nvolt free\nohm free\nmass free\nheat free"
    expect send("later", "CERTIFICATES 3") == "OK 1 of 4\nvolt fit - -"
    expect send("later", "CERTIFICATES -1") == "ERR bad_number"
  })
}

test "a standard with no date is listed after even the last date there is" {
  with_lab(() => {
    stock(["CERTIFY ohm 9999-12-31"])
    expect send("desk", "CERTIFICATES") == "OK 2 of 2\nohm fit 9999-12-31 2912071\nvolt fit - -"
  })
}

test "a standard lapses at midnight in the lab's time zone, with no request to prompt it" {
  with_server(() => {
    stock(["STANDARD volt", "CERTIFY volt 2027-01-07", "INSTRUMENT meter volt 2027-01-10"])
    power_loss()
    start(["TZ=JST-9"])
    set_clock("2027-01-07T14:59:00Z")
    sign_in(["ann"])
    wait(1m)
    expect send("ann", "NEXT") == ""
  })
}

test "when a clock that ran ahead is set back, those waiting for a standard are served" {
  with_lab(() => {
    pass_midnight()
    stock(["CERTIFY volt 2027-01-07", "INSTRUMENT meter volt 2027-01-10"])
    expect send("ann", "NEXT") == ""
    set_clock("2027-01-07T12:00:00Z")
    wait(1s)
    expect receive("ann") == "OK working meter volt 2027-01-10 3"
  })
}

test "a turn that a full disk holds up until after midnight goes by the new date" {
  with_lab(() => {
    stock(["CERTIFY volt 2027-01-07", "INSTRUMENT meter volt 2027-01-10"])
    set_disk_fault(:full)
    expect send("ann", "NEXT") == ""
    pass_midnight()
    set_disk_fault(:ok)
    wait(10s)
    expect receive("ann") == ""
    expect send("desk", "WAITING") == "OK 1"
  })
}

test "a restart on a later day keeps what was handed out and done while the standard was fit" {
  with_lab(() => {
    stock(["CERTIFY volt 2027-01-07", "INSTRUMENT meter volt 2027-01-10"])
    expect send("ann", "NEXT\nDONE meter").ends_with("OK holding volt")
    pass_midnight()
    kill()
    start([])
    expect send("later", "HELLO ann\nQUEUE") == "OK holding volt\nOK 0 of 0"
    expect send("later", "TRACE volt") == "OK 1 of 1\nmeter ann 2027-01-07"
  })
}

test "after a clean stop, a technician waits until a fit standard has an instrument" {
  with_lab(() => {
    stock(["INSTRUMENT a volt 2027-01-10", "INSTRUMENT b ohm 2027-01-11"])
    stock(["CERTIFY volt 2027-01-06", "SUSPEND ohm"])
    send_sigterm()
    start([])
    for name in ["desk", "ann"] { close(name) }
    sign_in(["ann"])
    expect send("ann", "NEXT") == ""

    expect send("desk", "WITHDRAW c") == "ERR no_instrument"
    stock(["WITHDRAW a", "CERTIFY volt 2028-01-07"])
    expect receive("ann") == ""
    stock(["CERTIFY ohm 2028-01-07"])
    expect receive("ann") == "OK working b ohm 2027-01-11 4"
  })
}

test "when a suspension and a DONE come at once, the work is either refused or off the records" {
  with_bob_waiting(() => {
    (to_ann, to_desk) = simulate(
      only: [],
      () => tasks.all(() => send("ann", "DONE meter"), () => send("desk", "SUSPEND volt")),
    )
    expect to_desk == "OK"
    place = send("desk", "STANDARDS").trim_prefix("OK 1 of 1\nvolt ")
    expect (to_ann == "ERR unfit" and place == "out ann meter")
      or (to_ann == "OK holding volt" and place == "out ann")
  })
}

// While the suspension is being saved, it still looks as if there's work.
test "a technician who misses out to a suspension keeps their place" {
  with_lab(() => {
    stock(["INSTRUMENT meter volt 2027-01-10"])
    set_disk_fault(:slow(1s))
    post("desk", "SUSPEND volt")
    for name in ["bob", "ann"] { post(name, "NEXT") }
    wait(10s)
    set_disk_fault(:ok)
    expect receive("desk") == "OK"
    for name in ["bob", "ann"] { expect receive(name) == "" }

    stock(["CERTIFY volt 2027-01-07"])
    expect receive("bob") == "OK working meter volt 2027-01-10 3"
  })
}
