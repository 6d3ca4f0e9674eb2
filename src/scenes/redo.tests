// TRACE and REDO.
import tasks
import server/scenarios { close, kill, power_loss, send_sigterm, start }
import /src/testing/scene {
  do_jobs, pass_midnight, receive, send, set_clock, sign_in, stock, with_ann_holding, with_batch,
  with_lab,
}

with scenarios

// ## Finding and calling back work

test "a job is remembered until the instrument's next one, through adding and withdrawing it" {
  with_lab(() => {
    do_jobs("ann", "volt", ["a", "b", "c"])
    do_jobs("bob", "volt", ["a"])
    do_jobs("bob", "ohm", ["c"])
    stock(["INSTRUMENT a ohm 2027-02-01", "INSTRUMENT b ohm 2027-02-01", "WITHDRAW b"])
    expect send("desk", "TRACE volt") == "OK 2 of 2\na bob 2027-01-07\nb ann 2027-01-07"
    expect send("desk", "TRACE volt 1") == "OK 1 of 2\nb ann 2027-01-07"
    expect send("desk", "TRACE ohm") == "OK 1 of 1\nc bob 2027-01-07"
    expect send("desk", "TRACE amp x") == "ERR bad_number"
  })
}

test "REDO calls back the work since a date, oldest first, and holds it until CERTIFY" {
  with_lab(() => {
    do_jobs("ann", "volt", ["a"])
    pass_midnight()
    do_jobs("bob", "volt", ["c"])
    do_jobs("ann", "volt", ["b"])
    do_jobs("ann", "ohm", ["d"])
    expect send("desk", "TRACE volt") == """
      OK 3 of 3
      b ann 2027-01-08
      c bob 2027-01-08
      a ann 2027-01-07
      """
    expect send("desk", "REDO volt 2027-01-08 2027-01-15") == "OK 2"
    kill()
    start([])
    for name in ["desk", "ann"] { close(name) }
    expect send("desk", "QUEUE") == "OK 2 of 2\nc volt 2027-01-15 7\nb volt 2027-01-15 7"

    sign_in(["ann"])
    expect send("ann", "NEXT") == ""
    stock(["CERTIFY volt 2028-01-08"])
    expect receive("ann") == "OK working c volt 2027-01-15 7"
  })
}

test "REDO only brings deadlines forward, skips what was withdrawn, and can be repeated" {
  with_lab(() => {
    do_jobs("ann", "volt", ["d", "c", "b", "a"])
    stock(["INSTRUMENT a volt 2028-01-07", "INSTRUMENT b volt 2027-01-09"])
    stock(["INSTRUMENT c volt 2028-01-07", "WITHDRAW c"])
    for _ in 0..2 {
      expect send("desk", "REDO volt 2027-01-07 2027-01-15") == "OK 3"
    }

    expect send("desk", "QUEUE") == """
      OK 3 of 3
      b volt 2027-01-09 2
      a volt 2027-01-15 8
      d volt 2027-01-15 8
      """
    expect send("desk", "TRACE volt 2") == "OK 2 of 4\nc ann 2027-01-07\nd ann 2027-01-07"
  })
}

test "REDO goes by an instrument's latest job, and leaves one on its bench with its new standard" {
  with_lab(() => {
    do_jobs("ann", "volt", ["a", "b"])
    do_jobs("ann", "ohm", ["a"])
    stock(["INSTRUMENT b ohm 2027-06-01"])
    expect send("ann", "NEXT") == "OK working b ohm 2027-06-01 145"
    expect send("desk", "REDO volt 2027-01-01 2027-01-15") == "OK 1"
    expect send("desk", "STANDARDS") == "OK 2 of 2\nvolt free\nohm out ann b"
    expect send("ann", "PUTBACK b") == "OK holding ohm"
    expect send("desk", "QUEUE") == "OK 1 of 1\nb ohm 2027-01-15 8"
    expect send("desk", "TRACE volt") == "OK 1 of 1\nb ann 2027-01-07"
  })
}

test "a REDO that calls nothing back still suspends the standard" {
  with_batch(["a volt 2027-01-10"], () => {
    expect send("desk", "REDO volt 2027-01-07 2027-01-15") == "OK 0"
    expect send("desk", "CERTIFICATES") == "OK 2 of 2\nvolt suspended - -\nohm fit - -"
  })
}

test "when a REDO and a DONE come at once, the work is called back or refused, and never missed" {
  with_lab(() => {
    stock(["INSTRUMENT meter volt 2027-06-01"])
    expect send("ann", "NEXT") == "OK working meter volt 2027-06-01 145"
    (to_ann, to_desk) = simulate(
      only: [],
      () => tasks.all(
        () => send("ann", "DONE meter"),
        () => send("desk", "REDO volt 2027-01-07 2027-01-15"),
      ),
    )
    if to_ann == "ERR start_over" {
      expect to_desk == "OK 0"
    } else {
      expect to_ann == "OK holding volt" and to_desk == "OK 1"
      expect send("desk", "QUEUE") == "OK 1 of 1\nmeter volt 2027-01-15 8"
    }
  })
}

test "what was withdrawn stays withdrawn through a restart and a REDO, until it's added again" {
  with_lab(() => {
    do_jobs("ann", "volt", ["a"])
    expect send("desk", "REDO volt 2027-01-07 2027-01-15\nWITHDRAW a") == "OK 1\nOK"
    if each(true, false) { send_sigterm() } else { power_loss() }
    start([])
    expect send("later", "REDO volt 2027-01-07 2027-01-15\nQUEUE") == "OK 0\nOK 0 of 0"

    expect send("later", "INSTRUMENT a ohm 2028-01-07") == "OK"
    expect send("later", "REDO volt 2027-01-07 2027-01-15") == "OK 1"
    expect send("later", "QUEUE") == "OK 1 of 1\na ohm 2027-01-15 8"
  })
}

test "a REDO from a day that hasn't come is refused, but one with a past deadline isn't" {
  with_lab(() => {
    do_jobs("ann", "volt", ["a"])
    for (request, reply) in [
      ("REDO volt 2027-01-15 2027-01-01", "ERR in_future"),
      ("REDO amp 2027-01-08 2027-01-15", "ERR in_future"),
      ("REDO volt 2027-01-08 soon", "ERR bad_date"),
      ("REDO µV 2027-01-08 2027-01-15", "ERR bad_name"),
      ("CERTIFICATES", "OK 2 of 2\nvolt fit - -\nohm fit - -"),
      ("REDO volt 2027-01-07 2027-01-01", "OK 1"),
      ("QUEUE", "OK 1 of 1\na volt 2027-01-01 -6"),
    ] {
      expect send("desk", request) == reply
    }
  })
}

test "a REDO goes by the lab's own date, and one that was refused stays so on a later day" {
  with_lab(() => {
    expect send("desk", "REDO volt 2027-01-08 2027-01-15") == "ERR in_future"
    set_clock("2027-01-07T15:00:00Z")
    kill()
    start(["TZ=JST-9"])
    expect send("tokyo", "CERTIFICATES") == "OK 2 of 2\nvolt fit - -\nohm fit - -"
    expect send("tokyo", "REDO volt 2027-01-08 2027-01-15") == "OK 0"
  })
}

// ## Starting over

test "work that was on the bench at a REDO has to start over, before and after a CERTIFY" {
  with_lab(() => {
    stock(["INSTRUMENT meter volt 2027-01-10"])
    expect send("ann", "NEXT") == "OK working meter volt 2027-01-10 3"
    expect send("desk", "REDO volt 2027-01-07 2027-01-15") == "OK 0"
    expect send("bob", "DONE meter") == "ERR not_yours"
    expect send("ann", "DONE meter") == "ERR start_over"
    stock(["CERTIFY volt 2028-01-07"])
    expect send("ann", "DONE meter") == "ERR start_over"
  })
}

test "work that was on the bench at a REDO has to start over, even after a CERTIFY and a restart" {
  with_lab(() => {
    stock(["INSTRUMENT b volt 2027-01-10"])
    expect send("ann", "NEXT") == "OK working b volt 2027-01-10 3"
    expect send("desk", "REDO volt 2027-01-01 2027-01-09") == "OK 0"
    expect send("bob", "DONE b") == "ERR not_yours"
    expect send("ann", "DONE b") == "ERR start_over"

    stock(["CERTIFY volt 2028-01-07"])
    match each(0..3) {
      0 => kill()
      1 => power_loss()
      else => send_sigterm()
    }

    start([])
    expect send("again", "HELLO ann") == "OK working b volt 2027-01-10 3"
    expect send("again", "DONE b") == "ERR start_over"
    expect send("later", "TRACE volt") == "OK 0 of 0"

    expect send("again", "PUTBACK b") == "OK holding volt"
    expect send("again", "MORE volt") == "OK working b volt 2027-01-10 3"
    expect send("again", "DONE b") == "OK holding volt"
  })
}

test "an instrument that's called back while it's on a bench starts over, with the new deadline" {
  with_lab(() => {
    stock(["INSTRUMENT a volt 2027-01-10"])
    expect send("ann", "NEXT") == "OK working a volt 2027-01-10 3"
    expect send("ann", "DONE a\nRETURN volt") == "OK holding volt\nOK idle"
    stock(["INSTRUMENT a volt 2027-06-01"])
    expect send("ann", "NEXT") == "OK working a volt 2027-06-01 145"
    expect send("bob", "NEXT") == ""

    expect send("desk", "REDO volt 2027-01-07 2027-01-15") == "OK 1"
    expect send("ann", "DONE a") == "ERR start_over"
    expect send("ann", "PUTBACK a") == "OK holding volt"
    expect send("ann", "RETURN volt") == "OK idle"
    expect receive("bob") == ""

    stock(["CERTIFY volt 2028-01-07"])
    expect receive("bob") == "OK working a volt 2027-01-15 8"
    expect send("bob", "DONE a") == "OK holding volt"
    expect send("desk", "TRACE volt") == "OK 1 of 1\na bob 2027-01-07"
  })
}

test "work that has started over once has to again, after a second REDO" {
  with_batch(["a volt 2027-01-10"], () => {
    expect send("desk", "REDO volt 2027-01-07 2027-01-15") == "OK 0"
    stock(["CERTIFY volt 2028-01-07"])
    expect send("ann", "PUTBACK a") == "OK holding volt"
    expect send("ann", "MORE volt") == "OK working a volt 2027-01-10 3"

    expect send("desk", "REDO volt 2027-01-07 2027-01-15") == "OK 0"
    stock(["CERTIFY volt 2028-01-07"])
    expect send("ann", "DONE a") == "ERR start_over"
    expect send("desk", "STANDARDS") == "OK 2 of 2\nvolt out ann a\nohm free"
  })
}

test "a SUSPEND, a refused REDO or a REDO of another standard makes nobody start over" {
  with_lab(() => {
    do_jobs("ann", "volt", ["c"])
    stock(["INSTRUMENT c ohm 2027-06-01", "INSTRUMENT b volt 2027-07-01"])
    expect send("bob", "NEXT") == "OK working c ohm 2027-06-01 145"
    expect send("ann", "NEXT") == "OK working b volt 2027-07-01 175"
    stock(["SUSPEND volt"])
    expect send("desk", "REDO volt 2027-01-08 2027-01-15") == "ERR in_future"
    expect send("ann", "DONE b") == "ERR unfit"
    stock(["CERTIFY volt 2028-01-07"])
    expect send("ann", "DONE b") == "OK holding volt"

    expect send("desk", "REDO volt 2027-01-07 2027-01-15") == "OK 2"
    expect send("bob", "DONE c") == "OK holding ohm"
    stock(["CERTIFY volt 2028-01-07"])
    expect send("ann", "MORE volt") == "OK working b volt 2027-01-15 8"
    expect send("ann", "DONE b") == "OK holding volt"
  })
}

test "work that's handed out after a REDO counts, even if the standard was out all along" {
  with_ann_holding(() => {
    expect send("desk", "REDO volt 2027-01-07 2027-01-15") == "OK 1"
    stock(["CERTIFY volt 2028-01-07"])
    expect send("ann", "MORE volt\nDONE b") == "OK working b volt 2027-01-09 2\nOK holding volt"
  })
}
