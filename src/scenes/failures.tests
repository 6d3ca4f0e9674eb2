// Crashes, power failures, bad disks and hang-ups.
import server/scenarios { close, power_loss, set_disk_fault, start, wait, write_bytes }
import /src/testing/scene {
  do_jobs, post, receive, send, sign_in, stock, with_ann_holding, with_batch, with_bob_waiting,
  with_lab, with_server,
}

with scenarios

// ## Whatever fails
//
// `simulate` runs a test many times, each with a different fault inside it: a crash, a power loss,
// a full disk or a failed sync, at each write and sync in turn.

// Hangs up the connections, which may be broken, and lets the server recover.
fn settle(connections: [Str]) {
  for name in connections { close(name) }
  wait(10s)
}

test "whatever fails, an instrument that was confirmed is kept" {
  with_server(() => {
    stock(["STANDARD volt"])
    reply = simulate(() => send("desk", "INSTRUMENT meter volt 2028-01-07"))
    settle(["desk"])

    queue = send("desk", "QUEUE")
    expect queue == "OK 1 of 1\nmeter volt 2028-01-07 365"
      or (queue == "OK 0 of 0" and reply != "OK")
  })
}

test "whatever fails, an instrument is in one place, and stays with whoever was told it's theirs" {
  with_server(() => {
    stock(["STANDARD volt", "INSTRUMENT meter volt 2027-01-07"])
    sign_in(["ann", "bob"])
    (to_ann, to_bob) = simulate(() => (send("ann", "NEXT"), send("bob", "NEXT")))
    settle(["ann", "bob", "desk"])

    job = "OK working meter volt 2027-01-07 0"
    ann_has_it = send("ann", "HELLO ann") == job
    bob_has_it = send("bob", "HELLO bob") == job
    is_queued = send("desk", "QUEUE") != "OK 0 of 0"
    expect [ann_has_it, bob_has_it, is_queued].count(is_there => is_there) == 1
    expect (ann_has_it or to_ann != job) and (bob_has_it or to_bob != job)
  })
}

test "whatever fails, a standard is on one bench, and a confirmed report is kept" {
  with_bob_waiting(() => {
    (done, returned, to_bob) =
      simulate(() => (send("ann", "DONE meter"), send("ann", "RETURN volt"), receive("bob")))
    settle(["ann", "bob", "desk"])

    stages: List<Text> = ["out ann meter", "out ann", "free", "out bob probe"]
    place = send("desk", "STANDARDS").trim_prefix("OK 1 of 1\nvolt ")
    stage = stages.find(place) else panic("the standard is somewhere else")
    if done == "OK holding volt" { expect stage >= 1 }
    expect (send("desk", "TRACE volt") == "OK 0 of 0") == (stage == 0)
    if returned == "OK idle" { expect stage >= 2 }
    if to_bob.starts_with("OK") { expect stage == 3 }
  })
}

test "whatever fails, nobody is given an instrument whose withdrawal was confirmed" {
  with_server(() => {
    stock(["STANDARD volt", "INSTRUMENT lost volt 2027-01-02", "INSTRUMENT meter volt 2027-01-10"])
    reply = simulate(() => send("desk", "WITHDRAW lost"))
    settle(["desk"])
    power_loss()
    start([])

    sign_in(["ann"])
    job = send("ann", "NEXT")
    expect job == "OK working meter volt 2027-01-10 3"
      or (job == "OK working lost volt 2027-01-02 -5" and reply != "OK")
  })
}

test "whatever fails, nobody is given work on a standard that was confirmed as unfit" {
  with_server(() => {
    stock(["STANDARD volt", "INSTRUMENT meter volt 2027-01-10"])
    request: Text = each("SUSPEND volt", "CERTIFY volt 2027-01-06")
    reply = simulate(() => send("desk", request))
    settle(["desk"])
    power_loss()
    start([])

    sign_in(["ann"])
    job = send("ann", "NEXT")
    expect job == "" or (job == "OK working meter volt 2027-01-10 3" and reply != "OK")
  })
}

test "whatever fails, a REDO happens whole or not at all, and is kept once it's confirmed" {
  with_lab(() => {
    do_jobs("ann", "volt", ["a", "b", "c"])
    stock(["INSTRUMENT b ohm 2027-02-01", "INSTRUMENT other volt 2027-02-01"])
    reply = simulate(() => send("desk", "REDO volt 2027-01-07 2027-01-15"))
    settle(["desk"])
    power_loss()
    start([])

    untouched = """
      OK 2 of 2
      b ohm 2027-02-01 25
      other volt 2027-02-01 25
      OK 2 of 2
      volt fit - -
      ohm fit - -
      """
    redone = """
      OK 4 of 4
      b ohm 2027-01-15 8
      a volt 2027-01-15 8
      c volt 2027-01-15 8
      other volt 2027-02-01 25
      OK 2 of 2
      volt suspended - -
      ohm fit - -
      """
    found = send("desk", "QUEUE\nCERTIFICATES")
    match reply {
      "OK 3" => expect found == redone
      "ERR try_later" => expect found == untouched
      "" | "ERR unsure" | "ERR stopping" => expect found == redone or found == untouched
      else => panic("the desk was told {reply}")
    }
  })
}

test "whatever fails, work has to start over exactly if its REDO happened" {
  with_batch(["a volt 2027-01-10"], () => {
    reply = simulate(() => send("desk", "REDO volt 2027-01-07 2027-01-15"))
    settle(["ann", "desk"])
    power_loss()
    start([])

    has_happened = send("desk", "CERTIFICATES").contains("volt suspended")
    expect has_happened or reply != "OK 0"
    stock(["CERTIFY volt 2028-01-07"])
    expect send("ann", "HELLO ann") == "OK working a volt 2027-01-10 3"
    expect send("ann", "DONE a") == if has_happened { "ERR start_over" } else { "OK holding volt" }
  })
}

test "whatever fails, MORE leaves the standard out, and an instrument that it confirmed is kept" {
  with_ann_holding(() => {
    reply = simulate(() => send("ann", "MORE volt"))
    settle(["ann", "desk"])
    power_loss()
    start([])

    untouched = "OK holding volt\nOK 1 of 1\nb volt 2027-01-09 2"
    given = "OK working b volt 2027-01-09 2\nOK 0 of 0"
    found = send("ann", "HELLO ann\nQUEUE")
    match reply {
      "OK working b volt 2027-01-09 2" => expect found == given
      "ERR try_later" => expect found == untouched
      "" | "ERR unsure" | "ERR stopping" => expect found == given or found == untouched
      else => panic("Ann was told {reply}")
    }
  })
}

// ## A full or failing disk

test "a change that doesn't fit on the disk is refused, and can be sent again" {
  with_server(() => {
    expect send("desk", "STANDARD volt") == "OK"
    set_disk_fault(:full)
    expect send("desk", "STANDARD mass") == "ERR try_later"

    set_disk_fault(:ok)
    wait(5s)
    expect send("desk", "STANDARD mass") == "OK"
  })
}

test "a MORE that the disk refuses doesn't wait, and can be sent again" {
  with_ann_holding(() => {
    set_disk_fault(:full)
    expect send("ann", "MORE volt") == "ERR try_later"
    set_disk_fault(:ok)
    wait(5s)
    expect send("ann", "MORE volt") == "OK working b volt 2027-01-09 2"
  })
}

test "a withdrawal that the disk refuses leaves the instrument in the queue" {
  with_server(() => {
    stock(["STANDARD volt", "INSTRUMENT meter volt 2027-01-07"])
    set_disk_fault(:full)
    expect send("desk", "WITHDRAW meter") == "ERR try_later"
    set_disk_fault(:ok)
    wait(5s)
    expect send("desk", "QUEUE") == "OK 1 of 1\nmeter volt 2027-01-07 0"
    expect send("desk", "WITHDRAW meter") == "OK"
  })
}

test "a full disk costs nobody their place in line" {
  with_server(() => {
    stock(["STANDARD volt", "INSTRUMENT meter volt 2027-01-07"])
    sign_in(["ann", "bob"])
    set_disk_fault(:full)
    for name in ["ann", "bob"] { expect send(name, "NEXT") == "" }
    wait(30s)
    expect send("desk", "WAITING") == "OK 2"

    set_disk_fault(:ok)
    wait(5s)
    expect receive("ann") == "OK working meter volt 2027-01-07 0"
    expect receive("bob") == ""
  })
}

test "a return that the disk refuses doesn't release the standard" {
  with_bob_waiting(() => {
    expect send("ann", "DONE meter") == "OK holding volt"
    set_disk_fault(:full)
    expect send("ann", "RETURN volt") == "ERR try_later"
    set_disk_fault(:ok)
    wait(5s)
    expect receive("bob") == ""

    expect send("ann", "RETURN volt") == "OK idle"
    expect receive("bob") == "OK working probe volt 2027-01-08 1"
  })
}

test "a technician whose instrument may not have been saved is told so, and leaves the line" {
  with_server(() => {
    stock(["STANDARD volt", "INSTRUMENT meter volt 2027-01-07"])
    sign_in(["ann"])
    set_disk_fault(:error)
    reply = write_bytes("ann", "NEXT\n", 60s)
    expect reply.bytes().utf8_lossy() == "ERR unsure\n"
    expect reply.is_closed()
  })
}

// ## Hanging up while the disk is slow

test "a technician who hangs up while MORE is being saved finds the instrument on returning" {
  with_ann_holding(() => {
    set_disk_fault(:slow(1s))
    post("ann", "MORE volt")
    close("ann")
    wait(5s)
    expect send("ann", "HELLO ann") == "OK working b volt 2027-01-09 2"
  })
}

test "a technician who hangs up while their instrument is being saved finds it on returning" {
  with_server(() => {
    stock(["STANDARD volt", "INSTRUMENT meter volt 2027-01-07"])
    sign_in(["ann", "bob"])
    set_disk_fault(:slow(1s))
    post("ann", "NEXT")
    close("ann")
    post("bob", "NEXT")
    wait(5s)

    expect receive("bob") == ""
    expect send("ann", "HELLO ann") == "OK working meter volt 2027-01-07 0"
  })
}

// Her HELLO waits for the desk's change to be saved, so she has gone before NEXT is read.
test "a technician who has already hung up gets nothing, even if the line is empty" {
  with_server(() => {
    stock(["STANDARD volt", "INSTRUMENT meter volt 2027-01-07"])
    set_disk_fault(:slow(1s))
    post("desk", "STANDARD mass")
    post("ann", "HELLO ann\nNEXT")
    close("ann")
    wait(5s)
    expect send("other", "STANDARDS") == "OK 2 of 2\nvolt free\nmass free"
  })
}

test "a technician who hangs up behind a slow disk gets nothing" {
  with_bob_waiting(() => {
    sign_in(["cy"])
    expect send("cy", "NEXT") == ""
    expect send("ann", "DONE meter") == "OK holding volt"
    set_disk_fault(:slow(1s))
    post("ann", "RETURN volt")
    close("bob")
    wait(5s)
    expect receive("cy") == "OK working probe volt 2027-01-08 1"
  })
}
