// DONE, PUTBACK and RETURN.
import server/scenarios
import /src/testing/scene { receive, send, sign_in, stock, with_bob_waiting }

with scenarios

test "a standard is reserved until it's returned, and not just until the work is done" {
  with_bob_waiting(() => {
    expect send("ann", "RETURN volt") == "ERR unfinished"
    expect send("ann", "DONE meter") == "OK holding volt"
    expect send("ann", "NEXT") == "ERR busy"
    expect receive("bob") == ""

    expect send("ann", "RETURN volt") == "OK idle"
    expect receive("bob") == "OK working probe volt 2027-01-08 1"
  })
}

test "a technician who returns a standard and asks in the same breath goes to the back" {
  with_bob_waiting(() => {
    replies = simulate(only: [], () => send("ann", "DONE meter\nRETURN volt\nNEXT"))
    expect replies == "OK holding volt\nOK idle"
    expect receive("bob") == "OK working probe volt 2027-01-08 1"
  })
}

test "an instrument that's put back keeps its rank" {
  with_bob_waiting(() => {
    expect send("ann", "PUTBACK meter") == "OK holding volt"
    expect send("ann", "DONE meter") == "ERR not_yours"
    expect send("ann", "RETURN volt") == "OK idle"
    expect receive("bob") == "OK working meter volt 2027-01-07 0"
  })
}

test "nobody can report on someone else's bench" {
  with_bob_waiting(() => {
    sign_in(["cy"])
    for request in ["DONE meter", "PUTBACK meter", "RETURN volt"] {
      expect send("cy", request) == "ERR not_yours"
      expect send("desk", request) == "ERR no_hello"
    }

    expect send("ann", "DONE probe") == "ERR not_yours"
    expect receive("bob") == ""
  })
}

test "an instrument can be added again once it's finished, and not before" {
  with_bob_waiting(() => {
    expect send("desk", "INSTRUMENT meter volt 2028-01-07") == "ERR exists"
    expect send("ann", "DONE meter") == "OK holding volt"
    expect send("desk", "INSTRUMENT meter volt 2028-01-07") == "OK"
  })
}

test "the desk can see where each standard is, and how many technicians are waiting" {
  with_bob_waiting(() => {
    stock(["STANDARD mass"])
    expect send("desk", "STANDARDS") == "OK 2 of 2\nvolt out ann meter\nmass free"
    expect send("desk", "STANDARDS 1") == "OK 1 of 2\nmass free"
    expect send("desk", "WAITING") == "OK 1"

    expect send("ann", "DONE meter") == "OK holding volt"
    expect send("desk", "STANDARDS") == "OK 2 of 2\nvolt out ann\nmass free"
    expect send("ann", "RETURN volt") == "OK idle"
    expect send("desk", "STANDARDS") == "OK 2 of 2\nvolt out bob probe\nmass free"
    expect send("desk", "WAITING") == "OK 0"
  })
}
