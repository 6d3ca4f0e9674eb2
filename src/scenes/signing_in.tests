// HELLO, and who may use a technician's name.
import server/scenarios { set_disk_fault }
import /src/testing/scene { send, sign_in, stock, with_server }

with scenarios

test "a technician has one connection, and a connection has one technician" {
  with_server(() => {
    expect send("ann", "NEXT") == "ERR no_hello"
    sign_in(["ann"])
    expect send("ann", "HELLO bob") == "ERR signed_in"
    expect send("other", "HELLO ann") == "ERR name_in_use"
    expect send("other", "HELLO bob") == "OK idle"
  })
}

test "a technician who has finished, and is still connected, can't be impersonated" {
  with_server(() => {
    stock(["STANDARD volt", "INSTRUMENT meter volt 2027-01-10"])
    sign_in(["ann"])
    expect send("ann", "NEXT") == "OK working meter volt 2027-01-10 3"
    expect send("ann", "DONE meter") == "OK holding volt"
    expect send("other", "HELLO ann") == "ERR name_in_use"
    expect send("other", "RETURN volt") == "ERR no_hello"
    expect send("desk", "STANDARDS") == "OK 1 of 1\nvolt out ann"
  })
}

// It asks twice, since a HELLO that's refused mustn't free the name either.
fn expect_in_use(technicians: [Str]) {
  for name in technicians {
    expect send("other", "HELLO {name}\nHELLO {name}") == "ERR name_in_use\nERR name_in_use"
  }
}

test "a name stays signed in after any request, whether it's accepted or refused" {
  with_server(() => {
    sign_in(["ann", "bob"])
    for (request, reply) in [
      ("", ""),
      ("STANDARD volt", "OK"),
      ("STANDARD volt", "ERR exists"),
      ("STANDARD µV", "ERR bad_name"),
      ("INSTRUMENT meter volt 2027-01-07", "OK"),
      ("INSTRUMENT probe mass 2027-01-07", "ERR no_standard"),
      ("INSTRUMENT probe volt soon", "ERR bad_date"),
      ("INSTRUMENT probe volt 2027-01-07", "OK"),
      ("WITHDRAW probe", "OK"),
      ("WITHDRAW probe", "ERR no_instrument"),
      ("REDO volt 2027-01-07 2027-01-07", "OK 0"),
      ("SUSPEND volt", "OK"),
      ("SUSPEND mass", "ERR no_standard"),
      ("CERTIFY volt 2027-01-07", "OK"),
      ("QUEUE 1", "OK 0 of 1"),
      ("QUEUE x", "ERR bad_number"),
      ("STANDARDS 1", "OK 0 of 1"),
      ("CERTIFICATES 1", "OK 0 of 1"),
      ("TRACE volt", "OK 0 of 0"),
      ("TRACE mass", "ERR no_standard"),
      ("WAITING", "OK 0"),
      ("HELLO ann", "ERR signed_in"),
      ("HELLO bob", "ERR signed_in"),
      ("NEXT", "OK working meter volt 2027-01-07 0"),
      ("NEXT", "ERR busy"),
      ("WITHDRAW meter", "ERR on_bench"),
      ("RETURN volt", "ERR unfinished"),
      ("PUTBACK meter", "OK holding volt"),
      ("MORE volt", "OK working meter volt 2027-01-07 0"),
      ("MORE volt", "ERR unfinished"),
      ("PUTBACK meter", "OK holding volt"),
      ("DONE meter", "ERR not_yours"),
      ("RETURN volt", "OK idle"),
      ("NEXT", "OK working meter volt 2027-01-07 0"),
      ("DONE meter", "OK holding volt"),
      ("MORE volt", "OK holding volt"),
    ] {
      expect send("ann", request) == reply
      expect_in_use(["ann", "bob"])
    }

    set_disk_fault(:full)
    expect send("ann", "RETURN volt") == "ERR try_later"
    expect_in_use(["ann", "bob"])
  })
}

// The simulated network ignores this setting, so slow/dead_technicians.py tests what it does.
test "a technician's connection has a time limit on replies that aren't acknowledged" {
  with_server(() => {
    sign_in(["ann"])
    expect Sockets.set_option.calls.any(
      call => call.args.what is :user_timeout and call.args.value is :time(limit) and limit <= 90s
    )
  })
}
