// Helpers for scenes, which run the real main on a simulated network, disk and clock. A test that
// calls them needs `with scenarios`.
import time
import server/scenarios { close, move_clock, wait, write_bytes }
import /src/main

// ## Talking to the server

// Sends a request on the named connection, which stays open, and returns what arrives in a second.
pub fn send(connection: Str, request: Str) -> Text {
  write_bytes(connection, "{request}\n", 1s).bytes().utf8_lossy().trim_end()
}

pub fn receive(connection: Str) -> Text {
  write_bytes(connection, "", 1s).bytes().utf8_lossy().trim_end()
}

// Sends a request, and moves on without waiting for its reply.
pub fn post(connection: Str, request: Str) {
  expect write_bytes(connection, "{request}\n", 100ms).bytes().is_empty()
}

// ## Common steps

// Has the front desk send requests that all have to succeed.
pub fn stock(requests: [Str]) {
  for request in requests { expect send("desk", request) == "OK" }
}

// Signs each technician in, on a connection with their name.
pub fn sign_in(technicians: [Str]) {
  for name in technicians { expect send(name, "HELLO {name}") == "OK idle" }
}

// The desk adds each instrument, and the technician does it and returns the standard.
pub fn do_jobs(technician: Str, standard: Str, instruments: [Str]) {
  for name in instruments {
    stock(["INSTRUMENT {name} {standard} 2027-01-01"])
    expect send(technician, "NEXT").starts_with("OK working {name} ")
    expect send(technician, "DONE {name}\nRETURN {standard}") == "OK holding {standard}\nOK idle"
  }
}

pub fn set_clock(moment: Str) {
  move_clock((time.parse(moment) else panic("not a time")) - Clock.now())
}

// Moves on to 2027-01-08. The desk hangs up first, since its connection would time out.
pub fn pass_midnight() {
  close("desk")
  set_clock("2027-01-07T23:59:58Z")
  wait(2s)
}

// ## Starting points

// Runs `scenario` against a server whose clock starts at noon on 2027-01-07, in UTC.
pub fn with_server(scenario: fn()) {
  scenarios.run(main.main, settings: ["--listen", "127.0.0.1:8090", "TZ=UTC"], () => {
    set_clock("2027-01-07T12:00:00Z")
    scenario()
  })
}

// A lab with two standards, where Ann, Bob and Cy have signed in.
pub fn with_lab(scenario: fn()) {
  with_server(() => {
    stock(["STANDARD volt", "STANDARD ohm"])
    sign_in(["ann", "bob", "cy"])
    scenario()
  })
}

// Gives Ann the meter, and has Bob wait for the probe, which needs the same standard.
pub fn with_bob_waiting(scenario: fn()) {
  with_server(() => {
    stock(["STANDARD volt", "INSTRUMENT meter volt 2027-01-07", "INSTRUMENT probe volt 2027-01-08"])
    sign_in(["ann", "bob"])
    expect send("ann", "NEXT") == "OK working meter volt 2027-01-07 0"
    expect send("bob", "NEXT") == ""
    scenario()
  })
}

// The desk adds the instruments, and Ann is given the one called a.
pub fn with_batch(instruments: [Str], scenario: fn()) {
  with_lab(() => {
    for instrument in instruments { stock(["INSTRUMENT {instrument}"]) }
    expect send("ann", "NEXT").starts_with("OK working a volt ")
    scenario()
  })
}

// Ann holds volt, and b is the only instrument left.
pub fn with_ann_holding(scenario: fn()) {
  with_batch(["a volt 2027-01-08", "b volt 2027-01-09"], () => {
    expect send("ann", "DONE a") == "OK holding volt"
    scenario()
  })
}
