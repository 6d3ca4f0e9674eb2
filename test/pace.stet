// Checks that adding and withdrawing take about as long in the largest lab, whatever state its
// standards are in, as in an empty lab whose standard is fit.
import net
import settings
import ./built { Client, check, connect, name, send_all, start, stop }

const queued = 99_000
const batch_size = 100
const rounds = 9

// How long it takes to add a batch of instruments that need the first standard, and withdraw them.
fn time_batch(edit desk: Client) -> Duration {
  began = Clock.monotonic()
  for i in 0..batch_size {
    check(desk.ask("INSTRUMENT {name("x", i)} {name("s", 0)} 2027-02-01"), "OK")
  }

  for i in 0..batch_size { check(desk.ask("WITHDRAW {name("x", i)}"), "OK") }
  Clock.monotonic() - began
}

// The two labs take turns, and most rounds decide, so that a busy machine doesn't.
fn compare(port: net.Port, empty_port: net.Port, state: Str) {
  var desk = connect(port), empty = connect(empty_port), slow_rounds = 0
  for _ in 0..rounds {
    if time_batch(edit desk) > time_batch(edit empty) * 3 { slow_rounds += 1 }
  }

  if slow_rounds > rounds / 2 {
    Log.line("{slow_rounds} of {rounds} rounds were slow while the standards were {state}")
    panic("too slow")
  }
}

// The first standard has no instruments but those that are being timed.
fn try_each_state(port: net.Port, empty_port: net.Port, standards: Int) {
  server = start(port)
  send_all(port, standards, number => "STANDARD {name("s", number)}")
  send_all(
    port,
    queued,
    number => "INSTRUMENT {name("i", number)} {name("s", 1 + number % (standards - 1))} 2027-02-01",
  )
  compare(port, empty_port, "fit")

  send_all(port, standards, number => "SUSPEND {name("s", number)}")
  compare(port, empty_port, "suspended")

  send_all(port, standards, number => "CERTIFY {name("s", number)} 2000-01-01")
  compare(port, empty_port, "lapsed")

  var desk = connect(port)
  check(desk.ask("CERTIFY {name("s", 0)} 9999-12-31"), "OK")
  compare(port, empty_port, "lapsed, apart from one")

  // Taking every standard out needs a technician for each, so only the smaller lab does that.
  if standards <= 200 {
    check(desk.ask("INSTRUMENT first {name("s", 0)} 2027-02-01"), "OK")
    send_all(port, standards, number => "CERTIFY {name("s", number)} 9999-12-31")
    for number in 0..standards {
      var technician = connect(port)
      check(technician.ask("HELLO {name("t", number)}"), "OK idle")
      check(technician.ask("NEXT"), "OK working")
    }
  } else {
    check(desk.ask("SUSPEND {name("s", 0)}"), "OK")
  }

  var waiter = connect(port)
  check(waiter.ask("HELLO waiter\nNEXT"), "OK idle")
  compare(port, empty_port, "out or unfit, with a technician waiting")
  check(desk.ask("WAITING"), "OK 1")
  stop(server)
}

fn main() {
  empty_port = settings.port("PORT") else panic("PORT isn't set")
  empty = start(empty_port)
  var desk = connect(empty_port)
  check(desk.ask("STANDARD {name("s", 0)}"), "OK")

  for at, standards in [200, 10_000] {
    port = net.Port.of(empty_port.number() + 1 + at) else panic("there's no such port")
    try_each_state(port, empty_port, standards)
  }

  stop(empty)
}
