// Runs the built server on real sockets, with as many standards and instruments as it allows and
// hundreds of technicians, through kills and clean stops. PROGRAM and PORT are set by the runner.
import exec
import net
import settings
import tasks
import ./built { check, connect, name, send_all, start, stop }

const standard_count = 10_000
const instrument_count = 100_000
const technician_count = 300

// Later instruments are more urgent, and the last ones need different standards.
fn add_instrument(number: Int) -> Text {
  year = 9_999 - number / 12
  month = 12 - number % 12
  "INSTRUMENT {name("i", number)} {name("s", number % standard_count)} {year}-{month.zero_pad(2)}-01"
}

fn fill(port: net.Port) {
  send_all(port, standard_count, number => "STANDARD {name("s", number)}")
  send_all(port, standard_count, number => "CERTIFY {name("s", number)} 9999-12-31")
  send_all(port, instrument_count, add_instrument)

  var desk = connect(port)
  check(desk.ask("STANDARD extra"), "ERR full")
  check(desk.ask("INSTRUMENT extra {name("s", 0)} 2027-01-07"), "ERR full")

  // A withdrawal makes room for one more.
  check(desk.ask("WITHDRAW {name("i", 0)}"), "OK")
  check(desk.ask("INSTRUMENT extra {name("s", 0)} 2027-01-07"), "OK")
  check(desk.ask(add_instrument(0)), "ERR full")
  check(desk.ask("WITHDRAW extra"), "OK")
  check(desk.ask(add_instrument(0)), "OK")

  check(desk.ask("STANDARDS 9000"), "OK 1000 of 10000")
  for _ in 0..1_000 { check(desk.receive(), "s") }
  check(desk.ask("CERTIFICATES 9000"), "OK 1000 of 10000")
  for _ in 0..1_000 { check(desk.receive(), "s") }
  check(desk.ask("QUEUE 99000"), "OK 1000 of 100000")
  for number in reverse 0..1_000 { check(desk.receive(), name("i", number)) }
}

// The reply that gives the technician with this number their instrument.
fn working(number: Int) -> Text { "OK working {name("i", instrument_count - 1 - number)} " }

fn hand_out(port: net.Port) {
  for number in 0..technician_count {
    var technician = connect(port)
    check(technician.ask("HELLO {name("t", number)}"), "OK idle")
    check(technician.ask("NEXT"), working(number))
  }
}

// Each technician puts their instrument back and takes it again, all at once. Its standard's other
// instruments are due later, and so are all that need a free standard.
fn take_again(port: net.Port) {
  tasks.map_index(technician_count, number => {
    instrument = instrument_count - 1 - number
    var technician = connect(port)
    check(technician.ask("HELLO {name("t", number)}"), working(number))
    check(technician.ask("PUTBACK {name("i", instrument)}"), "OK holding")
    check(technician.ask("MORE {name("s", instrument % standard_count)}"), working(number))
  })
}

fn finish(port: net.Port) {
  tasks.map_index(technician_count, number => {
    instrument = instrument_count - 1 - number
    var technician = connect(port)
    check(technician.ask("HELLO {name("t", number)}"), working(number))
    check(technician.ask("DONE {name("i", instrument)}"), "OK holding")
    check(technician.ask("RETURN {name("s", instrument % standard_count)}"), "OK idle")
  })
}

// Fills the lab again, so that calling back the first job is refused until there's room for it.
fn redo(port: net.Port) {
  instrument = name("i", instrument_count - 1)
  standard = name("s", standard_count - 1)
  var desk = connect(port)
  check(desk.ask("TRACE {standard}"), "OK 1 of 1")
  check(desk.receive(), "{instrument} {name("t", 0)} ")

  for i in 0..technician_count {
    check(desk.ask("INSTRUMENT x{i} {standard} 2027-01-07"), "OK")
  }

  request = "REDO {standard} 2000-01-01 2027-01-15"
  check(desk.ask(request), "ERR full")
  check(desk.ask("WITHDRAW x0"), "OK")
  check(desk.ask(request), "OK 1")

  check(desk.ask("WITHDRAW {instrument}"), "OK")
  for i in 1..technician_count { check(desk.ask("WITHDRAW x{i}"), "OK") }
}

fn main() {
  port = settings.port("PORT") else panic("PORT isn't set")
  first = start(port)
  fill(port)
  hand_out(port)
  take_again(port)
  _ = exec.stop(first, :kill, 10s)

  second = start(port)
  finish(port)
  stop(second)

  third = start(port)
  redo(port)
  var desk = connect(port)
  check(desk.ask("QUEUE 100000"), "OK 0 of {instrument_count - technician_count}")
  send_all(port, instrument_count - technician_count, number => "WITHDRAW {name("i", number)}")
  _ = exec.stop(third, :kill, 10s)

  fourth = start(port)
  var later = connect(port)
  check(later.ask("QUEUE"), "OK 0 of 0")
  stop(fourth)
}
