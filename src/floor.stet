// Who is connected, and who is waiting in line. None of this is saved, since a restart ends every
// connection.
must only panic explicitly

import error
import tasks
import zone
import server/listener
import server/waiters
import ./calendar
import ./lab { Instrument }
import ./line { Line }
import ./names { Technician }
import ./records
import ./refusal { Refusal }

const retry_delay = 500ms
const date_check_interval = 1s

// The right to act as a technician, which one connection has at a time. So nobody has two places in
// line, and nothing else changes their bench. It's released however the connection ends.
pub unique type Badge { pub readonly technician: Technician } cleanup hand_in(technician)

// This is private, so other modules can only sign a name out by dropping its Badge.
fn hand_in(technician: Technician) { Floor.sign_out(technician) }

// A technician's place in line, which they give up however their wait ends.
pub unique type Place { pub readonly technician: Technician } cleanup Floor.leave(technician)

// This is written out, since a port that's made from a type can't have claims.
pub port Floor {
  sign_in(technician: Technician) -> Badge?
    claim result is none or result?.technician == technician

  sign_out(technician: Technician)

  join(technician: Technician) -> Place
    claim result.technician == technician

  leave(technician: Technician)
  is_first(technician: Technician) -> Bool
  is_watched(technician: Technician) -> Bool
  count_waiting() -> Int
  answer_waiter(technician: Technician, query: waiters.Query) -> waiters.Reply
  set_has_work(has_work: Bool)
}

pub shared type State {
  connected: Set<Technician> = Set(),
  // There's one line, since every technician in it is idle and can take any instrument.
  line: Line = Line.new(),
  // Each of them sleeps here under their own name, until it's their turn or they hang up.
  sleepers: waiters.Waiters = waiters.Waiters.new(),
  // A copy of the records' answer, which can lag. It only says when the first in line should ask.
  has_work: Bool = false,
}
  claim every method { @line.keeps_order(old @line) }
  claim every method except [join, leave] { @line == old @line }
  claim every method except [set_has_work] { @has_work == old @has_work }
  claim every method except [sign_out] {
    every technician in old @connected { @connected.has(technician) }
  }

pub fn State.new() -> State { State {} }

pub State is Floor {
  fn sign_in(edit self, technician: Technician) -> Badge? {
    claim (result is none) == (old @connected).has(technician)
    claim @connected.has(technician)

    if @connected.add(technician) { Badge { technician } } else { none }
  }

  fn sign_out(edit self, technician: Technician) {
    claim every other: Technician {
      @connected.has(other) == (other != technician and (old @connected).has(other))
    }

    @connected.swap_remove(technician)
  }

  fn join(edit self, technician: Technician) -> Place {
    claim (old @line).technicians.has(technician)
      or @line.technicians == (old @line).technicians + [technician]

    @line.join(technician)
    Place { technician }
  }

  fn leave(edit self, technician: Technician) {
    claim every other: Technician {
      @line.technicians.has(other) == (other != technician and (old @line).technicians.has(other))
    }

    // Without this, whoever is now first could sleep for up to a second beside work that they can
    // do.
    claim after Line.leave returned _ { State.wake_first called }

    @line.leave(technician)
    @wake_first()
  }

  fn is_first(self, technician: Technician) -> Bool {
    claim result == @line.is_first(technician)

    @line.is_first(technician)
  }

  fn is_watched(self, technician: Technician) -> Bool {
    @sleepers.first(Text(technician)) == tasks.current_unit()
  }

  fn count_waiting(self) -> Int {
    claim result == @line.technicians.size

    @line.technicians.size
  }

  fn answer_waiter(edit self, technician: Technician, query: waiters.Query) -> waiters.Reply {
    available = @turns(technician)
    @sleepers.answer(query, _ => available)
  }

  fn set_has_work(edit self, has_work: Bool) {
    claim @has_work == has_work

    @has_work = has_work
    @wake_first()
  }
}

// Only one technician is let through at a time, so the first in line gets the most urgent
// instrument.
fn State.turns(self, technician: Technician) -> Size {
  claim (result > 0) == (@has_work and @line.is_first(technician))

  if @has_work and @line.is_first(technician) { 1 } else { 0 }
}

fn State.wake_first(edit self) {
  first = @line.technicians.first() else return
  @sleepers.wake(Text(first), @turns(first))
}

// ## Waiting

type Turn = served(Instrument) | refused(Refusal) | failed(error.Error)

// Waits in line for as long as it takes, and returns the instrument that's handed out.
pub fn wait_for_instrument(
  edit connection: listener.Connection,
  badge: Badge,
  lab_zone: zone.Zone,
) -> Instrument {
  claim before records.hand_out(technician, _) { technician == badge.technician }
  claim if succeeds { last records.hand_out returned saved and saved == result }

  // **A wait takes one place in line, and keeps it until it ends.**
  claim Floor.join.calls.size <= 1
  claim before Floor.join(technician) { technician == badge.technician }
  claim before records.hand_out(_, _) { Floor.join called and Floor.leave never called }
  claim after Floor.join returned _ { Floor.leave(badge.technician) called }
  claim if succeeds or fails {
    every Floor.leave(technician) returned _ { technician == badge.technician }
  }

  // A client that has stopped reading has to be stuck here, where it doesn't hold up the line.
  connection.flush()
  _place = Floor.join(badge.technician)
  turn = waiters.wait_in_queue(
    edit connection,
    [Text(badge.technician)],
    forever,
    waiters.WaitOptions {},
    query => Floor.answer_waiter(badge.technician, query),
    _ => take_turn(badge.technician, lab_zone),
  ) else fail listener.EndReason.draining

  match turn {
    :served(instrument) => instrument
    :refused(reason) => fail reason
    :failed(failure) => fail failure
  }
}

// Returns none to go on waiting, in the same place.
fn take_turn(technician: Technician, lab_zone: zone.Zone) -> Turn? {
  claim before records.hand_out(taker, _) { last Floor.is_first(taker) returned true }

  // **A hand-out goes by the date of this turn,** and not that on which the wait began.
  claim before records.hand_out(_, today) { last calendar.today(lab_zone) returned today }

  // A newcomer is offered a turn before server/waiters has checked that they're still connected.
  if not Floor.is_watched(technician) { return none }
  if not Floor.is_first(technician) { return none }

  instrument = records.hand_out(technician, calendar.today(lab_zone)) catch e {
    match e {
      Refusal(reason) => return :refused(reason)
      error.Error(failure) => {
        if not failure.had_no_effect() { return :failed(failure) }

        // The disk may be full, which shouldn't cost anyone their place.
        _ = tasks.sleep(retry_delay)
        none
      }
    }
  }

  :served(try instrument)
}

// Tells the line whether there's work, after every change to the records or the date, until it's
// canceled. A new date can make work possible, if the clock has been set back.
pub fn watch_for_work(lab_zone: zone.Zone) {
  claim before Floor.set_has_work(has_work) {
    last records.has_work returned found and found == has_work
  }

  while not tasks.is_canceled() {
    records.changes().watch(watch => {
      today = calendar.today(lab_zone)
      has_work = records.has_work(today) catch _ {
        _ = tasks.sleep(retry_delay)
        return
      }

      Floor.set_has_work(has_work)
      while watch.wait(date_check_interval) is :timed_out and calendar.today(lab_zone) == today {}
    })
  }
}
