// Who is connected, and who is waiting in line. None of this is saved, since a restart ends every
// connection.
must only panic explicitly

import error
import tasks
import server/listener
import server/waiters
import ./lab { Instrument }
import ./names { Technician }
import ./records
import ./refusal { Refusal }

// There's one line, since every technician in it is idle and can take any instrument.
const line = "work"
const retry_delay = 500ms

// The right to act as a technician, which one connection has at a time. So nobody has two places in
// line, and nothing else changes their bench. It's released however the connection ends.
pub unique type Badge { pub readonly technician: Technician } cleanup Floor.sign_out(technician)

// This is written out, since a port that's made from a type can't have claims.
pub port Floor {
  sign_in(technician: Technician) -> Badge?
    claim result is none or result?.technician == technician

  sign_out(technician: Technician)
  is_first(session: tasks.UnitId) -> Bool
  count_waiting() -> Int
  answer_waiter(query: waiters.Query) -> waiters.Reply
  set_has_work(has_work: Bool)
}

pub shared type State {
  connected: Set<Technician> = Set(),
  waiting: waiters.Waiters = waiters.Waiters.new(),
  // A copy of the records' answer, which can lag. It only says when the first in line should ask.
  has_work: Bool = false,
}

pub fn State.new() -> State { State {} }

pub State is Floor {
  fn sign_in(edit self, technician: Technician) -> Badge? {
    claim (result is none) == (old @connected).has(technician)
    claim @connected.has(technician)

    if @connected.add(technician) { Badge { technician } } else { none }
  }

  fn sign_out(edit self, technician: Technician) { @connected.swap_remove(technician) }

  fn is_first(self, session: tasks.UnitId) -> Bool { @waiting.first(line) == session }

  fn count_waiting(self) -> Int { @waiting.count() }

  fn answer_waiter(edit self, query: waiters.Query) -> waiters.Reply {
    available = turns(@has_work)
    @waiting.answer(query, _ => available)
  }

  fn set_has_work(edit self, has_work: Bool) {
    @has_work = has_work
    @waiting.wake(line, turns(has_work))
  }
}

// At most one waiter is let through at a time, so the first in line gets the most urgent
// instrument.
fn turns(has_work: Bool) -> Size {
  if has_work { 1 } else { 0 }
}

// ## Waiting

type Turn = served(Instrument) | refused(Refusal) | failed(error.Error)

// Waits in line for as long as it takes, and returns the instrument that's handed out.
pub fn wait_for_instrument(edit connection: listener.Connection, badge: Badge) -> Instrument {
  claim before records.hand_out(technician) { technician == badge.technician }
  claim if succeeds { last records.hand_out returned saved and saved == result }

  turn = waiters.wait_in_queue(
    edit connection,
    [line],
    forever,
    waiters.WaitOptions {},
    query => Floor.answer_waiter(query),
    _ => take_turn(badge.technician),
  ) else fail listener.EndReason.draining

  match turn {
    :served(instrument) => instrument
    :refused(reason) => fail reason
    :failed(failure) => fail failure
  }
}

// Returns none to go on waiting, in the same place.
fn take_turn(technician: Technician) -> Turn? {
  claim before records.hand_out(_) { last Floor.is_first returned true }

  // A newcomer to an empty line is offered a turn before it has joined. It has to join first, or
  // a later one could pass it while it waits for the disk.
  if not Floor.is_first(tasks.current_unit()) { return none }

  instrument = records.hand_out(technician) catch e {
    match e {
      Refusal(reason) => return :refused(reason)
      error.Error(failure) => {
        if not failure.had_no_effect() { return :failed(failure) }

        // The disk may be full, which shouldn't cost anyone their place.
        _ = tasks.sleep(retry_delay)
        none
      }
    }
  }

  :served(try instrument)
}

// Tells the line whether there's work, after every change to the records, until it's canceled.
pub fn watch_for_work() {
  while not tasks.is_canceled() {
    records.changes().watch(watch => {
      has_work = records.has_work() catch _ {
        _ = tasks.sleep(retry_delay)
        return
      }

      Floor.set_has_work(has_work)
      _ = watch.wait()
    })
  }
}
