// The lab's records, and what holds of them whatever is done. The rules for each change are in this
// module's parts, in lab/. Nothing here or there waits or reads the clock.
//
// The state machine doesn't roll a refused command back, so each method makes all of its checks
// before its first edit.
must only panic explicitly

import bytes { Bytes }
import time
import ./history { History, Job }
import ./names { InstrumentName, StandardName, Technician }
import ./refusal { Refusal }

part lab/desk, lab/fitness, lab/handing_out, lab/benches, lab/redo, lab/work_index, lab/listings

const max_instruments = 100_000

pub data Instrument {
  name: InstrumentName,
  standard: StandardName,
  deadline: time.Date,
  arrival: Int,  // How many instruments were added before this one.
}

// The lowest rank goes out first. It doesn't depend on today's date, since each day that passes
// brings every deadline nearer by the same amount.
//
// A search works this out for every instrument, so the deadline is written as yyyymmdd, which is
// much cheaper than its day number.
fn Instrument.rank(self) -> (Int, Int) {
  (Int(@deadline.year) * 10_000 + Int(@deadline.month) * 100 + @deadline.day, @arrival)
}

// The order that SPEC.md and NOTES.md ask for, which `rank` is proved against.
pub spec fn Instrument.is_ahead_of(self, other: Instrument) -> Bool {
  @deadline < other.deadline or (@deadline == other.deadline and @arrival < other.arrival)
}

// A standard that's out on a bench. `instrument` is none once that has been finished or put back.
pub data Loan {
  technician: Technician,
  instrument: InstrumentName?,
  must_start_over: Bool = false,  // The instrument was already there at a REDO of the standard.
}

// The date that a hand-out, a report or a REDO goes by.
//
// Older builds logged these without a date, and a restart may still run such a log. Each of its
// commands has to do just what was confirmed at the time, so `:old_log` selects the old rules:
// - Hand-outs and reports had no date until standards had certificates. So they only meet standards
//   with no date, and can't show that any other is fit (`has_lapsed`).
// - Jobs weren't remembered then either (`Lab.finish`).
// - A REDO had no date until there was `ERR start_over`. It only suspended and called back,
//   whatever its `since` was (`Lab.check_redo` and `Lab.redo`).
pub type Today = on(time.Date) | old_log

// `instruments` has all that aren't finished or withdrawn, even those on a bench, so one that's put
// back keeps its place. A standard is free unless it's in `loans`.
pub type Lab {
  pub readonly standards: Set<StandardName> = Set(),
  pub readonly instruments: Map<InstrumentName, Instrument> = Map(),
  pub readonly loans: Map<StandardName, Loan> = Map(),
  pub readonly fit_through: Map<StandardName, time.Date> = Map(),
  pub readonly suspended: Set<StandardName> = Set(),
  pub readonly history: History = History.new(),
  arrivals: Int = 0,
  work_index: WorkIndex? = none,  // It isn't saved, so it's none until `build_work_index`.
}
  claim every name, instrument in @instruments { instrument.name == name }
  claim every _, instrument in @instruments { instrument.arrival < @arrivals }

  // **Every instrument's standard is on record,** and so is every standard that's out.
  claim every _, instrument in @instruments { @standards.has(instrument.standard) }
  claim every standard, _ in @loans { @standards.has(standard) }

  // **An instrument on a bench has its own standard there with it.**
  claim every standard, loan in @loans {
    if loan.instrument is some(name) { @instruments.get(name)?.standard == standard }
  }

  claim every _, loan in @loans { loan.instrument is not none or not loan.must_start_over }

  // **No instrument is on two benches,** and no technician has two standards.
  // allow(slow-guard): It's only tested at startup, and there's at most one loan for each standard.
  claim every standard, loan in @loans {
    every other_standard, other in @loans {
      standard == other_standard
        or (loan.technician != other.technician
          and (loan.instrument is none or loan.instrument != other.instrument))
    }
  }

  // **The index of work is never out of date.**
  claim if @work_index is some(index) {
    index.knows_only(@standards) and every standard in @standards { @is_indexed(index, standard) }
  }

  // **A standard, once added, stays on record.**
  claim every method {
    every standard in old @standards { @standards.has(standard) }
  }

  // **Only the desk's additions put anything on record.**
  claim every method except [add_standard] { identical(@standards, old @standards) }
  claim every method except [add_instrument, redo, call_back] {
    every name, _ in @instruments { (old @instruments).has(name) }
  }

  // **A standard stays with its technician until it's returned.**
  claim every method except [return_standard] {
    every standard, loan in old @loans { @loans.get(standard)?.technician == loan.technician }
  }

  // **An instrument stays on its bench until it's finished or put back.**
  claim every method except [finish, put_back] {
    every standard, loan in old @loans {
      loan.instrument is none or @loans.get(standard)?.instrument == loan.instrument
    }
  }

  // **Work that has to start over stays so, and on its bench, until it's put back.**
  claim every method except [put_back] {
    every standard, loan in old @loans { not loan.must_start_over or @loans.get(standard) == loan }
  }

  // **Only a REDO makes anyone start over.**
  claim every method except [redo, mark_start_over] {
    every standard, loan in @loans {
      not loan.must_start_over or (old @loans).get(standard) == loan
    }
  }

  // **Nothing gets onto a bench unless it's handed out.**
  claim every method except [hand_out, hand_out_more] {
    every standard, loan in @loans {
      (old @loans).get(standard) is some(was)
        and (loan.instrument is none or was.instrument == loan.instrument)
    }
  }

  // **An instrument stays on record, unchanged, until it's finished or withdrawn,** except that
  // being called back can bring its deadline forward.
  claim every method except [finish, withdraw, redo, call_back] {
    every name, instrument in old @instruments { @instruments.get(name) == instrument }
  }

  // **Only the desk changes a standard's date, or begins or ends its suspension.**
  claim every method except [certify] { identical(@fit_through, old @fit_through) }
  claim every method except [certify, suspend, redo] { identical(@suspended, old @suspended) }

  // **Only finishing an instrument changes which jobs are remembered.**
  claim every method except [finish, withdraw] { identical(@history, old @history) }

pub Lab is Bytes { skip work_index }

pub fn Lab.new() -> Lab {
  claim result.standards.is_empty() and result.instruments.is_empty() and result.loans.is_empty()
  claim result.fit_through.is_empty() and result.suspended.is_empty()
  claim result.history.jobs.is_empty() and result.history.dropped_through.is_empty()

  Lab {}
}
