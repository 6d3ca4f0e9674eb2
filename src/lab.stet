// The lab's records, and the rules for changing them. Nothing here waits or reads the clock.
//
// The state machine doesn't roll a refused command back, so each method makes all of its checks
// before its first edit.
must only panic explicitly

import bytes { Bytes }
import time
import ./history { History, Job }
import ./names { InstrumentName, StandardName, Technician }
import ./refusal { Refusal }

const max_standards = 10_000
const max_instruments = 100_000
const page_size = 1_000

pub data Instrument {
  name: InstrumentName,
  standard: StandardName,
  deadline: time.Date,
  arrival: Int,  // How many instruments were added before this one.
}

// The lowest rank goes out first. It doesn't depend on today's date, since each day that passes
// brings every deadline nearer by the same amount.
fn Instrument.rank(self) -> (Int, Int) { (@deadline.day_number(), @arrival) }

// The order that SPEC.md and NOTES.md ask for, which `rank` is proved against.
pub spec fn Instrument.is_ahead_of(self, other: Instrument) -> Bool {
  @deadline < other.deadline or (@deadline == other.deadline and @arrival < other.arrival)
}

// A standard that's out on a bench. `instrument` is none once that has been finished or put back.
pub data Loan {
  technician: Technician,
  instrument: InstrumentName?,
  must_start_over: Bool = false,  // The instrument was already there at a REDO of the standard.
}

// What one technician has.
pub type Bench = idle | working(Instrument) | holding(StandardName)

// Work is only done on a standard that's fit.
pub type Fitness = fit | lapsed | suspended

// The date of a hand-out, a report or a REDO. It's none only in a log from before that command had
// one, which has to lead to what was confirmed then. So no standard with a date counts as fit, no
// job is remembered, and a REDO only suspends and calls back.
pub type Today = time.Date?

// An index that tells whether there's work, without a pass over the instruments.
data Backlog {
  // How many instruments on record need each standard.
  counts: Map<StandardName, Int> = Map(),
  // The date of each standard that's needed, and is neither out nor suspended.
  ready: Map<StandardName, time.Date?> = Map(),
}

// `instruments` has all that aren't finished or withdrawn, even those on a bench, so one that's put
// back keeps its place. A standard is free unless it's in `loans`.
pub type Lab {
  pub readonly standards: Set<StandardName> = Set(),
  pub readonly instruments: Map<InstrumentName, Instrument> = Map(),
  pub readonly loans: Map<StandardName, Loan> = Map(),
  pub readonly fit_through: Map<StandardName, time.Date> = Map(),
  pub readonly suspended: Set<StandardName> = Set(),
  pub readonly history: History = History.new(),
  arrivals: Int = 0,
  backlog: Backlog? = none,  // It isn't saved, so it's none until `build_backlog` is called.
}
  claim every name, instrument in @instruments { instrument.name == name }
  claim every _, instrument in @instruments { instrument.arrival < @arrivals }

  // **Every instrument's standard is on record,** and so is every standard that's out.
  claim every _, instrument in @instruments { @standards.has(instrument.standard) }
  claim every standard, _ in @loans { @standards.has(standard) }

  // **An instrument on a bench has its own standard there with it.**
  claim every standard, loan in @loans {
    if loan.instrument is some(name) { @instruments.get(name)?.standard == standard }
  }

  claim every _, loan in @loans { loan.instrument is not none or not loan.must_start_over }

  // **No instrument is on two benches,** and no technician has two standards.
  // allow(slow-guard): It's only tested at startup, and there's at most one loan for each standard.
  claim every standard, loan in @loans {
    every other_standard, other in @loans {
      standard == other_standard
        or (loan.technician != other.technician
          and (loan.instrument is none or loan.instrument != other.instrument))
    }
  }

  // **The backlog is never out of date.**
  claim if @backlog is some(backlog) {
    backlog.knows_only(@standards)
      and every standard in @standards { @is_tallied(backlog, standard) }
  }

  // **A standard, once added, stays on record.**
  claim every method {
    every standard in old @standards { @standards.has(standard) }
  }

  // **Only the desk's additions put anything on record.**
  claim every method except [add_standard] { identical(@standards, old @standards) }
  claim every method except [add_instrument, redo] {
    every name, _ in @instruments { (old @instruments).has(name) }
  }

  // **A standard stays with its technician until it's returned.**
  claim every method except [return_standard] {
    every standard, loan in old @loans { @loans.get(standard)?.technician == loan.technician }
  }

  // **An instrument stays on its bench until it's finished or put back.**
  claim every method except [finish, put_back] {
    every standard, loan in old @loans {
      loan.instrument is none or @loans.get(standard)?.instrument == loan.instrument
    }
  }

  // **Work that has to start over stays so, and on its bench, until it's put back.**
  claim every method except [put_back] {
    every standard, loan in old @loans { not loan.must_start_over or @loans.get(standard) == loan }
  }

  // **Only a REDO makes anyone start over.**
  claim every method except [redo] {
    every standard, loan in @loans {
      not loan.must_start_over or (old @loans).get(standard) == loan
    }
  }

  // **Nothing gets onto a bench unless it's handed out.**
  claim every method except [hand_out, hand_out_more] {
    every standard, loan in @loans {
      (old @loans).get(standard) is some(was)
        and (loan.instrument is none or was.instrument == loan.instrument)
    }
  }

  // **An instrument stays on record, unchanged, until it's finished or withdrawn,** except that
  // being called back can bring its deadline forward.
  claim every method except [finish, withdraw, redo] {
    every name, instrument in old @instruments { @instruments.get(name) == instrument }
  }

  // **Only the desk changes a standard's date, or begins or ends its suspension.**
  claim every method except [certify] { identical(@fit_through, old @fit_through) }
  claim every method except [certify, suspend, redo] { identical(@suspended, old @suspended) }

  // **Only finishing an instrument changes which jobs are remembered.**
  claim every method except [finish, withdraw] { identical(@history, old @history) }

pub Lab is Bytes { skip backlog }

pub fn Lab.new() -> Lab {
  claim result.standards.is_empty() and result.instruments.is_empty() and result.loans.is_empty()
  claim result.fit_through.is_empty() and result.suspended.is_empty()
  claim result.history.jobs.is_empty() and result.history.dropped_through.is_empty()

  Lab {}
}

// ## The front desk

// These repeat README.md's limits, so that a slip in a constant above can't change them too.
pub spec fn Lab.accepts_standard(self, name: StandardName) -> Bool {
  not @standards.has(name) and @standards.size < 10_000
}

pub spec fn Lab.accepts_instrument(self, name: InstrumentName, standard: StandardName) -> Bool {
  not @instruments.has(name) and @standards.has(standard) and @instruments.size < 100_000
}

pub spec fn Lab.accepts_withdrawal(self, name: InstrumentName) -> Bool {
  @instruments.has(name) and not @is_on_a_bench(name)
}

pub fn Lab.add_standard(edit self, name: StandardName) {
  claim succeeds == (old self).accepts_standard(name)
  claim if succeeds { @standards.has(name) } else { identical(self, old self) }
  claim every standard in @standards { standard == name or (old @standards).has(standard) }

  if @standards.has(name) { fail Refusal.exists }
  if @standards.size >= max_standards { fail Refusal.full }
  @standards.add(name)
}

pub fn Lab.add_instrument(
  edit self,
  name: InstrumentName,
  standard: StandardName,
  deadline: time.Date,
) {
  claim succeeds == (old self).accepts_instrument(name, standard)
  claim if fails { identical(self, old self) }
  claim if succeeds {
    @instruments.get(name) is some(added)
      and added.standard == standard
      and added.deadline == deadline
  }

  claim every other, _ in @instruments { other == name or (old @instruments).has(other) }

  // **It goes behind all that are already there with the same deadline.**
  claim if succeeds and @instruments.get(name) is some(added) {
    every _, other in old @instruments { other.deadline != deadline or other.is_ahead_of(added) }
  }

  if @instruments.has(name) { fail Refusal.exists }
  if not @standards.has(standard) { fail Refusal.no_standard }
  if @instruments.size >= max_instruments { fail Refusal.full }
  backlog = @backlog.take()
  @instruments[name] = Instrument { name, standard, deadline, arrival: @arrivals }
  @arrivals += 1
  @update_backlog(backlog, standard, added: 1)
}

// It isn't on record, and no REDO would bring it back.
pub spec fn Lab.is_gone(self, name: InstrumentName) -> Bool {
  not @instruments.has(name) and (not @history.jobs.has(name) or @history.withdrawn.has(name))
}

// Takes an instrument that isn't on a bench off the records, even if its standard is out.
pub fn Lab.withdraw(edit self, name: InstrumentName) {
  claim succeeds == (old self).accepts_withdrawal(name)
  claim if succeeds { not @instruments.has(name) } else { identical(self, old self) }
  claim every other: InstrumentName {
    other == name or @instruments.get(other) == (old @instruments).get(other)
  }

  // **Withdrawing never takes anything off a bench.**
  claim identical(@loans, old @loans)
  claim identical(@history.jobs, old @history.jobs)
  claim identical(@history.dropped_through, old @history.dropped_through)
  claim if succeeds { @is_gone(name) }
  claim every other: InstrumentName {
    other == name or @is_gone(other) == (old self).is_gone(other)
  }

  standard = @instruments.get(name)?.standard else fail Refusal.no_instrument
  if @loans.get(standard)?.instrument == name { fail Refusal.on_bench }
  backlog = @backlog.take()
  @instruments.swap_remove(name)
  @update_backlog(backlog, standard, added: -1)
  @history.note_withdrawal(name)
}

// ## Fit and unfit standards

// The rule as README.md gives it, which `fitness` is proved against.
pub spec fn Lab.is_fit(self, standard: StandardName, today: Today) -> Bool {
  not @suspended.has(standard) and match @fit_through.get(standard) {
    some(last_day) => today is some(day) and day <= last_day
    none => true
  }
}

fn Lab.fitness(self, standard: StandardName, today: Today) -> Fitness {
  claim (result is :fit) == @is_fit(standard, today)
  claim (result is :suspended) == @suspended.has(standard)

  if @suspended.has(standard) { return :suspended }
  if has_lapsed(@fit_through.get(standard), today) { :lapsed } else { :fit }
}

fn has_lapsed(fit_through: time.Date?, today: Today) -> Bool {
  last_day = fit_through else return false
  day = today else return true
  last_day < day
}

// Every other standard has the date and the suspension that it had `before`.
pub spec fn Lab.keeps_other_certificates(self, before: Lab, standard: StandardName) -> Bool {
  every other: StandardName {
    other == standard
      or (@fit_through.get(other) == before.fit_through.get(other)
        and @suspended.has(other) == before.suspended.has(other))
  }
}

// Makes a standard fit through `last_day`, which may be past, and ends any suspension.
pub fn Lab.certify(edit self, standard: StandardName, last_day: time.Date) {
  claim succeeds == (old @standards).has(standard)
  claim if fails { identical(self, old self) }
  claim if succeeds {
    @fit_through.get(standard) == last_day and not @suspended.has(standard)
  }

  claim @keeps_other_certificates(old self, standard)

  if not @standards.has(standard) { fail Refusal.no_standard }
  backlog = @backlog.take()
  @fit_through[standard] = last_day
  @suspended.swap_remove(standard)
  @update_backlog(backlog, standard)
}

// Takes a standard out of service until it's certified.
pub fn Lab.suspend(edit self, standard: StandardName) {
  claim succeeds == (old @standards).has(standard)
  claim if succeeds { @suspended.has(standard) } else { identical(self, old self) }
  claim @keeps_other_certificates(old self, standard)

  if not @standards.has(standard) { fail Refusal.no_standard }
  backlog = @backlog.take()
  @suspended.add(standard)
  @update_backlog(backlog, standard)
}

// ## The benches

pub spec fn Lab.is_idle(self, technician: Technician) -> Bool {
  every _, loan in @loans { loan.technician != technician }
}

pub spec fn Lab.has_on_bench(self, technician: Technician, name: InstrumentName) -> Bool {
  any _, loan in @loans { loan.technician == technician and loan.instrument == name }
}

spec fn Lab.is_on_a_bench(self, name: InstrumentName) -> Bool {
  any _, loan in @loans { loan.instrument == name }
}

// Everyone else has just what they had `before`.
pub spec fn Lab.keeps_other_benches(self, before: Lab, technician: Technician) -> Bool {
  (every standard, loan in before.loans {
    loan.technician == technician or @loans.get(standard) == loan
  })
    and every standard, loan in @loans {
      loan.technician == technician or before.loans.get(standard) == loan
    }
}

pub fn Lab.bench(self, technician: Technician) -> Bench {
  claim (result is :idle) == @is_idle(technician)
  claim if result is :working(instrument) {
    @has_on_bench(technician, instrument.name) and @instruments.get(instrument.name) == instrument
  }

  claim if result is :holding(standard) {
    @loans.get(standard) == Loan { technician, instrument: none }
  }

  for standard, loan in @loans {
    if loan.technician != technician { continue }
    name = loan.instrument else return :holding(standard)
    return :working(@instruments.get(name) else panic("an instrument on a bench is on record"))
  }

  :idle
}

// This also rules out an instrument that's on a bench, since its standard is there with it.
fn Lab.can_hand_out(self, instrument: Instrument, today: Today) -> Bool {
  not @loans.has(instrument.standard) and @fitness(instrument.standard, today) is :fit
}

spec fn Lab.is_free_and_fit(self, standard: StandardName, today: Today) -> Bool {
  not @loans.has(standard) and @is_fit(standard, today)
}

// It can be done, and nothing that's ahead of it can.
pub spec fn Lab.is_next(self, instrument: Instrument, today: Today) -> Bool {
  @instruments.get(instrument.name) == instrument
    and @is_free_and_fit(instrument.standard, today)
    and every _, other in @instruments {
      if other.is_ahead_of(instrument) { not @is_free_and_fit(other.standard, today) }
    }
}

fn Lab.most_urgent(self, today: Today) -> Instrument? {
  claim (result is none)
    == every _, instrument in @instruments { not @is_free_and_fit(instrument.standard, today) }
  claim if result is some(found) {
    @instruments.get(found.name) == found and @is_free_and_fit(found.standard, today)
  }

  claim if result is some(found) {
    every _, other in @instruments {
      not @is_free_and_fit(other.standard, today) or found.rank() <= other.rank()
    }
  }

  var best: Instrument? = none
  for _, instrument in @instruments {
    if best is some(rival) and rival.rank() <= instrument.rank() { continue }
    if @can_hand_out(instrument, today) { best = instrument }
  }

  best
}

// Gives a technician the most urgent instrument whose standard is free and fit, and reserves that
// standard. Returns none if there's no such instrument.
pub fn Lab.hand_out(edit self, technician: Technician, today: Today) -> Instrument? {
  claim succeeds == (old self).is_idle(technician)
  claim @keeps_other_benches(old self, technician)
  claim if fails { identical(self, old self) }

  // **An idle technician gets nothing only if every instrument's standard is out or unfit.**
  claim if succeeds and result is none {
    identical(self, old self)
      and every _, instrument in @instruments { not @is_free_and_fit(instrument.standard, today) }
  }

  // **What's handed out had a free standard, which is now reserved, and was on nobody's bench.**
  claim if succeeds and result is some(given) {
    (old @instruments).get(given.name) == given
      and not (old @loans).has(given.standard)
      and @loans.get(given.standard) == Loan { technician, instrument: given.name }
      and every _, loan in old @loans { loan.instrument != given.name }
  }

  // **Anything with an earlier deadline, or with the same one and added earlier, was passed over
  // only because its standard was out or unfit.**
  claim if succeeds and result is some(given) { (old self).is_next(given, today) }

  if @bench(technician) is not :idle { fail Refusal.busy }
  instrument = try @most_urgent(today)
  backlog = @backlog.take()
  @loans[instrument.standard] = Loan { technician, instrument: instrument.name }
  @update_backlog(backlog, instrument.standard)
  instrument
}

// The standard of an instrument that's on this technician's bench.
fn Lab.standard_in_use(self, technician: Technician, name: InstrumentName) -> StandardName {
  instrument = @instruments.get(name) else fail Refusal.not_yours
  loan = @loans.get(instrument.standard) else fail Refusal.not_yours
  if loan.technician != technician or loan.instrument != name { fail Refusal.not_yours }
  instrument.standard
}

// Takes an unfinished instrument off its bench, and back into the queue. The standard stays out.
pub fn Lab.put_back(edit self, technician: Technician, name: InstrumentName) {
  claim succeeds == (old self).has_on_bench(technician, name)
  claim if succeeds { not @has_on_bench(technician, name) } else { identical(self, old self) }
  claim @keeps_other_benches(old self, technician)

  standard = @standard_in_use(technician, name)
  @loans[standard] = Loan { technician, instrument: none }
}

pub spec fn Lab.accepts_done(
  self,
  technician: Technician,
  name: InstrumentName,
  today: Today,
) -> Bool {
  @has_on_bench(technician, name)
    and @instruments.get(name) is some(instrument)
    and @loans.get(instrument.standard)?.must_start_over == false
    and @is_fit(instrument.standard, today)
}

// Takes a finished instrument off its bench, and off the records, and remembers the job. The
// standard stays out.
pub fn Lab.finish(edit self, technician: Technician, name: InstrumentName, today: Today) {
  claim succeeds == (old self).accepts_done(technician, name, today)
  claim if succeeds { not @instruments.has(name) } else { identical(self, old self) }
  claim @keeps_other_benches(old self, technician)
  claim every other: InstrumentName {
    other == name or @instruments.get(other) == (old @instruments).get(other)
  }

  // **The job is remembered, and no other is forgotten unless it's the oldest of 200,000.**
  claim if succeeds and today is some(date) {
    @history.ends_with(name, (old @instruments)[name].standard, technician, date)
      and @history.keeps_other_jobs(old @history, name, 200_000)
      and @history.tracks_drops(old @history)
  } else {
    identical(@history, old @history)
  }

  standard = @standard_in_use(technician, name)
  if @loans.get(standard)?.must_start_over == true { fail Refusal.start_over }
  if @fitness(standard, today) is not :fit { fail Refusal.unfit }
  @put_back(technician, name)
  backlog = @backlog.take()
  @instruments.swap_remove(name)
  @update_backlog(backlog, standard, added: -1)
  if today is some(date) { @history.remember(name, standard, technician, date) }
}

pub fn Lab.return_standard(edit self, technician: Technician, standard: StandardName) {
  // **Only its holder can return a standard,** and that frees no other.
  claim succeeds == ((old @loans).get(standard) == Loan { technician, instrument: none })
  claim if succeeds { not @loans.has(standard) } else { identical(self, old self) }
  claim every other: StandardName {
    other == standard or @loans.get(other) == (old @loans).get(other)
  }

  @check_holding(technician, standard)
  backlog = @backlog.take()
  @loans.swap_remove(standard)
  @update_backlog(backlog, standard)
}

// Refuses unless the technician has that standard, and no instrument.
fn Lab.check_holding(self, technician: Technician, standard: StandardName) {
  loan = @loans.get(standard) else fail Refusal.not_yours
  if loan.technician != technician { fail Refusal.not_yours }
  if loan.instrument is not none { fail Refusal.unfinished }
}

// ## Whether there's work

spec fn count_needing(instruments: Map<InstrumentName, Instrument>, standard: StandardName) -> Int {
  instruments.values().count(instrument => instrument.standard == standard)
}

fn Backlog.count(self, standard: StandardName) -> Int { @counts.get(standard) else 0 }

spec fn Backlog.knows_only(self, standards: Set<StandardName>) -> Bool {
  (every standard, _ in @counts { standards.has(standard) })
    and every standard, _ in @ready { standards.has(standard) }
}

spec fn Lab.is_tallied(self, backlog: Backlog, standard: StandardName) -> Bool {
  count = backlog.count(standard)
  count == count_needing(@instruments, standard)
    and backlog.ready.has(standard)
      == (count > 0 and not @loans.has(standard) and not @suspended.has(standard))
    and if backlog.ready.get(standard) is some(last_day) { last_day == @fit_through.get(standard) }
}

// This is asked after every command, so it only goes through the instruments if there's no backlog.
pub fn Lab.has_work(self, today: Today) -> Bool {
  claim result == any _, instrument in @instruments { @is_free_and_fit(instrument.standard, today) }

  match @backlog {
    some(backlog) => backlog.ready.any((_, last_day) => not has_lapsed(last_day, today))
    none => @instruments.any((_, instrument) => @can_hand_out(instrument, today))
  }
}

// Does nothing if the lab already has a backlog.
pub fn Lab.build_backlog(edit self) {
  claim identical(self, Lab { ..old self, backlog: @backlog }) and @backlog is not none

  if @backlog is not none { return }
  var backlog = Backlog {}
  for _, instrument in @instruments {
    invariant every standard: StandardName {
      backlog.count(standard) + _rest.entry_list().count(left => left.value.standard == standard)
        == count_needing(@instruments, standard)
    }

    backlog.counts.increment(instrument.standard)
  }

  for standard in @standards {
    invariant every done in @standards { _rest.has(done) or @is_tallied(backlog, done) }

    @update_ready(edit backlog, standard)
  }

  @backlog = backlog
}

// A change to one standard, or to how many instruments need it, takes the backlog out of the lab
// first, and then passes it here to be put back.
fn Lab.update_backlog(edit self, take backlog: Backlog?, standard: StandardName, added: Int = 0) {
  proved require if backlog is some(stale) {
    @standards.has(standard)
      and stale.knows_only(@standards)
      and stale.count(standard) + added == count_needing(@instruments, standard)
      and every other in @standards { other == standard or @is_tallied(stale, other) }
  }

  var updated = backlog else return
  updated.counts[standard] = updated.count(standard) + added
  @update_ready(edit updated, standard)
  @backlog = updated
}

fn Lab.update_ready(self, edit backlog: Backlog, standard: StandardName) {
  if backlog.count(standard) > 0 and not @loans.has(standard) and not @suspended.has(standard) {
    backlog.ready[standard] = @fit_through.get(standard)
  } else {
    backlog.ready.swap_remove(standard)
  }
}

// ## Keeping a standard for the next instrument

// Its standard is fit, and nothing with an earlier deadline has a standard that's free and fit.
spec fn Lab.may_follow_on(self, instrument: Instrument, today: Today) -> Bool {
  @is_fit(instrument.standard, today) and every _, other in @instruments {
    if other.deadline < instrument.deadline { not @is_free_and_fit(other.standard, today) }
  }
}

// **MORE gives the first instrument that needs the standard, exactly when nobody is waiting and
// that instrument may follow on.**
pub spec fn Lab.has_answered_more(
  self,
  before: Lab,
  standard: StandardName,
  is_anyone_waiting: Bool,
  today: Today,
) -> Bool {
  match @loans.get(standard)?.instrument {
    some(name) => not is_anyone_waiting
      and before.instruments.get(name) is some(given)
      and given.standard == standard
      and before.may_follow_on(given, today)
      and every _, other in before.instruments {
        other.standard != standard or not other.is_ahead_of(given)
      }
    none => identical(self, before) and every _, other in before.instruments {
      is_anyone_waiting or other.standard != standard or not before.may_follow_on(other, today)
    }
  }
}

fn Lab.first_needing(self, standard: StandardName) -> Instrument? {
  claim (result is none) == every _, instrument in @instruments { instrument.standard != standard }
  claim if result is some(found) {
    @instruments.get(found.name) == found
      and found.standard == standard
      and every _, other in @instruments {
        other.standard != standard or found.rank() <= other.rank()
      }
  }

  var best: Instrument? = none
  for _, instrument in @instruments {
    if instrument.standard != standard { continue }
    if best is some(rival) and rival.rank() <= instrument.rank() { continue }
    best = instrument
  }

  best
}

// Gives a technician the first instrument that needs the standard they hold. It gives nothing if
// the standard is unfit, or if that would pass a waiting technician or an earlier deadline.
pub fn Lab.hand_out_more(
  edit self,
  technician: Technician,
  standard: StandardName,
  is_anyone_waiting: Bool,
  today: Today,
) {
  claim succeeds == ((old @loans).get(standard) == Loan { technician, instrument: none })
  claim if succeeds {
    @has_answered_more(old self, standard, is_anyone_waiting, today)
  } else {
    identical(self, old self)
  }

  claim @keeps_other_benches(old self, technician)

  // **Whatever the answer, nobody gains or loses a standard.**
  claim every other: StandardName {
    @loans.get(other)?.technician == (old @loans).get(other)?.technician
  }

  // **The technician never gets an instrument that needs a different standard.**
  claim if succeeds and @bench(technician) is :working(given) { given.standard == standard }

  @check_holding(technician, standard)
  if is_anyone_waiting or @fitness(standard, today) is not :fit { return }
  instrument = @first_needing(standard) else return
  if @most_urgent(today) is some(rival) and rival.deadline < instrument.deadline { return }
  @loans[standard] = Loan { technician, instrument: instrument.name }
}

// ## Redoing work

// Its remembered job used the standard on or after `since`, and it doesn't stand withdrawn.
pub spec fn Lab.calls_back(
  self,
  name: InstrumentName,
  standard: StandardName,
  since: time.Date,
) -> Bool {
  @history.jobs.get(name) is some(job)
    and job.standard == standard
    and job.date >= since
    and (@instruments.has(name) or not @history.withdrawn.has(name))
}

pub spec fn Lab.count_called_back(self, standard: StandardName, since: time.Date) -> Int {
  @history.jobs.values().count(job => @calls_back(job.instrument, standard, since))
}

pub spec fn Lab.accepts_redo(self, standard: StandardName, since: time.Date, today: Today) -> Bool {
  additions = @history.jobs.values().count(
    job => @calls_back(job.instrument, standard, since) and not @instruments.has(job.instrument)
  )
  (if today is some(day) { since <= day })
    and @standards.has(standard)
    and not @history.has_dropped(standard, since)
    and @instruments.size + additions <= 100_000
}

// **Every instrument that should be called back is on record and due by the deadline, and no other
// has changed.**
pub spec fn Lab.has_called_back(
  self,
  before: Lab,
  standard: StandardName,
  since: time.Date,
  deadline: time.Date,
) -> Bool {
  every name: InstrumentName {
    if before.calls_back(name, standard, since) {
      @instruments.get(name) is some(instrument) and instrument.deadline <= deadline
    } else {
      @instruments.get(name) == before.instruments.get(name)
    }
  }
}

// Of two instruments that have arrived since `before`, the one with the older job arrived first.
spec fn Lab.has_added_oldest_first(self, before: Lab) -> Bool {
  every name, added in @instruments {
    every other_name, other in @instruments {
      if added.arrival >= before.arrivals
          and other.arrival >= before.arrivals
          and before.history.jobs.get(name) is some(job)
          and before.history.jobs.get(other_name) is some(other_job)
          and job.number < other_job.number {
        added.arrival < other.arrival
      }
    }
  }
}

// **Any work on that standard has to start over, and every bench is otherwise as it was `before`.**
pub spec fn Lab.has_stopped_work(self, before: Lab, standard: StandardName) -> Bool {
  every other: StandardName {
    if other == standard and before.loans.get(other) is some(was) and was.instrument is not none {
      @loans.get(other) == Loan { ..was, must_start_over: true }
    } else {
      @loans.get(other) == before.loans.get(other)
    }
  }
}

// Suspends a standard, has any work that's under way on it start over, and calls back what it was
// used on from `since`. Returns how many it called back.
pub fn Lab.redo(
  edit self,
  standard: StandardName,
  since: time.Date,
  deadline: time.Date,
  today: Today,
) -> Size {
  claim succeeds == (old self).accepts_redo(standard, since, today)
  claim if fails { identical(self, old self) }
  claim if succeeds {
    @suspended.has(standard) and @has_called_back(old self, standard, since, deadline)
  }

  claim if succeeds and today is not none {
    @has_stopped_work(old self, standard)
  } else {
    identical(@loans, old @loans)
  }

  claim @keeps_other_certificates(old self, standard)
  claim if succeeds { result == (old self).count_called_back(standard, since) }

  // **One that was on record stays as it was, but for a deadline that's brought forward.**
  claim every name, was in old @instruments {
    @instruments.get(name) == was
      or (deadline < was.deadline and @instruments.get(name) == Instrument { ..was, deadline })
  }

  // **The others get that standard and deadline, and rank as newly added, oldest job first.**
  claim every name, added in @instruments {
    (old @instruments).has(name)
      or (added.standard == standard
        and added.deadline == deadline
        and added.arrival >= old @arrivals)
  }

  claim @has_added_oldest_first(old self)

  if today is some(day) and day < since { fail Refusal.in_future }
  if not @standards.has(standard) { fail Refusal.no_standard }
  if @history.has_dropped(standard, since) { fail Refusal.too_old }

  additions = @history.jobs.count(
    (name, job) => @needs_redoing(job, standard, since) and not @instruments.has(name)
  )
  if additions > max_instruments - @instruments.size { fail Refusal.full }

  jobs = @history.jobs_where(job => @needs_redoing(job, standard, since))
  backlog = @backlog.take()
  size_before = @instruments.size
  @suspended.add(standard)
  for at, job in jobs {
    invariant every done in jobs[..at] {
      @instruments.get(done.instrument) is some(due) and due.deadline <= deadline
    }

    invariant every other: InstrumentName {
      (old self).calls_back(other, standard, since)
        or @instruments.get(other) == (old @instruments).get(other)
    }

    invariant every other, added in @instruments {
      added.arrival < old @arrivals or any done in jobs[..at] { done.instrument == other }
    }

    invariant @has_added_oldest_first(old self)
    invariant every other: StandardName {
      count_needing(@instruments, other) - count_needing(old @instruments, other)
        == if other == standard { @instruments.size - size_before } else { 0 }
    }

    name = job.instrument
    if edit @instruments.get(name) is some(instrument) {
      if deadline < instrument.deadline { instrument.deadline = deadline }
    } else {
      @instruments[name] = Instrument { name, standard, deadline, arrival: @arrivals }
      @arrivals += 1
    }
  }

  if today is not none and edit @loans.get(standard) is some(loan) {
    loan.must_start_over = loan.instrument is not none
  }

  @update_backlog(backlog, standard, added: @instruments.size - size_before)
  jobs.size
}

fn Lab.needs_redoing(self, job: Job, standard: StandardName, since: time.Date) -> Bool {
  if job.standard != standard or job.date < since { return false }
  is_withdrawn = @history.withdrawn.has(job.instrument) and not @instruments.has(job.instrument)
  not is_withdrawn
}

// ## Listings

// Some of a listing's rows, and how many it has in all.
pub data Page<Row> { rows: List<Row>, total: Size }

fn page_of<Row: Copy + Owned>(rows: [Row], skip: Size) -> Page<Row> {
  Page { rows: copy rows[min(skip, rows.size)..].first_items(page_size), total: rows.size }
}

// The instruments that are waiting for a technician, most urgent first.
pub fn Lab.queue(self, skip: Size) -> Page<Instrument> {
  claim every i in 1..result.rows.size { not result.rows[i].is_ahead_of(result.rows[i - 1]) }
  claim every row in result.rows {
    @instruments.get(row.name) == row and not @is_on_a_bench(row.name)
  }

  claim result.rows.size == (result.total - skip).clamp(0, 1_000)

  // **If the queue fits on a page, nothing is missing from it.**
  claim if skip == 0 and result.total <= 1_000 {
    every name, instrument in @instruments { @is_on_a_bench(name) or result.rows.has(instrument) }
  }

  var waiting = @instruments.filter_map(
    (name, instrument) => if @loans.get(instrument.standard)?.instrument == name {
      none
    } else {
      instrument
    }
  )
  waiting.sort_by(instrument => instrument.rank())
  page_of(waiting, skip)
}

// A standard is free if it has no loan.
pub data Whereabouts { standard: StandardName, loan: Loan? }

// Where each standard is, in the order that they were added.
pub fn Lab.whereabouts(self, skip: Size) -> Page<Whereabouts> {
  page_of(@standards.map(standard => Whereabouts { standard, loan: @loans.get(standard) }), skip)
}

pub data Certificate { standard: StandardName, fitness: Fitness, last_day: time.Date? }

// The earliest date comes first, and those with none come last. The sort is stable, so ties stay in
// the order that they were added.
pub fn Lab.certificates(self, skip: Size, today: time.Date) -> Page<Certificate> {
  var rows = @standards.map(standard => Certificate {
    standard,
    fitness: @fitness(standard, today),
    last_day: @fit_through.get(standard),
  })

  rows.sort_by(row => (row.last_day is none, row.last_day?.day_number() else 0))
  page_of(rows, skip)
}

// The remembered jobs on a standard, newest first, or none if there's no such standard.
pub fn Lab.trace(self, standard: StandardName, skip: Size) -> Page<Job>? {
  if not @standards.has(standard) { return none }
  var jobs = @history.jobs_where(job => job.standard == standard)
  jobs.reverse()
  page_of(jobs, skip)
}
