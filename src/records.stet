// Keeps the Lab across restarts. Every change is a command, which is on disk before it's answered.
import bytes { Bytes }
import error
import tasks
import time
import server/state_machine
import ./history { Job }
import ./lab { Bench, Certificate, Instrument, Lab, Loan, Page, Today, Whereabouts }
import ./names { InstrumentName, StandardName, Technician }
import ./refusal { Refusal }

// What a technician can say about their bench.
pub type Report = finish(InstrumentName) | put_back(InstrumentName) | return_standard(StandardName)

pub type Command =
  | add_standard(StandardName)
  | add_instrument(name: InstrumentName, standard: StandardName, deadline: time.Date)
  | hand_out(Technician)
  | report(Technician, Report)
  | withdraw(InstrumentName)
  | certify(StandardName, last_day: time.Date)
  | suspend(StandardName)
  | redo(StandardName, since: time.Date, deadline: time.Date)
  | hand_out_more(Technician, StandardName, is_anyone_waiting: Bool)

pub Command is Bytes

// The log keeps the names that these cases were first saved under.
pub Report is Bytes { finish as "finished", return_standard as "returned" }

// These are logged with their date, so that a replay gives the same result. The rest need none.
spec fn Command.needs_date(self) -> Bool {
  self is :hand_out(_) | :hand_out_more(_, _, _) | :report(_, _) | :redo(_, _, _)
}

// What the log holds.
pub data Entry { command: Command, today: time.Date? }

pub Entry is Bytes {
  is_saved = true
  version = 2

  // Before standards had dates, the log held just the commands.
  fn upgrade(take old: Command) -> Entry { Entry { command: old, today: none } }
}

// The date for a command that needs one. `execute` always logs it, so only an old log can lack it.
fn today_of(logged: time.Date?) -> Today {
  claim (result is :old_log) == (logged is none)
  claim if result is :on(date) { logged == date }

  if logged is some(date) { :on(date) } else { :old_log }
}

// A technician's command is answered with their bench as it then is.
pub type Answer = ok | called_back(Size) | bench(Bench)

pub type Query =
  | list_queue(skip: Size)
  | list_standards(skip: Size)
  | list_certificates(skip: Size, today: time.Date)
  | trace(StandardName, skip: Size)
  | bench(Technician)
  | has_work(today: time.Date)

pub type Finding =
  | list_queue(Page<Instrument>)
  | list_standards(Page<Whereabouts>)
  | list_certificates(Page<Certificate>)
  | trace(Page<Job>?)
  | bench(Bench)
  | has_work(Bool)

pub shared port Records = state_machine.Machine<Lab, Entry, Query, Answer, Refusal, Finding>

// Loads the lab from `folder`, and takes commands for as long as `serve` runs.
pub fn run(folder: Path, serve: concurrent fn() fails error.Error) {
  config = state_machine.Config<Entry> { may_grow }
  state_machine.run(Records, folder, Lab.new, config, run_entry, find, serve)
}

// Even a command that's refused is followed by `has_work`, so the index has to be there first.
fn run_entry(edit state: Lab, entry: Entry) -> Answer {
  state.build_work_index()
  apply(edit state, entry.command, entry.today)
}

// When memory is short, only additions are refused, so that the queue can still be cleared.
fn may_grow(entry: Entry) -> Bool {
  entry.command is :add_standard(_) | :add_instrument(_, _, _) | :redo(_, _, _)
}

// Is woken after each command.
pub fn changes() -> tasks.Notify { state_machine.on_change() }

// ## Commands

// The desk's commands have no sender.
spec fn Command.sender(self) -> Technician? {
  match self {
    :add_standard(_)
      | :add_instrument(_, _, _)
      | :withdraw(_)
      | :certify(_, _)
      | :suspend(_)
      | :redo(_, _, _) => none
    :hand_out(technician) | :hand_out_more(technician, _, _) | :report(technician, _) => technician
  }
}

spec fn Command.is_allowed(self, state: Lab, today: Today) -> Bool {
  match self {
    :add_standard(name) => state.accepts_standard(name)
    :add_instrument(name, standard, _) => state.accepts_instrument(name, standard)
    :withdraw(name) => state.accepts_withdrawal(name)
    :certify(standard, _) | :suspend(standard) => state.standards.has(standard)
    :redo(standard, since, _) => state.accepts_redo(standard, since, today)
    :hand_out(technician) => state.is_idle(technician)
    :report(technician, :finish(name)) => state.accepts_done(technician, name, today)
    :report(technician, :put_back(name)) => state.has_on_bench(technician, name)
    :report(technician, :return_standard(standard))
      | :hand_out_more(technician, standard, _) => state.loans.get(standard)
        == Loan { technician, instrument: none }
  }
}

spec fn Command.was_carried_out(self, before: Lab, after: Lab, today: Today) -> Bool {
  match self {
    :add_standard(name) => after.standards.has(name)
    :add_instrument(name, standard, deadline) => after.instruments.get(name) is some(added)
      and added.standard == standard
      and added.deadline == deadline
      and every _, other in before.instruments {
        other.deadline != deadline or other.is_ahead_of(added)
      }
    :withdraw(name) => not after.instruments.has(name)
    :certify(standard, last_day) =>
      after.fit_through.get(standard) == last_day and not after.suspended.has(standard)
    :suspend(standard) => after.suspended.has(standard)
    :redo(standard, since, deadline) =>
      after.suspended.has(standard) and after.has_called_back(before, standard, since, deadline)
    :hand_out(technician) => match after.bench(technician) {
      :working(given) => before.is_next(given, today)
      :idle => not before.has_work(today)
      :holding(_) => false
    }
    :hand_out_more(technician, standard, is_anyone_waiting) => after.loans.get(standard)?.technician
        == technician
      and after.has_answered_more(before, standard, is_anyone_waiting, today)
    :report(technician, :finish(name)) =>
      not after.instruments.has(name) and after.bench(technician) is :holding(_)
    :report(technician, :put_back(name)) =>
      after.instruments.has(name) and after.bench(technician) is :holding(_)
    :report(technician, :return_standard(standard)) =>
      not after.loans.has(standard) and after.is_idle(technician)
  }
}

fn apply(edit state: Lab, command: Command, logged: time.Date?) -> Answer {
  spec today = today_of(logged)

  // **A command is carried out if it's allowed, and otherwise changes nothing.**
  claim succeeds == command.is_allowed(old state, today)
  claim if succeeds {
    command.was_carried_out(old state, state, today)
  } else {
    identical(state, old state)
  }

  // **A technician is answered with their own bench, and no other bench changes.**
  claim match command.sender() {
    some(sender) => state.keeps_other_benches(old state, sender)
      and (fails or result == :bench(state.bench(sender)))
    none => fails or result is not :bench(_)
  }

  // **The desk changes no bench, except that a REDO has the work on its standard start over.**
  claim if succeeds and command is :redo(standard, _, _) and today is not :old_log {
    state.has_marked_start_over(old state, standard)
  } else {
    command.sender() is not none or state.loans == old state.loans
  }

  // **That work never becomes a job, whatever follows.** It only leaves its bench by being put
  // back.
  claim every standard, loan in old state.loans {
    if loan.must_start_over and loan.instrument is some(name) {
      state.instruments.has(name)
        and not (succeeds and command is :report(_, :finish(done)) and done == name)
        and (state.loans.get(standard) == loan
          or command == :report(loan.technician, :put_back(name)))
    }
  }

  // **A standard stays with its technician unless they sent its return.**
  claim every standard, loan in old state.loans {
    state.loans.get(standard)?.technician == loan.technician
      or command == :report(loan.technician, :return_standard(standard))
  }

  // **Nothing is added to the records, changed or removed, except what the command names.**
  claim every standard: StandardName {
    state.standards.has(standard) == (old state).standards.has(standard)
      or command == :add_standard(standard)
  }

  claim every name: InstrumentName {
    state.instruments.get(name) == (old state).instruments.get(name)
      or (command is :add_instrument(named, _, _) | :report(_, :finish(named)) and named == name)
      or command == :withdraw(name)
      or (command is :redo(standard, since, _) and (old state).calls_back(name, standard, since))
  }

  // **An accepted DONE is remembered, and no other command changes which jobs are.**
  claim if succeeds and command is :report(technician, :finish(name)) and today is :on(date) {
    state.history.ends_with(name, (old state).instruments[name].standard, technician, date)
  } else {
    state.history.jobs == old state.history.jobs
  }

  claim if succeeds and command is :redo(standard, since, _) {
    result is :called_back(count) and count == (old state).count_called_back(standard, since)
  }

  // **What's withdrawn stays off the records until the desk adds it again,** whatever is redone.
  claim every name: InstrumentName {
    if (old state).is_gone(name) or (succeeds and command == :withdraw(name)) {
      state.is_gone(name) or (command is :add_instrument(named, _, _) and named == name)
    }
  }

  // **Only CERTIFY changes a standard's date, or ends its suspension.**
  claim every standard: StandardName {
    (command is :certify(named, _) and named == standard)
      or (state.fit_through.get(standard) == (old state).fit_through.get(standard)
        and (state.suspended.has(standard) == (old state).suspended.has(standard)
          or (command is :suspend(target) | :redo(target, _, _) and target == standard)))
  }

  // **Nothing gets onto a bench, or is accepted as done, while its standard is unfit.**
  claim every standard, loan in state.loans {
    loan.instrument is none
      or (old state).loans.get(standard)?.instrument == loan.instrument
      or (old state).is_fit(standard, today)
  }

  claim every name, instrument in old state.instruments {
    state.instruments.has(name)
      or command == :withdraw(name)
      or (old state).is_fit(instrument.standard, today)
  }

  match command {
    :add_standard(name) => {
      state.add_standard(name)
      :ok
    }
    :add_instrument(name, standard, deadline) => {
      state.add_instrument(name, standard, deadline)
      :ok
    }
    :withdraw(name) => {
      state.withdraw(name)
      :ok
    }
    :certify(standard, last_day) => {
      state.certify(standard, last_day)
      :ok
    }
    :suspend(standard) => {
      state.suspend(standard)
      :ok
    }
    :redo(standard, since, deadline) =>
      :called_back(state.redo(standard, since, deadline, today_of(logged)))
    :hand_out(technician) => {
      _ = state.hand_out(technician, today_of(logged))
      :bench(state.bench(technician))
    }
    :hand_out_more(technician, standard, is_anyone_waiting) => {
      state.hand_out_more(technician, standard, is_anyone_waiting, today_of(logged))
      :bench(state.bench(technician))
    }
    :report(technician, news) => {
      match news {
        :finish(instrument) => state.finish(technician, instrument, today_of(logged))
        :put_back(instrument) => state.put_back(technician, instrument)
        :return_standard(standard) => state.return_standard(technician, standard)
      }

      :bench(state.bench(technician))
    }
  }
}

// Returns once the command is on disk.
fn execute(command: Command, today: time.Date? = none) -> Answer {
  // **No new command can be taken for one from an old log.**
  proved require (today is not none) == command.needs_date()

  claim before state_machine.execute<Lab, Entry>(_, sent) { sent == Entry { command, today } }
  claim state_machine.execute.calls.size == 1
  claim if succeeds {
    state_machine.execute<Lab, Entry, Query, Answer> returned result
  }

  state_machine.execute(Records, Entry { command, today })
}

pub fn add_standard(name: StandardName) {
  claim before execute(command, _) { command == :add_standard(name) }
  claim if succeeds { execute returned _ }

  _ = execute(:add_standard(name))
}

pub fn add_instrument(name: InstrumentName, standard: StandardName, deadline: time.Date) {
  claim before execute(command, _) { command == :add_instrument(name, standard, deadline) }
  claim if succeeds { execute returned _ }

  _ = execute(:add_instrument(name, standard, deadline))
}

pub fn withdraw(name: InstrumentName) {
  claim before execute(command, _) { command == :withdraw(name) }
  claim if succeeds { execute returned _ }

  _ = execute(:withdraw(name))
}

pub fn certify(standard: StandardName, last_day: time.Date) {
  claim before execute(command, _) { command == :certify(standard, last_day) }
  claim if succeeds { execute returned _ }

  _ = execute(:certify(standard, last_day))
}

pub fn suspend(standard: StandardName) {
  claim before execute(command, _) { command == :suspend(standard) }
  claim if succeeds { execute returned _ }

  _ = execute(:suspend(standard))
}

// Returns how many instruments were called back.
pub fn redo(
  standard: StandardName,
  since: time.Date,
  deadline: time.Date,
  today: time.Date,
) -> Size {
  claim before execute(command, day) {
    command == :redo(standard, since, deadline) and day == today
  }

  claim execute.calls.size == 1
  claim if succeeds { execute returned :called_back(result) }

  answer = execute(:redo(standard, since, deadline), today)
  :called_back(count) = answer else panic("a REDO gets a count")
  count
}

pub fn hand_out(technician: Technician, today: time.Date) -> Instrument? {
  claim before execute(command, day) { command == :hand_out(technician) and day == today }
  claim if succeeds {
    last execute returned answer and match answer {
      :bench(:working(saved)) => result == saved
      else => result is none
    }
  }

  answer = execute(:hand_out(technician), today)
  if answer is :bench(:working(instrument)) { instrument } else { none }
}

pub fn hand_out_more(
  technician: Technician,
  standard: StandardName,
  is_anyone_waiting: Bool,
  today: time.Date,
) -> Bench {
  claim before execute(command, day) {
    command == :hand_out_more(technician, standard, is_anyone_waiting) and day == today
  }

  claim if succeeds { last execute returned answer and answer == :bench(result) }

  answer = execute(:hand_out_more(technician, standard, is_anyone_waiting), today)
  :bench(saved) = answer else panic("a MORE gets a bench")
  saved
}

pub fn report(technician: Technician, news: Report, today: time.Date) -> Bench {
  claim before execute(command, day) { command == :report(technician, news) and day == today }
  claim if succeeds { last execute returned answer and answer == :bench(result) }

  :bench(saved) = execute(:report(technician, news), today) else panic("a report gets a bench")
  saved
}

// ## Queries

fn find(state: Lab, query: Query) -> Finding {
  claim if query is :bench(technician) { result == :bench(state.bench(technician)) }
  claim if query is :has_work(today) { result == :has_work(state.has_work(:on(today))) }

  match query {
    :list_queue(skip) => :list_queue(state.list_queue(skip))
    :list_standards(skip) => :list_standards(state.list_standards(skip))
    :list_certificates(skip, today) => :list_certificates(state.list_certificates(skip, today))
    :trace(standard, skip) => :trace(state.trace(standard, skip))
    :bench(technician) => :bench(state.bench(technician))
    :has_work(today) => :has_work(state.has_work(:on(today)))
  }
}

// Returns once all that the query saw is on disk.
fn look_up(query: Query) -> Finding {
  claim before state_machine.look_up<Lab, Entry, Query>(_, sent) { sent == query }
  claim if succeeds {
    state_machine.look_up<Lab, Entry, Query, Answer, Refusal, Finding> returned result
  }

  state_machine.look_up(Records, query)
}

const wrong_finding = "a finding has the same case as its query"

pub fn list_queue(skip: Size) -> Page<Instrument> {
  :list_queue(page) = look_up(:list_queue(skip)) else panic(wrong_finding)
  page
}

pub fn list_standards(skip: Size) -> Page<Whereabouts> {
  :list_standards(page) = look_up(:list_standards(skip)) else panic(wrong_finding)
  page
}

pub fn list_certificates(skip: Size, today: time.Date) -> Page<Certificate> {
  :list_certificates(page) = look_up(:list_certificates(skip, today)) else panic(wrong_finding)
  page
}

pub fn trace(standard: StandardName, skip: Size) -> Page<Job> {
  :trace(page) = look_up(:trace(standard, skip)) else panic(wrong_finding)
  page else fail Refusal.no_standard
}

pub fn bench(technician: Technician) -> Bench {
  claim if succeeds { look_up(:bench(technician)) returned :bench(result) }

  :bench(found) = look_up(:bench(technician)) else panic(wrong_finding)
  found
}

pub fn has_work(today: time.Date) -> Bool {
  claim if succeeds { look_up(:has_work(today)) returned :has_work(result) }

  :has_work(found) = look_up(:has_work(today)) else panic(wrong_finding)
  found
}
