// Keeps the Lab across restarts. Every change is a command, which is on disk before it's answered.
import bytes { Bytes }
import error
import tasks
import time
import server/state_machine
import ./lab { Bench, Instrument, Lab, Page, Whereabouts }
import ./names { InstrumentName, StandardName, Technician }
import ./refusal { Refusal }

// What a technician can say about their bench.
pub type Report = finished(InstrumentName) | put_back(InstrumentName) | returned(StandardName)

pub type Command =
  | add_standard(StandardName)
  | add_instrument(name: InstrumentName, standard: StandardName, deadline: time.Date)
  | hand_out(Technician)
  | report(Technician, Report)

pub Command is Bytes

pub type Query = queue(skip: Size) | standards(skip: Size) | bench(Technician) | has_work

pub type Finding =
  | queue(Page<Instrument>)
  | standards(Page<Whereabouts>)
  | bench(Bench)
  | has_work(Bool)

// A technician's command is answered with their bench as it then is, and the desk's with none.
pub shared port Records = state_machine.Machine<Lab, Command, Query, Bench?, Refusal, Finding>

// Loads the lab from `folder`, and takes commands for as long as `serve` runs.
pub fn run(folder: Path, serve: concurrent fn() fails error.Error) {
  config = state_machine.Config<Command> { may_grow }
  state_machine.run(Records, folder, Lab.new, config, apply, find, serve)
}

// When memory is short, only the desk is refused, so that technicians can still clear the queue.
fn may_grow(command: Command) -> Bool { command is :add_standard(_) | :add_instrument(_, _, _) }

// Is woken after each command.
pub fn changes() -> tasks.Notify { state_machine.on_change() }

// ## Commands

fn apply(edit state: Lab, command: Command) -> Bench? {
  match command {
    :add_standard(name) => {
      state.add_standard(name)
      none
    }
    :add_instrument(name, standard, deadline) => {
      state.add_instrument(name, standard, deadline)
      none
    }
    :hand_out(technician) => {
      _ = state.hand_out(technician)
      state.bench(technician)
    }
    :report(technician, news) => {
      match news {
        :finished(instrument) => state.finish(technician, instrument)
        :put_back(instrument) => state.put_back(technician, instrument)
        :returned(standard) => state.return_standard(technician, standard)
      }

      state.bench(technician)
    }
  }
}

pub fn add_standard(name: StandardName) { _ = state_machine.execute(Records, :add_standard(name)) }

pub fn add_instrument(name: InstrumentName, standard: StandardName, deadline: time.Date) {
  _ = state_machine.execute(Records, :add_instrument(name, standard, deadline))
}

pub fn hand_out(technician: Technician) -> Instrument? {
  answer = state_machine.execute(Records, :hand_out(technician))
  if answer is some(:working(instrument)) { instrument } else { none }
}

pub fn report(technician: Technician, news: Report) -> Bench {
  state_machine.execute(Records, :report(technician, news)) else panic("a report has an answer")
}

// ## Queries

fn find(state: Lab, query: Query) -> Finding {
  match query {
    :queue(skip) => :queue(state.queue(skip))
    :standards(skip) => :standards(state.whereabouts(skip))
    :bench(technician) => :bench(state.bench(technician))
    :has_work => :has_work(state.has_work())
  }
}

const wrong_finding = "a finding has the same case as its query"

pub fn queue(skip: Size) -> Page<Instrument> {
  :queue(page) = state_machine.look_up(Records, :queue(skip)) else panic(wrong_finding)
  page
}

pub fn standards(skip: Size) -> Page<Whereabouts> {
  :standards(page) = state_machine.look_up(Records, :standards(skip)) else panic(wrong_finding)
  page
}

pub fn bench(technician: Technician) -> Bench {
  :bench(found) = state_machine.look_up(Records, :bench(technician)) else panic(wrong_finding)
  found
}

pub fn has_work() -> Bool {
  :has_work(found) = state_machine.look_up(Records, :has_work) else panic(wrong_finding)
  found
}
