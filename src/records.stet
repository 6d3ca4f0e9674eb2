// Keeps the Lab across restarts. Every change is a command, which is on disk before it's answered.
import bytes { Bytes }
import error
import time
import server/state_machine
import ./lab { Instrument, Lab, Page }
import ./names { InstrumentName, StandardName }
import ./refusal { Refusal }

pub type Command =
  | add_standard(StandardName)
  | add_instrument(name: InstrumentName, standard: StandardName, deadline: time.Date)

pub Command is Bytes

pub type Query = | queue(skip: Size)
pub type Finding = | queue(Page<Instrument>)

pub shared port Records = state_machine.Machine<Lab, Command, Query, (), Refusal, Finding>

// Loads the lab from `folder`, and takes commands for as long as `serve` runs.
pub fn run(folder: Path, serve: concurrent fn() fails error.Error) {
  state_machine.run(Records, folder, Lab.new, execute: apply, look_up: find, serve: serve)
}

pub fn execute(command: Command) { state_machine.execute(Records, command) }

pub fn queue(skip: Size) -> Page<Instrument> {
  :queue(page) = state_machine.look_up(Records, :queue(skip))
  page
}

fn apply(edit state: Lab, command: Command) {
  match command {
    :add_standard(name) => state.add_standard(name)
    :add_instrument(name, standard, deadline) => state.add_instrument(name, standard, deadline)
  }
}

fn find(state: Lab, query: Query) -> Finding {
  match query {
    :queue(skip) => :queue(state.queue(skip))
  }
}
