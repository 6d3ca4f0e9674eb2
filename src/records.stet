// Keeps the Lab across restarts. Every change is a command, which is on disk before it's answered.
import bytes { Bytes }
import error
import server/state_machine
import ./lab { Lab }
import ./names { StandardName }
import ./refusal { Refusal }

pub type Command = | add_standard(StandardName)

pub Command is Bytes

pub shared port Records = state_machine.Machine<Lab, Command, (), (), Refusal, ()>

// Loads the lab from `folder`, and takes commands for as long as `serve` runs.
pub fn run(folder: Path, serve: concurrent fn() fails error.Error) {
  state_machine.run(Records, folder, Lab.new, execute: apply, look_up: (_, _) => (), serve: serve)
}

pub fn execute(command: Command) { state_machine.execute(Records, command) }

fn apply(edit state: Lab, command: Command) {
  match command {
    :add_standard(name) => state.add_standard(name)
  }
}
