// dispatcher --listen HOST:PORT [--data DIR]
//
// Hands a calibration lab's instruments to its bench technicians. README.md has the protocol.
import cli
import net
import system
import tasks
import zone
import server/listener
import server/state_machine
import ./floor { Floor }
import ./records { Records }
import ./requests
import ./talk

// The records and the line only change through the functions whose claims say how.
claim never uses records.execute except [requests.respond]
claim never uses state_machine.execute except [records.execute]
claim never uses state_machine.call_all except [records.execute, state_machine.look_up]
claim never uses Floor.join except [floor.wait_for_instrument]
claim never uses Floor.leave except [floor.wait_for_instrument]

// **A name is only signed out by dropping its Badge,** which only a connection does.
claim never uses Floor.sign_out except [floor.hand_in]
claim never uses floor.hand_in except [talk.handle_connection]

data Options is cli.Cli {
  listen: net.Address,  // where technicians and the front desk connect
  data: cli.File?,      // the folder that holds the lab's records (data by default)
}

pub fn main() {
  system.private_file_modes()  // so that this machine's other users can't read what it saves
  options = cli.read<Options>("dispatcher")
  folder: Path = options.data?.path() else "data"
  lab_zone = zone.local(system.time_zone())
  with Records = state_machine.new(), Floor = floor.State.new() {
    records.run(folder, () => serve(options.listen, lab_zone))
  }
}

fn serve(address: net.Address, lab_zone: zone.Zone) {
  has_listened = listener.serve(
    address.host,
    address.port,
    talk.options,
    port => Console.line("listening on {address.line_with_port(port)}"),
    connection => talk.handle_connection(edit connection, lab_zone),
    talk.send_goodbye,
    background: () => floor.watch_for_work(lab_zone),
  )
  if not has_listened { tasks.quit(1) }
}
