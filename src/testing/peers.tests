// Plays scripted clients against the real main, on a fake network and disk. Unlike a scene's
// connections, they can reset, close one side or stop reading. A test that plays them needs
// `with main`.
import fake_net
import test_peers { Client, PeerEvent, Step, with_peers }
import /src/main

pub fn dial(after_ms: Int) -> Step { Step { after_ms, action: :dial(main.test_port) } }

// `closed` names the client of each connection that ended before the time was up.
pub data Played { traffic: List<fake_net.Traffic>, closed: List<Text> }

// Runs the server beside `clients` until `end_ms`, and passes each line that one receives to
// `react`, which returns that client's next steps.
pub fn play(end_ms: Int, clients: [Client], react: fn(PeerEvent, Str) -> List<Step>) -> Played {
  var closed = List<Text>()
  outcome = with_peers(
    Duration.from_ms(end_ms),
    [],
    clients,
    (event, received) => {
      var steps = List<Step>()
      while test_peers.read_line(edit received) is some(reply) {
        steps.append(react(event, reply.utf8_lossy()))
      }

      if event.kind is :ended and event.at_ms < end_ms { closed.push(event.peer) }
      steps
    },
    () => main.main(),
  )

  // Every step has to be taken, except that a client's own reset can cut off a slowly sent NEXT.
  for step in outcome.unfinished_steps {
    expect step.action is :send(rest) and "NEXT\n".bytes.ends_with(rest)
  }

  Played { traffic: outcome.traffic, closed }
}
