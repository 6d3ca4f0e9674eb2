// Scripted technicians who hang up, played against the real main on a simulated network.
import fake_net
import test_peers { Action, Client, Step }
import ./main
import ./testing/peers { dial, play }

with main

const end_ms = 60_000

fn say(after_ms: Int, lines: Str) -> Step { test_peers.send(after_ms, "{lines}\n") }

// Returns what each technician was told about their bench, as in "ann working meter".
fn transcript(clients: [Client]) -> List<Text> {
  var told = List<Text>()
  _ = play(end_ms, clients, (event, reply) => {
    if reply != "OK" and reply != "OK idle" {
      told.push("{event.peer} {reply.trim_prefix("OK ").words().list().first_items(2).join(" ")}")
    }

    []
  })

  told
}

fn desk_adds_meter(at_ms: Int) -> Client {
  Client {
    name: "desk",
    steps: [dial(at_ms), say(0, "STANDARD volt\nINSTRUMENT meter volt 2027-01-07")],
  }
}

// Begins waiting at `at_ms`, and then takes the steps in `later`.
fn waiter(name: Str, at_ms: Int, later: List<Step> = []) -> Client {
  Client { name, steps: [dial(at_ms), say(0, "HELLO {name}\nNEXT")] + later }
}

test "a technician who hangs up while waiting gets nothing, and goes to the back on returning" {
  hang_up = Step { after_ms: 200, action: each(Action.close, :reset, :shutdown) }
  told = transcript([
    waiter("ann", 100, [hang_up, dial(100), say(0, "HELLO ann\nNEXT")]),
    waiter("bob", 200),
    desk_adds_meter(1_000),
  ])
  expect told == ["bob working meter"]
}

test "a technician who hangs up while holding work keeps it, and is told so on returning" {
  hang_up = Step { after_ms: 200, action: each(Action.close, :reset, :shutdown) }
  told = transcript([
    desk_adds_meter(100),
    waiter("ann", 200, [
      hang_up,
      dial(30_000),
      say(0, "HELLO ann\nPUTBACK meter"),
      say(100, "RETURN volt"),
    ]),
    waiter("bob", 300),
  ])
  expect told == ["ann working meter", "ann working meter", "ann holding volt", "bob working meter"]
}

// Ann's last reply doesn't fit in the network's 64 KB, so it's still unsent when NEXT is read.
test "a technician who has stopped reading doesn't hold up the line" {
  requests = "HELLO ann\n{"STANDARDS\n".repeat(3_277)}NEXT"
  stops_reading = Step { action: :limit_reads(0, 1) }
  told = transcript([
    desk_adds_meter(100),
    Client { name: "ann", steps: [dial(200), stops_reading, say(0, requests)] },
    waiter("bob", 5_000),
    Client { name: "stop", steps: [Step { after_ms: 10_000, action: :kill }] },
  ])
  expect told == ["bob working meter"]
}

// ## A shift with generated habits, judged only by what the technicians see

type Delay = Int where 1 <= it <= 40
type Stage = waiting | working | holding | no_stage

// A technician hangs up once, `pause` ms after first reaching `hangs_up_when`, and then comes back.
data Habit { arrives: Delay, pause: Delay, hangs_up_when: Stage, resets: Bool }

// Who has an instrument or a standard, and when they let it go.
data Hold { technician: Text, until_ms: Int }

const away_ms = 100

data Shift {
  habits: Map<Text, Habit> = Map(),
  back_at_ms: Map<Text, Int> = Map(),
  holds: Map<Text, Hold> = Map(),
  finished: List<Text> = [],
}

fn Shift.pick_up(edit self, technician: Str, thing: Str, now: Int) {
  if @holds.get(thing) is some(hold) {
    expect hold.technician == technician or hold.until_ms <= now
  }

  @holds[thing] = Hold { technician, until_ms: end_ms }
}

// Returns the steps of hanging up and coming back.
fn Shift.hang_up(edit self, technician: Str, now: Int) -> List<Step> {
  edit habit = @habits[technician]
  habit.hangs_up_when = :no_stage
  @back_at_ms[technician] = now + habit.pause + away_ms
  leave = Step { after_ms: habit.pause, action: if habit.resets { :reset } else { :close } }
  [leave, dial(away_ms), say(0, "HELLO {technician}")]
}

fn Shift.react(edit self, technician: Str, now: Int, reply: Str) -> List<Step> {
  Habit { pause, hangs_up_when, .. } = @habits[technician]
  match reply.words().list() {
    ["OK", "idle"] => {
      var steps: List<Step> = [say(0, "NEXT")]
      if hangs_up_when is :waiting { steps.append(@hang_up(technician, now)) }
      steps
    }
    ["OK", "working", instrument, standard, _, _] => {
      @pick_up(technician, instrument, now)
      @pick_up(technician, standard, now)
      if now < (@back_at_ms.get(technician) else 0) { return [] }  // They're about to hang up.
      if hangs_up_when is :working { return @hang_up(technician, now) }
      @finished.push(instrument)
      [say(pause, "DONE {instrument}")]
    }
    ["OK", "holding", standard] => {
      if hangs_up_when is :holding { return @hang_up(technician, now) }
      @holds[standard].until_ms = now + pause
      [say(pause, "RETURN {standard}")]
    }
    else => panic("{technician} was told {reply}")
  }
}

// `to_ms` is when the technician was served or hung up.
data Wait { connection: Int, from_ms: Int, to_ms: Int = end_ms, was_served: Bool = false }

// Reads the waits off the wire. The network may send a line in parts, so a wait begins with the
// last part of its request, and ends when the server first tries to write.
fn waits_in(traffic: [fake_net.Traffic]) -> List<Wait> {
  var waits = List<Wait>(), requests = Map<Int, Text>()
  for event in traffic {
    if event.side is :client and event.kind is :sent(part) {
      edit sent = requests.get_or_insert(event.connection, "")
      sent.add(part.utf8_lossy())
      if sent.ends_with("NEXT\n") {
        waits.push(Wait { connection: event.connection, from_ms: event.at })
      }
    } else if event.kind is :sent(_) | :write_blocked(_) | :closed | :reset and event.at < end_ms {
      for edit wait in waits {
        if wait.connection != event.connection or wait.to_ms < end_ms { continue }
        wait.to_ms = event.at
        wait.was_served = event.side is :server
      }
    }
  }

  waits
}

// Bytes take up to this long to arrive, so requests that are this close may arrive in either order.
const transit_ms = fake_net.Faults {}.max_delay_ms

data Job { after_ms: Delay, standard: Int where 0 <= it <= 2, day: Int where 1 <= it <= 9 }

test "over a shift, nothing is on two benches, nobody is passed, and all the work is done once" (
  habits: [Habit; 4],
  jobs: [Job; 10],
) {
  var shift = Shift {}, clients = List<Client>()
  for i, habit in habits {
    shift.habits["t{i}"] = habit
    clients.push(Client { name: "t{i}", steps: [dial(100 + habit.arrives), say(0, "HELLO t{i}")] })
  }

  var desk: List<Step> = [dial(100), say(0, "STANDARD s0\nSTANDARD s1\nSTANDARD s2")]
  for i, job in jobs {
    desk.push(say(job.after_ms, "INSTRUMENT i{i} s{job.standard} 2027-01-0{job.day}"))
  }

  clients.push(Client { name: "desk", steps: desk })

  played = play(end_ms, clients, (event, reply) => {
    if event.peer == "desk" and reply == "OK" { return [] }
    shift.react(event.peer, event.at_ms, reply)
  })

  expect shift.finished.sorted() == List.filled_by(jobs.size, i => "i{i}")

  waits = waits_in(played.traffic)
  expect waits.any(wait => wait.was_served)
  for served in waits.filter(wait => wait.was_served) {
    for earlier in waits.filter(wait => wait.from_ms + transit_ms < served.from_ms) {
      expect earlier.to_ms <= served.to_ms
    }
  }
}
