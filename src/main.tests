// Plays generated shifts against the real main, and compares every reply with the model's. It
// covers the joins between the proved parts: parsing, the state machine, waking the line, and
// restarts.
import random
import server/scenarios { close, kill, power_loss, send_sigterm, start, write_bytes }
import ./testing/dates { day }
import ./testing/model { Entry, Item, Model, Offset, Person, Reference, Step }
import ./testing/scene { set_clock, with_server }

with scenarios

// `line` has those who are waiting, longest first.
data Shift { lab: Model = Model {}, line: List<Person> = [] }

fn exchange(connection: Str, sent: Str) -> Text {
  write_bytes(connection, sent, 200ms).bytes().utf8_lossy().trim_end()
}

fn Shift.describe(self, entry: Entry) -> Text {
  "{entry.item.name} {entry.needs.name} {day(entry.deadline)} {entry.deadline - @lab.today}"
}

fn Shift.bench(self, person: Person) -> Text {
  if @lab.entries.first_where(entry => entry.holder == person) is some(entry) {
    return "OK working {@describe(entry)}"
  }

  loan = @lab.out.first_where(pair => pair.1 == person) else return "OK idle"
  "OK holding {loan.0.name}"
}

// Returns who sends a step, which is none for the desk, and its line.
fn request_for(step: Step) -> (Person?, Text) {
  match step {
    :add_standard(reference) => (none, "STANDARD {reference.name}")
    :add_instrument(item, needs, deadline) =>
      (none, "INSTRUMENT {item.name} {needs.name} {day(deadline)}")
    :withdraw(item) => (none, "WITHDRAW {item.name}")
    :certify(reference, last_day) => (none, "CERTIFY {reference.name} {day(last_day)}")
    :suspend(reference) => (none, "SUSPEND {reference.name}")
    :redo(reference, since, deadline) =>
      (none, "REDO {reference.name} {day(since)} {day(deadline)}")
    :hand_out(person) => (person, "NEXT")
    :hand_out_more(person, reference) => (person, "MORE {reference.name}")
    :finish(person, item) => (person, "DONE {item.name}")
    :put_back(person, item) => (person, "PUTBACK {item.name}")
    :return_standard(person, reference) => (person, "RETURN {reference.name}")
  }
}

// Returns the reply that's due at once.
fn Shift.run(edit self, step: Step, sender: Person?) -> Text {
  if step is :hand_out(person) and @bench(person) == "OK idle" {
    @line.push(person)
    return ""
  }

  @lab.is_anyone_waiting = not @line.is_empty()
  @lab.run(step) catch reason { return "ERR {reason.name}" }
  if step is :redo(reference, since, _) { return "OK {@lab.to_call_back(reference, since).size}" }
  if sender is some(person) { @bench(person) } else { "OK" }
}

// Adds the replies that are due to those who are waiting.
fn Shift.serve_line(edit self, edit due: Map<Text, Text>) {
  while @line.first() is some(first) and @lab.next() is not none {
    @lab.run(:hand_out(first))
    due[first.name] = @bench(first)
    @line.remove(0)
  }
}

fn Shift.change_date(edit self, today: Offset) {
  @lab.today = today
  var due = Map<Text, Text>()
  @serve_line(edit due)
  set_clock("{day(today)}T12:00:00Z")
  scenarios.wait(1s)
  for person in Person.all {
    expect exchange(person.name, "") == (due.get(person.name) else "")
  }
}

fn Shift.play(edit self, step: Step) {
  (sender, request) = request_for(step)
  if sender is some(person) and @line.has(person) { return }  // They're waiting for a reply.

  asker: Text = sender?.name else "desk"
  var due = Map.of_pairs([(asker, @run(step, sender))])
  @serve_line(edit due)
  expect exchange(asker, "{request}\n") == due[asker]
  for person in Person.all.filter(person => person != sender) {
    expect exchange(person.name, "") == (due.get(person.name) else "")
  }
}

fn Shift.sign_in(self, person: Person) {
  expect exchange(person.name, "HELLO {person.name}\n") == @bench(person)
}

fn Shift.reconnect(edit self, person: Person) {
  close(person.name)
  @line.retain(other => other != person)
  scenarios.wait(100ms)
  @sign_in(person)
}

fn Shift.certificates(self) -> List<Text> {
  var rows = List<Text>()
  for offset in -2..=2 {
    for held in @lab.certificates.filter(held => held.last_day == offset) {
      rows.push("{held.reference.name} {@lab.state(held)} {day(offset)} {offset - @lab.today}")
    }
  }

  undated = @lab.certificates.filter(held => held.last_day is none)
  rows + undated.map(held => "{held.reference.name} {@lab.state(held)} - -")
}

fn check_listing(request: Str, rows: List<Text>) {
  expect exchange("desk", "{request}\n").lines().map(row => Text(row))
    == ["OK {rows.size} of {rows.size}"] + rows
}

fn Shift.check_listings(self) {
  check_listing("QUEUE", @lab.queue().map(entry => @describe(entry)))
  check_listing("CERTIFICATES", @certificates())
  jobs = @lab.trace(:volt).map(job => "{job.item.name} {job.person.name} {day(job.day)}")
  check_listing("TRACE volt", jobs)
  expect exchange("desk", "WAITING\n") == "OK {@line.size}"
}

// Everyone is connected between steps, whether they're idle, waiting, working or holding.
fn check_names_are_in_use() {
  expect exchange("impostor", Person.all.map(person => "HELLO {person.name}\n").join(""))
    == Person.all.map(_ => Text("ERR name_in_use")).join("\n")
}

// Half of the steps are the one that the technician should take next, so that work gets done.
fn Shift.choose(self, edit rng: random.Rng) -> Step {
  person = Person.all[rng.below(3)]
  reference = Reference.all[rng.below(3)]
  item = Item.all[rng.below(5)]
  match rng.below(22) {
    0 => :add_standard(reference)
    1..=3 => :add_instrument(item, reference, rng.below(5) - 2)
    4 => :finish(person, item)
    5 => :return_standard(person, reference)
    6 => :hand_out(person)
    7 => :withdraw(item)
    8 => :suspend(reference)
    9 => :redo(reference, rng.below(5) - 2, rng.below(5) - 2)
    10..=12 => :certify(reference, rng.below(4) - 1)
    13 => :hand_out_more(person, reference)
    else => {
      if @lab.entries.first_where(entry => entry.holder == person) is some(held) {
        return if rng.below(3) == 0 {
          :put_back(person, held.item)
        } else {
          :finish(person, held.item)
        }
      }

      loan = @lab.out.first_where(pair => pair.1 == person) else return :hand_out(person)
      if rng.below(2) == 0 {
        :hand_out_more(person, loan.0)
      } else {
        :return_standard(person, loan.0)
      }
    }
  }
}

test "the server agrees with the model and a plain line, through hang-ups and restarts" (
  seed: u32,
) {
  set_time_limit(120s)
  with_server(() => {
    set_clock("{day(0)}T12:00:00Z")
    var shift = Shift {}, rng = random.new(seed)
    for person in Person.all { shift.sign_in(person) }
    check_names_are_in_use()
    for reference in [Reference.volt, :mass] { shift.play(:add_standard(reference)) }
    for _ in 0..80 {
      match rng.below(40) {
        0 => {
          match rng.below(3) {
            0 => kill()
            1 => power_loss()
            else => send_sigterm()
          }

          start([])
          for name in ["desk", "impostor"] { close(name) }
          for person in Person.all { shift.reconnect(person) }
        }
        1..=3 => shift.reconnect(Person.all[rng.below(3)])
        4..=5 => shift.change_date(rng.below(5) - 2)
        else => shift.play(shift.choose(edit rng))
      }

      shift.check_listings()
      check_names_are_in_use()
    }
  })
}
