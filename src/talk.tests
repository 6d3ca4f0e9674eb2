// Plays generated days against the real main, and compares every reply with the model's. It covers
// the joins between the proved parts: parsing, the state machine, waking the line, and restarts.
import random
import time
import server/scenarios { close, kill, move_clock, power_loss, send_sigterm, start, write_bytes }
import ./main
import ./testing/model { Entry, Item, Model, Offset, Person, Reference, Step }

with scenarios

// `line` has those who are waiting, longest first.
data Day { lab: Model = Model {}, line: List<Person> = [] }

fn exchange(connection: Str, sent: Str) -> Text {
  write_bytes(connection, sent, 200ms).bytes().utf8_lossy().trim_end()
}

// The first day is 2027-01-07.
fn date(offset: Int) -> Text { "2027-01-0{7 + offset}" }

fn Day.describe(self, entry: Entry) -> Text {
  "{entry.item.name} {entry.needs.name} {date(entry.deadline)} {entry.deadline - @lab.today}"
}

fn Day.bench(self, person: Person) -> Text {
  if @lab.entries.first_where(entry => entry.holder == person) is some(entry) {
    return "OK working {@describe(entry)}"
  }

  loan = @lab.out.first_where(pair => pair.1 == person) else return "OK idle"
  "OK holding {loan.0.name}"
}

// Returns who sends a step, which is none for the desk, and its line.
fn request_for(step: Step) -> (Person?, Text) {
  match step {
    :add_standard(reference) => (none, "STANDARD {reference.name}")
    :add_instrument(item, needs, deadline) =>
      (none, "INSTRUMENT {item.name} {needs.name} {date(deadline)}")
    :withdraw(item) => (none, "WITHDRAW {item.name}")
    :certify(reference, last_day) => (none, "CERTIFY {reference.name} {date(last_day)}")
    :suspend(reference) => (none, "SUSPEND {reference.name}")
    :redo(reference, since, deadline) =>
      (none, "REDO {reference.name} {date(since)} {date(deadline)}")
    :hand_out(person) => (person, "NEXT")
    :hand_out_more(person, reference) => (person, "MORE {reference.name}")
    :finish(person, item) => (person, "DONE {item.name}")
    :put_back(person, item) => (person, "PUTBACK {item.name}")
    :return_standard(person, reference) => (person, "RETURN {reference.name}")
  }
}

// Returns the reply that's due at once.
fn Day.run(edit self, step: Step, sender: Person?) -> Text {
  if step is :hand_out(person) and @bench(person) == "OK idle" {
    @line.push(person)
    return ""
  }

  @lab.is_anyone_waiting = not @line.is_empty()
  @lab.run(step) catch reason { return "ERR {reason.name}" }
  if step is :redo(reference, since, _) { return "OK {@lab.to_call_back(reference, since).size}" }
  if sender is some(person) { @bench(person) } else { "OK" }
}

// Adds the replies that are due to those who are waiting.
fn Day.serve_line(edit self, edit due: Map<Text, Text>) {
  while @line.first() is some(first) and @lab.next() is not none {
    @lab.run(:hand_out(first))
    due[first.name] = @bench(first)
    @line.remove(0)
  }
}

fn set_clock(today: Offset) {
  move_clock((time.parse("{date(today)}T12:00:00Z") else panic("not a time")) - Clock.now())
}

fn Day.change_date(edit self, today: Offset) {
  @lab.today = today
  var due = Map<Text, Text>()
  @serve_line(edit due)
  set_clock(today)
  scenarios.wait(1s)
  for person in Person.all {
    expect exchange(person.name, "") == (due.get(person.name) else "")
  }
}

fn Day.play(edit self, step: Step) {
  (sender, request) = request_for(step)
  if sender is some(person) and @line.has(person) { return }  // They're waiting for a reply.

  asker: Text = sender?.name else "desk"
  var due = Map.of_pairs([(asker, @run(step, sender))])
  @serve_line(edit due)
  expect exchange(asker, "{request}\n") == due[asker]
  for person in Person.all.filter(person => person != sender) {
    expect exchange(person.name, "") == (due.get(person.name) else "")
  }
}

fn Day.sign_in(self, person: Person) {
  expect exchange(person.name, "HELLO {person.name}\n") == @bench(person)
}

fn Day.reconnect(edit self, person: Person) {
  close(person.name)
  @line.retain(other => other != person)
  scenarios.wait(100ms)
  @sign_in(person)
}

fn Day.certificates(self) -> List<Text> {
  var rows = List<Text>()
  for day in -2..=2 {
    for held in @lab.certificates.filter(held => held.last_day == day) {
      rows.push("{held.reference.name} {@lab.state(held)} {date(day)} {day - @lab.today}")
    }
  }

  undated = @lab.certificates.filter(held => held.last_day is none)
  rows + undated.map(held => "{held.reference.name} {@lab.state(held)} - -")
}

fn check_listing(request: Str, rows: List<Text>) {
  expect exchange("desk", "{request}\n").lines().map(row => Text(row))
    == ["OK {rows.size} of {rows.size}"] + rows
}

fn Day.check_listings(self) {
  check_listing("QUEUE", @lab.queue().map(entry => @describe(entry)))
  check_listing("CERTIFICATES", @certificates())
  jobs = @lab.trace(:volt).map(job => "{job.item.name} {job.person.name} {date(job.day)}")
  check_listing("TRACE volt", jobs)
  expect exchange("desk", "WAITING\n") == "OK {@line.size}"
}

// Everyone is connected between steps, whether they're idle, waiting, working or holding.
fn check_names_are_in_use() {
  expect exchange("impostor", Person.all.map(person => "HELLO {person.name}\n").join(""))
    == Person.all.map(_ => Text("ERR name_in_use")).join("\n")
}

// Half of the steps are the one that the technician should take next, so that work gets done.
fn Day.choose(self, edit rng: random.Rng) -> Step {
  person = Person.all[rng.below(3)]
  reference = Reference.all[rng.below(3)]
  item = Item.all[rng.below(5)]
  match rng.below(22) {
    0 => :add_standard(reference)
    1..=3 => :add_instrument(item, reference, rng.below(5) - 2)
    4 => :finish(person, item)
    5 => :return_standard(person, reference)
    6 => :hand_out(person)
    7 => :withdraw(item)
    8 => :suspend(reference)
    9 => :redo(reference, rng.below(5) - 2, rng.below(5) - 2)
    10..=12 => :certify(reference, rng.below(4) - 1)
    13 => :hand_out_more(person, reference)
    else => {
      if @lab.entries.first_where(entry => entry.holder == person) is some(held) {
        return if rng.below(3) == 0 {
          :put_back(person, held.item)
        } else {
          :finish(person, held.item)
        }
      }

      loan = @lab.out.first_where(pair => pair.1 == person) else return :hand_out(person)
      if rng.below(2) == 0 {
        :hand_out_more(person, loan.0)
      } else {
        :return_standard(person, loan.0)
      }
    }
  }
}

test "the server agrees with the model and a plain line, through hang-ups and restarts" (
  seed: u32,
) {
  set_time_limit(120s)
  scenarios.run(main.main, settings: ["--listen", "127.0.0.1:8090", "TZ=UTC"], () => {
    set_clock(0)
    var day = Day {}, rng = random.new(seed)
    for person in Person.all { day.sign_in(person) }
    check_names_are_in_use()
    for reference in [Reference.volt, :mass] { day.play(:add_standard(reference)) }
    for _ in 0..80 {
      match rng.below(40) {
        0 => {
          match rng.below(3) {
            0 => kill()
            1 => power_loss()
            else => send_sigterm()
          }

          start([])
          for name in ["desk", "impostor"] { close(name) }
          for person in Person.all { day.reconnect(person) }
        }
        1..=3 => day.reconnect(Person.all[rng.below(3)])
        4..=5 => day.change_date(rng.below(5) - 2)
        else => day.play(day.choose(edit rng))
      }

      day.check_listings()
      check_names_are_in_use()
    }
  })
}
