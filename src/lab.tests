import random
import ./model { Item, Model, Person, Reference, Step }

fn date(text: Str) -> time.Date { time.Date.parse(text) else panic("not a date") }

test "instruments rank by deadline, and then by which was added first" {
  var lab = Lab.new()
  lab.add_standard("volt")
  lab.add_instrument("far", "volt", date("9999-12-31"))
  lab.add_instrument("tie-z", "volt", date("2027-02-01"))
  lab.add_instrument("tie-a", "volt", date("2027-02-01"))
  lab.add_instrument("overdue", "volt", date("2026-12-31"))
  expect lab.queue(0).rows.map(row => Text(row.name)) == ["overdue", "tie-z", "tie-a", "far"]
}

test "a listing shows a thousand rows at a time" {
  var lab = Lab.new()
  lab.add_standard("volt")
  for i in 0..1_001 {
    lab.add_instrument(InstrumentName("i{i}"), "volt", date("2027-02-01"))
  }

  expect lab.queue(0).rows.size == 1_000 and lab.queue(0).total == 1_001
  expect lab.queue(1_000).rows.map(row => Text(row.name)) == ["i1000"]
  expect lab.queue(5_000).rows.is_empty()
}

test "an instrument is passed over until its standard is returned, even once the work is done" {
  var lab = Lab.new()
  lab.add_standard("volt")
  lab.add_standard("mass")
  lab.add_instrument("meter", "volt", date("2027-01-01"))
  lab.add_instrument("probe", "volt", date("2027-01-02"))
  lab.add_instrument("scale", "mass", date("2027-01-03"))

  expect lab.hand_out("ann")?.name == "meter"
  expect lab.hand_out("bob")?.name == "scale"
  lab.finish("ann", "meter")
  expect lab.hand_out("cy") is none
  expect lab.hand_out("ann") fails :busy

  lab.return_standard("ann", "volt")
  expect lab.hand_out("cy")?.name == "probe"
}

test "withdrawing keeps the order of ties, and a name that's added again goes behind them" {
  var lab = Lab.new()
  lab.add_standard("volt")
  for name in ["a", "b", "c", "d"] {
    lab.add_instrument(InstrumentName(name), "volt", date("2027-02-01"))
  }

  lab.withdraw("a")
  lab.add_instrument("a", "volt", date("2027-02-01"))
  expect lab.queue(0).rows.map(row => Text(row.name)) == ["b", "c", "d", "a"]
  expect lab.hand_out("ann")?.name == "b"
}

// ## Against the model

fn Lab.run(edit self, step: Step) {
  match step {
    :add_standard(reference) => @add_standard(StandardName(reference.name))
    :add_instrument(item, needs, days_left) => {
      deadline = date("2027-01-01").plus_days(days_left) else panic("the offset is small")
      @add_instrument(InstrumentName(item.name), StandardName(needs.name), deadline)
    }
    :withdraw(item) => @withdraw(InstrumentName(item.name))
    :hand_out(person) => _ = @hand_out(Technician(person.name))
    :finish(person, item) => @finish(Technician(person.name), InstrumentName(item.name))
    :put_back(person, item) => @put_back(Technician(person.name), InstrumentName(item.name))
    :return_standard(person, reference) =>
      @return_standard(Technician(person.name), StandardName(reference.name))
  }
}

fn contents(bench: Bench) -> Text {
  match bench {
    :idle => ""
    :working(instrument) => "{instrument.name} and {instrument.standard}"
    :holding(standard) => "{standard}"
  }
}

fn refusal_of(action: fn() fails Refusal) -> Refusal? {
  action() catch reason { return reason }
  none
}

fn take_step(edit lab: Lab, edit model: Model, step: Step) {
  expect refusal_of(() => lab.run(step)) == refusal_of(() => model.run(step))
  expect lab.has_work() == (model.next() is not none)
  expect lab.queue(0).rows.map(row => Text(row.name))
    == model.queue().map(entry => Text(entry.item.name))
  for person in Person.all {
    expect contents(lab.bench(Technician(person.name))) == model.bench(person)
  }
}

test "the lab agrees with the model, from empty" (steps: List<Step>) {
  var lab = Lab.new(), model = Model {}
  for step in steps { take_step(edit lab, edit model, step) }
}

// Most random steps are refused, so this takes many, to get instruments through their whole cycle.
test "the lab agrees with the model over a long day" (seed: u32) {
  var lab = Lab.new(), model = Model {}, rng = random.new(seed)
  for _ in 0..300 {
    person = Person.all[rng.below(3)]
    reference = Reference.all[rng.below(3)]
    item = Item.all[rng.below(5)]
    step: Step = match rng.below(7) {
      0 => :add_standard(reference)
      1 => :add_instrument(item, reference, rng.below(5) - 2)
      2 => :hand_out(person)
      3 => :finish(person, item)
      4 => :put_back(person, item)
      5 => :withdraw(item)
      else => :return_standard(person, reference)
    }

    take_step(edit lab, edit model, step)
  }
}
