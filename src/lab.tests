import random
import ./testing/dates { date, day }
import ./testing/model { Item, Model, Offset, Person, Reference, Step }

test "instruments rank by deadline, and then by which was added first" {
  var lab = Lab.new()
  lab.add_standard("volt")
  lab.add_instrument("far", "volt", date("9999-12-31"))
  lab.add_instrument("tie-z", "volt", date("2027-02-01"))
  lab.add_instrument("tie-a", "volt", date("2027-02-01"))
  lab.add_instrument("overdue", "volt", date("2026-12-31"))
  expect lab.list_queue(0).rows.map(row => Text(row.name)) == ["overdue", "tie-z", "tie-a", "far"]
}

test "a listing shows a thousand rows at a time" {
  var lab = Lab.new()
  lab.add_standard("volt")
  for i in 0..1_001 {
    lab.add_instrument(InstrumentName("i{i}"), "volt", date("2027-02-01"))
  }

  expect lab.list_queue(0).rows.size == 1_000 and lab.list_queue(0).total == 1_001
  expect lab.list_queue(1_000).rows.map(row => Text(row.name)) == ["i1000"]
  expect lab.list_queue(5_000).rows.is_empty()
}

test "an instrument is passed over until its standard is returned, even once the work is done" {
  var lab = Lab.new()
  lab.add_standard("volt")
  lab.add_standard("mass")
  lab.add_instrument("meter", "volt", date("2027-01-01"))
  lab.add_instrument("probe", "volt", date("2027-01-02"))
  lab.add_instrument("scale", "mass", date("2027-01-03"))

  expect lab.hand_out("ann", :on(date("2027-01-07")))?.name == "meter"
  expect lab.hand_out("bob", :on(date("2027-01-07")))?.name == "scale"
  lab.finish("ann", "meter", :on(date("2027-01-07")))
  expect lab.hand_out("cy", :on(date("2027-01-07"))) is none
  expect lab.hand_out("ann", :on(date("2027-01-07"))) fails :busy

  lab.return_standard("ann", "volt")
  expect lab.hand_out("cy", :on(date("2027-01-07")))?.name == "probe"
}

test "withdrawing keeps the order of ties, and a name that's added again goes behind them" {
  var lab = Lab.new()
  lab.add_standard("volt")
  for name in ["a", "b", "c", "d"] {
    lab.add_instrument(InstrumentName(name), "volt", date("2027-02-01"))
  }

  lab.withdraw("a")
  lab.add_instrument("a", "volt", date("2027-02-01"))
  expect lab.list_queue(0).rows.map(row => Text(row.name)) == ["b", "c", "d", "a"]
  expect lab.hand_out("ann", :on(date("2027-01-07")))?.name == "b"
}

test "a standard is fit through its date, and a suspension outlasts any date" {
  var lab = Lab.new()
  lab.add_standard("volt")
  expect lab.fitness("volt", :on(date("9999-12-31"))) is :fit

  lab.certify("volt", date("2027-01-07"))
  expect lab.fitness("volt", :on(date("2027-01-07"))) is :fit
  expect lab.fitness("volt", :on(date("2027-01-08"))) is :lapsed

  lab.suspend("volt")
  expect lab.fitness("volt", :on(date(each("2027-01-07", "2027-01-08")))) is :suspended
  lab.certify("volt", date("2026-01-07"))
  expect lab.fitness("volt", :on(date("2027-01-07"))) is :lapsed
}

// ## Keeping a standard

// Ann holds volt, and has put back its only instrument, which is due on 2027-01-10. The box needs
// ohm, and was added first.
fn lab_with_box(due: Str) -> Lab {
  var lab = Lab.new()
  lab.add_standard("volt")
  lab.add_standard("ohm")
  lab.add_instrument("box", "ohm", date(due))
  lab.add_instrument("meter", "volt", date("2027-01-10"))
  lab.loans["volt"] = Loan { technician: "ann", instrument: none }
  lab
}

fn Lab.ask_for_more(edit self) -> Text {
  @hand_out_more("ann", "volt", false, :on(date("2027-01-07")))
  contents(@bench("ann"))
}

test "MORE passes over another standard's instrument that's due the same day or later" {
  var lab = lab_with_box(each("2027-01-10", "2027-01-11", "9999-12-31"))
  expect lab.ask_for_more() == "meter and volt"
}

test "MORE gives way to an earlier deadline, but only while that instrument can be done" {
  var lab = lab_with_box(each("2027-01-09", "2026-01-07"))
  expect lab.ask_for_more() == "volt"

  match each(0..4) {
    0 => lab.suspend("ohm")
    1 => lab.certify("ohm", date("2027-01-06"))
    2 => lab.withdraw("box")
    else => expect lab.hand_out("bob", :on(date("2027-01-07")))?.name == "box"
  }

  expect lab.ask_for_more() == "meter and volt"
}

// ## Redoing work

// Ann does an instrument that's added for her.
fn Lab.do_job(edit self, name: InstrumentName, standard: StandardName, today: time.Date) {
  @add_instrument(name, standard, today)
  expect @hand_out("ann", :on(today))?.name == name
  @finish("ann", name, :on(today))
  @return_standard("ann", standard)
}

test "a REDO that would pass 100,000 instruments is refused, and one that reaches it isn't" {
  today = date("2027-01-07")
  deadline = date("2027-01-15")
  var lab = Lab.new()
  lab.add_standard("volt")
  lab.add_standard("ohm")
  lab.do_job("a", "volt", today)
  lab.do_job("b", "volt", today)
  for i in 0..99_999 { lab.add_instrument(InstrumentName("i{i}"), "ohm", deadline) }

  expect lab.redo("volt", today, deadline, :on(today)) fails :full
  expect lab.fitness("volt", :on(today)) is :fit and lab.list_queue(0).total == 99_999

  lab.withdraw("i0")
  expect lab.redo("volt", today, deadline, :on(today)) == 2

  // Those that are on record need no room.
  expect lab.redo("volt", today, deadline, :on(today)) == 2
  expect lab.list_queue(0).total == 100_000
}

test "the newest 200,000 jobs are remembered, and a REDO that needs an older one is refused" {
  set_time_limit(120s)
  var lab = Lab.new()
  lab.add_standard("volt")
  lab.add_standard("ohm")
  for i in 0..200_000 {
    lab.do_job(InstrumentName("i{i}"), "volt", day(if i == 0 { 0 } else { 1 }))
  }

  expect lab.redo("volt", day(0), day(9), :on(day(2))) fails :full

  lab.do_job("extra", "ohm", day(2))
  expect lab.trace("volt", 199_998)?.rows.map(job => Text(job.instrument)) == ["i1"]
  expect lab.redo("volt", day(0), day(9), :on(day(2))) fails :too_old
  expect lab.redo("volt", day(1), day(9), :on(day(2))) fails :full
  expect lab.fitness("volt", :on(day(2))) is :fit
  expect lab.redo("ohm", day(0), day(9), :on(day(2))) == 1
}

// ## Against the model

fn Lab.run(edit self, step: Step, today: time.Date, is_anyone_waiting: Bool) {
  match step {
    :add_standard(reference) => @add_standard(StandardName(reference.name))
    :add_instrument(item, needs, deadline) =>
      @add_instrument(InstrumentName(item.name), StandardName(needs.name), day(deadline))
    :certify(reference, last_day) => @certify(StandardName(reference.name), day(last_day))
    :suspend(reference) => @suspend(StandardName(reference.name))
    :redo(reference, since, deadline) =>
      _ = @redo(StandardName(reference.name), day(since), day(deadline), :on(today))
    :withdraw(item) => @withdraw(InstrumentName(item.name))
    :hand_out(person) => _ = @hand_out(Technician(person.name), :on(today))
    :hand_out_more(person, reference) => @hand_out_more(
      Technician(person.name),
      StandardName(reference.name),
      is_anyone_waiting,
      :on(today),
    )
    :finish(person, item) => @finish(Technician(person.name), InstrumentName(item.name), :on(today))
    :put_back(person, item) => @put_back(Technician(person.name), InstrumentName(item.name))
    :return_standard(person, reference) =>
      @return_standard(Technician(person.name), StandardName(reference.name))
  }
}

fn contents(bench: Bench) -> Text {
  match bench {
    :idle => ""
    :working(instrument) => "{instrument.name} and {instrument.standard}"
    :holding(standard) => "{standard}"
  }
}

fn refusal_of(action: fn() fails Refusal) -> Refusal? {
  action() catch reason { return reason }
  none
}

fn take_step(edit lab: Lab, edit model: Model, step: Step) {
  today = day(model.today)
  expect refusal_of(() => lab.run(step, today, model.is_anyone_waiting))
    == refusal_of(() => model.run(step))
  expect lab.has_work(:on(today)) == (model.next() is not none)

  // A lab that has just been loaded has no index, and this one gets its own after a first step.
  var loaded = bytes.try_decode<Lab>(bytes.encode(lab)) else panic("the lab doesn't open")
  expect loaded.has_work(:on(today)) == lab.has_work(:on(today))
  loaded.build_work_index()
  expect loaded.has_work(:on(today)) == lab.has_work(:on(today))
  lab.build_work_index()

  expect lab.list_queue(0).rows.map(row => "{row.name} {row.standard} {row.deadline}")
    == model.queue().map(entry => "{entry.item.name} {entry.needs.name} {day(entry.deadline)}")
  for held in model.certificates {
    page = lab.trace(StandardName(held.reference.name), 0) else panic("it's on record")
    expect page.rows.map(job => "{job.instrument} {job.technician} {job.date}")
      == model.trace(held.reference).map(job => "{job.item.name} {job.person.name} {day(job.day)}")
  }

  for person in Person.all {
    expect contents(lab.bench(Technician(person.name))) == model.bench(person)
  }
}

test "the lab agrees with the model, from empty" (steps: List<(Offset, Bool, Step)>) {
  var lab = Lab.new(), model = Model {}
  for (today, is_anyone_waiting, step) in steps {
    model.today = today
    model.is_anyone_waiting = is_anyone_waiting
    take_step(edit lab, edit model, step)
  }
}

// Most random steps are refused, so this takes many, to get instruments through their whole cycle.
test "the lab agrees with the model over a long run, as the date moves either way" (seed: u32) {
  var lab = Lab.new(), model = Model {}, rng = random.new(seed)
  for _ in 0..500 {
    if rng.below(20) == 0 { model.today = rng.below(5) - 2 }
    model.is_anyone_waiting = rng.below(4) == 0
    person = Person.all[rng.below(3)]
    reference = Reference.all[rng.below(3)]
    item = Item.all[rng.below(5)]
    step: Step = match rng.below(11) {
      0 => :add_standard(reference)
      1 => :add_instrument(item, reference, rng.below(5) - 2)
      2 => :hand_out(person)
      3 => :finish(person, item)
      4 => :put_back(person, item)
      5 => :withdraw(item)
      6 => if rng.below(4) == 0 {
        :suspend(reference)
      } else {
        :certify(reference, rng.below(4) - 1)
      }
      7 => :certify(reference, 2)
      8 => :redo(reference, rng.below(5) - 2, rng.below(5) - 2)
      9 => :hand_out_more(person, reference)
      else => :return_standard(person, reference)
    }

    take_step(edit lab, edit model, step)
  }
}
