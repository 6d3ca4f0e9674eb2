// A plain model of the lab, written from SPEC.md, README.md and NOTES.md.
import /src/refusal { Refusal }

// With so few names and days, random steps often collide and tie.
pub type Person = ann | bob | cy
pub type Reference = volt | mass | heat
pub type Item = meter | probe | scale | gauge | oven
pub type Offset = Int where -2 <= it <= 2  // A date, as the days since the model's first today.

pub type Step =
  | add_standard(Reference)
  | add_instrument(Item, Reference, Offset)
  | withdraw(Item)
  | certify(Reference, Offset)
  | suspend(Reference)
  | redo(Reference, since: Offset, deadline: Offset)
  | hand_out(Person)
  | hand_out_more(Person, Reference)
  | finish(Person, Item)
  | put_back(Person, Item)
  | return_standard(Person, Reference)

pub data Entry { item: Item, needs: Reference, deadline: Offset, holder: Person? = none }

pub data Certificate { reference: Reference, last_day: Offset? = none, is_suspended: Bool = false }

pub data Work { item: Item, used: Reference, person: Person, day: Offset }

// `entries`, `jobs` and `certificates` are in the order that they were added.
pub data Model {
  today: Offset = 0,
  is_anyone_waiting: Bool = false,
  certificates: List<Certificate> = [],
  shelf: List<Reference> = [],
  out: List<(Reference, Person)> = [],
  entries: List<Entry> = [],
  jobs: List<Work> = [],
  withdrawn: List<Item> = [],          // These haven't been added again.
  under_way_at_redo: List<Item> = [],  // These haven't been handed out again.
}

fn Model.knows(self, reference: Reference) -> Bool {
  @shelf.has(reference) or @out.any(pair => pair.0 == reference)
}

pub fn Model.queue(self) -> List<Entry> {
  @entries.filter(entry => entry.holder is none).sorted_by(entry => entry.deadline)
}

fn Model.position_of(self, reference: Reference) -> Int {
  @certificates.find_where(held => held.reference == reference) else fail Refusal.no_standard
}

pub fn Model.state(self, held: Certificate) -> Text {
  if held.is_suspended { return "suspended" }
  if held.last_day is some(last_day) and @today >= last_day + 1 { "lapsed" } else { "fit" }
}

fn Model.is_fit(self, reference: Reference) -> Bool {
  @certificates.any(held => held.reference == reference and @state(held) == "fit")
}

pub fn Model.next(self) -> Entry? {
  @queue().filter(entry => @shelf.has(entry.needs) and @is_fit(entry.needs)).first()
}

fn Model.position_on_bench(self, person: Person, item: Item) -> Int {
  @entries.find_where(entry => entry.item == item and entry.holder == person)
    else fail Refusal.not_yours
}

fn Model.give(edit self, person: Person, item: Item) {
  @under_way_at_redo.retain(other => other != item)
  for edit entry in @entries {
    if entry.item == item { entry.holder = person }
  }
}

pub fn Model.to_call_back(self, reference: Reference, since: Offset) -> List<Item> {
  used = @jobs.filter(job => job.used == reference and job.day >= since).map(job => job.item)
  used.filter(item => not @withdrawn.has(item))
}

pub fn Model.run(edit self, step: Step) {
  match step {
    :add_standard(reference) => {
      if @knows(reference) { fail Refusal.exists }
      @shelf.push(reference)
      @certificates.push(Certificate { reference })
    }
    :add_instrument(item, needs, deadline) => {
      if @entries.any(entry => entry.item == item) { fail Refusal.exists }
      if not @knows(needs) { fail Refusal.no_standard }
      @entries.push(Entry { item, needs, deadline })
      @withdrawn.retain(other => other != item)
    }
    :withdraw(item) => {
      at = @entries.find_where(entry => entry.item == item) else fail Refusal.no_instrument
      if @entries[at].holder is not none { fail Refusal.on_bench }
      _ = @entries.remove(at)
      @withdrawn.push(item)
    }
    :certify(reference, last_day) => @certificates[@position_of(reference)] = Certificate {
      reference,
      last_day,
    }
    :suspend(reference) => @certificates[@position_of(reference)].is_suspended = true
    :redo(reference, since, deadline) => {
      if since > @today { fail Refusal.in_future }
      @run(:suspend(reference))
      under_way = @entries.filter(entry => entry.needs == reference and entry.holder is not none)
      @under_way_at_redo += under_way.map(entry => entry.item)
      for item in @to_call_back(reference, since) {
        if edit @entries.first_where(entry => entry.item == item) is some(entry) {
          entry.deadline = min(entry.deadline, deadline)
        } else {
          @run(:add_instrument(item, reference, deadline))
        }
      }
    }
    :hand_out(person) => {
      if @out.any(pair => pair.1 == person) { fail Refusal.busy }
      next = @next() else return
      @shelf.retain(reference => reference != next.needs)
      @out.push((next.needs, person))
      @give(person, next.item)
    }
    :hand_out_more(person, reference) => {
      if not @out.has((reference, person)) { fail Refusal.not_yours }
      if @entries.any(entry => entry.holder == person) { fail Refusal.unfinished }
      if @is_anyone_waiting { return }
      doable = @queue().filter(
        entry => (entry.needs == reference or @shelf.has(entry.needs)) and @is_fit(entry.needs)
      )
      next = doable.first_where(entry => entry.needs == reference) else return
      if next.deadline != doable[0].deadline { return }
      @give(person, next.item)
    }
    :finish(person, item) => {
      at = @position_on_bench(person, item)
      if @under_way_at_redo.has(item) { fail Refusal.start_over }
      if not @is_fit(@entries[at].needs) { fail Refusal.unfit }
      @jobs.retain(job => job.item != item)
      @jobs.push(Work { item, used: @entries.remove(at).needs, person, day: @today })
    }
    :put_back(person, item) => @entries[@position_on_bench(person, item)].holder = none
    :return_standard(person, reference) => {
      at = @out.find((reference, person)) else fail Refusal.not_yours
      if @entries.any(entry => entry.holder == person) { fail Refusal.unfinished }
      @shelf.push(@out.remove(at).0)
    }
  }
}

pub fn Model.trace(self, reference: Reference) -> List<Work> {
  @jobs.filter(job => job.used == reference).reversed()
}

pub fn Model.bench(self, person: Person) -> Text {
  if @entries.first_where(entry => entry.holder == person) is some(entry) {
    return "{entry.item.name} and {entry.needs.name}"
  }

  if @out.first_where(pair => pair.1 == person) is some(pair) { pair.0.name } else { "" }
}
