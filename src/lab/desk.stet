// Adding standards and instruments, and withdrawing instruments.
part of lab

const max_standards = 10_000

// These repeat README.md's limits, so that a slip in a constant above can't change them too.
pub spec fn Lab.accepts_standard(self, name: StandardName) -> Bool {
  not @standards.has(name) and @standards.size < 10_000
}

pub spec fn Lab.accepts_instrument(self, name: InstrumentName, standard: StandardName) -> Bool {
  not @instruments.has(name) and @standards.has(standard) and @instruments.size < 100_000
}

pub spec fn Lab.accepts_withdrawal(self, name: InstrumentName) -> Bool {
  @instruments.has(name) and not @is_on_a_bench(name)
}

pub fn Lab.add_standard(edit self, name: StandardName) {
  claim succeeds == (old self).accepts_standard(name)
  claim if succeeds { @standards.has(name) } else { identical(self, old self) }
  claim every standard in @standards { standard == name or (old @standards).has(standard) }

  if @standards.has(name) { fail Refusal.exists }
  if @standards.size >= max_standards { fail Refusal.full }
  @standards.add(name)
}

pub fn Lab.add_instrument(
  edit self,
  name: InstrumentName,
  standard: StandardName,
  deadline: time.Date,
) {
  claim succeeds == (old self).accepts_instrument(name, standard)
  claim if fails { identical(self, old self) }
  claim if succeeds {
    @instruments.get(name) is some(added)
      and added.standard == standard
      and added.deadline == deadline
  }

  claim every other, _ in @instruments { other == name or (old @instruments).has(other) }

  // **It goes behind all that are already there with the same deadline.**
  claim if succeeds and @instruments.get(name) is some(added) {
    every _, other in old @instruments { other.deadline != deadline or other.is_ahead_of(added) }
  }

  if @instruments.has(name) { fail Refusal.exists }
  if not @standards.has(standard) { fail Refusal.no_standard }
  if @instruments.size >= max_instruments { fail Refusal.full }
  put_on_record(edit @instruments, edit @arrivals, name, standard, deadline)
  reindex(edit @work_index, standard, @loans, @suspended, @fit_through, added: 1)
}

// Adds an instrument as the latest to arrive. It leaves `reindex` to the caller, so that a REDO can
// do that once for all that it adds.
fn put_on_record(
  edit instruments: Map<InstrumentName, Instrument>,
  edit arrivals: Int,
  name: InstrumentName,
  standard: StandardName,
  deadline: time.Date,
) {
  instruments[name] = Instrument { name, standard, deadline, arrival: arrivals }
  arrivals += 1
}

// It isn't on record, and no REDO would bring it back.
pub spec fn Lab.is_gone(self, name: InstrumentName) -> Bool {
  not @instruments.has(name) and (not @history.jobs.has(name) or @history.withdrawn.has(name))
}

// Takes an instrument that isn't on a bench off the records, even if its standard is out.
pub fn Lab.withdraw(edit self, name: InstrumentName) {
  claim succeeds == (old self).accepts_withdrawal(name)
  claim if succeeds { not @instruments.has(name) } else { identical(self, old self) }
  claim every other: InstrumentName {
    other == name or @instruments.get(other) == (old @instruments).get(other)
  }

  // **Withdrawing never takes anything off a bench.**
  claim identical(@loans, old @loans)
  claim identical(@history.jobs, old @history.jobs)
  claim identical(@history.dropped_through, old @history.dropped_through)
  claim if succeeds { @is_gone(name) }
  claim every other: InstrumentName {
    other == name or @is_gone(other) == (old self).is_gone(other)
  }

  standard = @instruments.get(name)?.standard else fail Refusal.no_instrument
  if @loans.get(standard)?.instrument == name { fail Refusal.on_bench }
  @instruments.swap_remove(name)
  reindex(edit @work_index, standard, @loans, @suspended, @fit_through, added: -1)
  @history.note_withdrawal(name)
}
