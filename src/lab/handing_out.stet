// Which instrument a technician is given, for NEXT and for MORE.
part of lab

// The instrument with the lowest rank, of those that pass a test.
fn Lab.most_urgent(self, is_wanted: pure fn(Instrument) -> Bool) -> Instrument? {
  claim (result is none) == every _, instrument in @instruments { not is_wanted(instrument) }
  claim if result is some(found) {
    @instruments.get(found.name) == found
      and is_wanted(found)
      and every _, other in @instruments { not is_wanted(other) or found.rank() <= other.rank() }
  }

  var best: Instrument? = none
  for _, instrument in @instruments {
    if best is some(rival) and rival.rank() <= instrument.rank() { continue }
    if is_wanted(instrument) { best = instrument }
  }

  best
}

// This also rules out an instrument that's on a bench, since its standard is there with it.
fn Lab.can_hand_out(self, instrument: Instrument, today: Today) -> Bool {
  not @loans.has(instrument.standard) and @fitness(instrument.standard, today) is :fit
}

spec fn Lab.is_free_and_fit(self, standard: StandardName, today: Today) -> Bool {
  not @loans.has(standard) and @is_fit(standard, today)
}

// It can be done, and nothing that's ahead of it can.
pub spec fn Lab.is_next(self, instrument: Instrument, today: Today) -> Bool {
  @instruments.get(instrument.name) == instrument
    and @is_free_and_fit(instrument.standard, today)
    and every _, other in @instruments {
      if other.is_ahead_of(instrument) { not @is_free_and_fit(other.standard, today) }
    }
}

// Gives a technician the most urgent instrument whose standard is free and fit, and reserves that
// standard. Returns none if there's no such instrument.
pub fn Lab.hand_out(edit self, technician: Technician, today: Today) -> Instrument? {
  claim succeeds == (old self).is_idle(technician)
  claim @keeps_other_benches(old self, technician)
  claim if fails { identical(self, old self) }

  // **An idle technician gets nothing only if every instrument's standard is out or unfit.**
  claim if succeeds and result is none {
    identical(self, old self)
      and every _, instrument in @instruments { not @is_free_and_fit(instrument.standard, today) }
  }

  // **What's handed out had a free standard, which is now reserved, and was on nobody's bench.**
  claim if succeeds and result is some(given) {
    (old @instruments).get(given.name) == given
      and not (old @loans).has(given.standard)
      and @loans.get(given.standard) == Loan { technician, instrument: given.name }
      and every _, loan in old @loans { loan.instrument != given.name }
  }

  // **Anything with an earlier deadline, or with the same one and added earlier, was passed over
  // only because its standard was out or unfit.**
  claim if succeeds and result is some(given) { (old self).is_next(given, today) }

  if @bench(technician) is not :idle { fail Refusal.busy }
  instrument = try @most_urgent(queued => @can_hand_out(queued, today))
  @loans[instrument.standard] = Loan { technician, instrument: instrument.name }
  reindex(edit @work_index, instrument.standard, @loans, @suspended, @fit_through)
  instrument
}

// ## Keeping a standard for the next instrument

// Its standard is fit, and nothing with an earlier deadline has a standard that's free and fit.
spec fn Lab.may_follow_on(self, instrument: Instrument, today: Today) -> Bool {
  @is_fit(instrument.standard, today) and every _, other in @instruments {
    if other.deadline < instrument.deadline { not @is_free_and_fit(other.standard, today) }
  }
}

// **MORE gives the first instrument that needs the standard, exactly when nobody is waiting and
// that instrument may follow on.**
pub spec fn Lab.has_answered_more(
  self,
  before: Lab,
  standard: StandardName,
  is_anyone_waiting: Bool,
  today: Today,
) -> Bool {
  match @loans.get(standard)?.instrument {
    some(name) => not is_anyone_waiting
      and before.instruments.get(name) is some(given)
      and given.standard == standard
      and before.may_follow_on(given, today)
      and every _, other in before.instruments {
        other.standard != standard or not other.is_ahead_of(given)
      }
    none => identical(self, before) and every _, other in before.instruments {
      is_anyone_waiting or other.standard != standard or not before.may_follow_on(other, today)
    }
  }
}

// Gives a technician the first instrument that needs the standard they hold. It gives nothing if
// the standard is unfit, or if that would pass a waiting technician or an earlier deadline.
pub fn Lab.hand_out_more(
  edit self,
  technician: Technician,
  standard: StandardName,
  is_anyone_waiting: Bool,
  today: Today,
) {
  claim succeeds == ((old @loans).get(standard) == Loan { technician, instrument: none })
  claim if succeeds {
    @has_answered_more(old self, standard, is_anyone_waiting, today)
  } else {
    identical(self, old self)
  }

  claim @keeps_other_benches(old self, technician)

  // **Whatever the answer, nobody gains or loses a standard.**
  claim every other: StandardName {
    @loans.get(other)?.technician == (old @loans).get(other)?.technician
  }

  // **The technician never gets an instrument that needs a different standard.**
  claim if succeeds and @bench(technician) is :working(given) { given.standard == standard }

  @check_holding(technician, standard)
  if is_anyone_waiting or @fitness(standard, today) is not :fit { return }
  instrument = @most_urgent(queued => queued.standard == standard) else return
  next = @most_urgent(queued => @can_hand_out(queued, today))
  if next is some(rival) and rival.deadline < instrument.deadline { return }
  @loans[standard] = Loan { technician, instrument: instrument.name }
}
