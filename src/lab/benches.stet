// What each technician has, and how an instrument or a standard leaves their bench.
part of lab

// What one technician has.
pub type Bench = idle | working(Instrument) | holding(StandardName)

pub spec fn Lab.is_idle(self, technician: Technician) -> Bool {
  every _, loan in @loans { loan.technician != technician }
}

pub spec fn Lab.has_on_bench(self, technician: Technician, name: InstrumentName) -> Bool {
  any _, loan in @loans { loan.technician == technician and loan.instrument == name }
}

spec fn Lab.is_on_a_bench(self, name: InstrumentName) -> Bool {
  any _, loan in @loans { loan.instrument == name }
}

// Everyone else has just what they had `before`.
pub spec fn Lab.keeps_other_benches(self, before: Lab, technician: Technician) -> Bool {
  (every standard, loan in before.loans {
    loan.technician == technician or @loans.get(standard) == loan
  })
    and every standard, loan in @loans {
      loan.technician == technician or before.loans.get(standard) == loan
    }
}

pub fn Lab.bench(self, technician: Technician) -> Bench {
  claim (result is :idle) == @is_idle(technician)
  claim if result is :working(instrument) {
    @has_on_bench(technician, instrument.name) and @instruments.get(instrument.name) == instrument
  }

  claim if result is :holding(standard) {
    @loans.get(standard) == Loan { technician, instrument: none }
  }

  for standard, loan in @loans {
    if loan.technician != technician { continue }
    name = loan.instrument else return :holding(standard)
    return :working(@instruments.get(name) else panic("an instrument on a bench is on record"))
  }

  :idle
}

// The standard of an instrument that's on this technician's bench.
fn Lab.standard_in_use(self, technician: Technician, name: InstrumentName) -> StandardName {
  instrument = @instruments.get(name) else fail Refusal.not_yours
  loan = @loans.get(instrument.standard) else fail Refusal.not_yours
  if loan.technician != technician or loan.instrument != name { fail Refusal.not_yours }
  instrument.standard
}

// Takes an unfinished instrument off its bench, and back into the queue. The standard stays out.
pub fn Lab.put_back(edit self, technician: Technician, name: InstrumentName) {
  claim succeeds == (old self).has_on_bench(technician, name)
  claim if succeeds { not @has_on_bench(technician, name) } else { identical(self, old self) }
  claim @keeps_other_benches(old self, technician)

  standard = @standard_in_use(technician, name)
  @loans[standard] = Loan { technician, instrument: none }
}

pub spec fn Lab.accepts_done(
  self,
  technician: Technician,
  name: InstrumentName,
  today: Today,
) -> Bool {
  @has_on_bench(technician, name)
    and @instruments.get(name) is some(instrument)
    and @loans.get(instrument.standard)?.must_start_over == false
    and @is_fit(instrument.standard, today)
}

// Takes a finished instrument off its bench, and off the records, and remembers the job. The
// standard stays out.
pub fn Lab.finish(edit self, technician: Technician, name: InstrumentName, today: Today) {
  claim succeeds == (old self).accepts_done(technician, name, today)
  claim if succeeds { not @instruments.has(name) } else { identical(self, old self) }
  claim @keeps_other_benches(old self, technician)
  claim every other: InstrumentName {
    other == name or @instruments.get(other) == (old @instruments).get(other)
  }

  // **The job is remembered, and no other is forgotten unless it's the oldest of 200,000.**
  claim if succeeds and today is :on(date) {
    @history.ends_with(name, (old @instruments)[name].standard, technician, date)
      and @history.keeps_other_jobs(old @history, name, 200_000)
      and @history.tracks_drops(old @history)
  } else {
    identical(@history, old @history)
  }

  standard = @standard_in_use(technician, name)
  if @loans.get(standard)?.must_start_over == true { fail Refusal.start_over }
  if @fitness(standard, today) is not :fit { fail Refusal.unfit }
  @put_back(technician, name)
  @instruments.swap_remove(name)
  reindex(edit @work_index, standard, @loans, @suspended, @fit_through, added: -1)
  match today {
    :on(date) => @history.remember(name, standard, technician, date)
    :old_log => {}
  }
}

pub fn Lab.return_standard(edit self, technician: Technician, standard: StandardName) {
  // **Only its holder can return a standard,** and that frees no other.
  claim succeeds == ((old @loans).get(standard) == Loan { technician, instrument: none })
  claim if succeeds { not @loans.has(standard) } else { identical(self, old self) }
  claim every other: StandardName {
    other == standard or @loans.get(other) == (old @loans).get(other)
  }

  @check_holding(technician, standard)
  @loans.swap_remove(standard)
  reindex(edit @work_index, standard, @loans, @suspended, @fit_through)
}

// Refuses unless the technician has that standard, and no instrument.
fn Lab.check_holding(self, technician: Technician, standard: StandardName) {
  loan = @loans.get(standard) else fail Refusal.not_yours
  if loan.technician != technician { fail Refusal.not_yours }
  if loan.instrument is not none { fail Refusal.unfinished }
}
