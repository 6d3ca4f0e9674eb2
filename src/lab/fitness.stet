// Which standards are fit to work with: their dates and their suspensions.
part of lab

// Work is only done on a standard that's fit.
pub type Fitness = fit | lapsed | suspended

// The rule as README.md gives it, which `fitness` is proved against.
pub spec fn Lab.is_fit(self, standard: StandardName, today: Today) -> Bool {
  not @suspended.has(standard) and match @fit_through.get(standard) {
    some(last_day) => today is :on(day) and day <= last_day
    none => true
  }
}

fn Lab.fitness(self, standard: StandardName, today: Today) -> Fitness {
  claim (result is :fit) == @is_fit(standard, today)
  claim (result is :suspended) == @suspended.has(standard)

  if @suspended.has(standard) { return :suspended }
  if has_lapsed(@fit_through.get(standard), today) { :lapsed } else { :fit }
}

fn has_lapsed(fit_through: time.Date?, today: Today) -> Bool {
  last_day = fit_through else return false
  match today {
    :on(day) => last_day < day
    :old_log => true
  }
}

// Every other standard has the date and the suspension that it had `before`.
pub spec fn Lab.keeps_other_certificates(self, before: Lab, standard: StandardName) -> Bool {
  every other: StandardName {
    other == standard
      or (@fit_through.get(other) == before.fit_through.get(other)
        and @suspended.has(other) == before.suspended.has(other))
  }
}

// Makes a standard fit through `last_day`, which may be past, and ends any suspension.
pub fn Lab.certify(edit self, standard: StandardName, last_day: time.Date) {
  claim succeeds == (old @standards).has(standard)
  claim if fails { identical(self, old self) }
  claim if succeeds {
    @fit_through.get(standard) == last_day and not @suspended.has(standard)
  }

  claim @keeps_other_certificates(old self, standard)

  if not @standards.has(standard) { fail Refusal.no_standard }
  @fit_through[standard] = last_day
  @suspended.swap_remove(standard)
  reindex(edit @work_index, standard, @loans, @suspended, @fit_through)
}

// Takes a standard out of service until it's certified.
pub fn Lab.suspend(edit self, standard: StandardName) {
  claim succeeds == (old @standards).has(standard)
  claim if succeeds { @suspended.has(standard) } else { identical(self, old self) }
  claim @keeps_other_certificates(old self, standard)

  if not @standards.has(standard) { fail Refusal.no_standard }
  @suspended.add(standard)
  reindex(edit @work_index, standard, @loans, @suspended, @fit_through)
}
