// REDO, which calls back the work that was done on a bad standard.
part of lab

// Its remembered job used the standard on or after `since`, and it doesn't stand withdrawn.
pub spec fn Lab.calls_back(
  self,
  name: InstrumentName,
  standard: StandardName,
  since: time.Date,
) -> Bool {
  @history.jobs.get(name) is some(job)
    and job.standard == standard
    and job.date >= since
    and (@instruments.has(name) or not @history.withdrawn.has(name))
}

pub spec fn Lab.count_called_back(self, standard: StandardName, since: time.Date) -> Int {
  @history.jobs.values().count(job => @calls_back(job.instrument, standard, since))
}

pub spec fn Lab.accepts_redo(self, standard: StandardName, since: time.Date, today: Today) -> Bool {
  additions = @history.jobs.values().count(
    job => @calls_back(job.instrument, standard, since) and not @instruments.has(job.instrument)
  )
  (if today is :on(day) { since <= day })
    and @standards.has(standard)
    and not @history.has_dropped(standard, since)
    and @instruments.size + additions <= 100_000
}

// **Every instrument that should be called back is on record and due by the deadline, and no other
// has changed.**
pub spec fn Lab.has_called_back(
  self,
  before: Lab,
  standard: StandardName,
  since: time.Date,
  deadline: time.Date,
) -> Bool {
  every name: InstrumentName {
    if before.calls_back(name, standard, since) {
      @instruments.get(name) is some(instrument) and instrument.deadline <= deadline
    } else {
      @instruments.get(name) == before.instruments.get(name)
    }
  }
}

// **One that was on record stays as it was, but for a deadline that's brought forward.**
spec fn Lab.has_only_brought_forward(self, before: Lab, deadline: time.Date) -> Bool {
  every name, was in before.instruments {
    @instruments.get(name) == was
      or (deadline < was.deadline and @instruments.get(name) == Instrument { ..was, deadline })
  }
}

// **The others get that standard and deadline, and rank as newly added.**
spec fn Lab.has_added_as_new(
  self,
  before: Lab,
  standard: StandardName,
  deadline: time.Date,
) -> Bool {
  every name, added in @instruments {
    before.instruments.has(name)
      or (added.standard == standard
        and added.deadline == deadline
        and added.arrival >= before.arrivals)
  }
}

// Of two instruments that have arrived since `before`, the one with the older job arrived first.
spec fn Lab.has_added_oldest_first(self, before: Lab) -> Bool {
  every name, added in @instruments {
    every other_name, other in @instruments {
      if added.arrival >= before.arrivals
          and other.arrival >= before.arrivals
          and before.history.jobs.get(name) is some(job)
          and before.history.jobs.get(other_name) is some(other_job)
          and job.number < other_job.number {
        added.arrival < other.arrival
      }
    }
  }
}

// **Any work on that standard has to start over, and every bench is otherwise as it was `before`.**
pub spec fn Lab.has_marked_start_over(self, before: Lab, standard: StandardName) -> Bool {
  every other: StandardName {
    if other == standard and before.loans.get(other) is some(was) and was.instrument is not none {
      @loans.get(other) == Loan { ..was, must_start_over: true }
    } else {
      @loans.get(other) == before.loans.get(other)
    }
  }
}

// Suspends a standard, has any work that's under way on it start over, and calls back what it was
// used on from `since`. Returns how many it called back.
pub fn Lab.redo(
  edit self,
  standard: StandardName,
  since: time.Date,
  deadline: time.Date,
  today: Today,
) -> Size {
  claim succeeds == (old self).accepts_redo(standard, since, today)
  claim if fails { identical(self, old self) }
  claim if succeeds {
    @suspended.has(standard) and @has_called_back(old self, standard, since, deadline)
  }

  claim if succeeds and today is not :old_log {
    @has_marked_start_over(old self, standard)
  } else {
    identical(@loans, old @loans)
  }

  claim @keeps_other_certificates(old self, standard)
  claim if succeeds { result == (old self).count_called_back(standard, since) }
  claim @has_only_brought_forward(old self, deadline)
  claim @has_added_as_new(old self, standard, deadline)
  claim @has_added_oldest_first(old self)

  @check_redo(standard, since, today)
  count = @call_back(standard, since, deadline)
  @suspend(standard)
  if today is not :old_log { @mark_start_over(standard) }
  count
}

// Refuses with the first reason that applies, in the order that NOTES.md gives.
fn Lab.check_redo(self, standard: StandardName, since: time.Date, today: Today) {
  match today {
    :on(day) => if day < since { fail Refusal.in_future }
    :old_log => {}
  }

  if not @standards.has(standard) { fail Refusal.no_standard }
  if @history.has_dropped(standard, since) { fail Refusal.too_old }

  additions = @history.jobs.count(
    (name, job) => @should_call_back(job, standard, since) and not @instruments.has(name)
  )
  if additions > max_instruments - @instruments.size { fail Refusal.full }
}

fn Lab.mark_start_over(edit self, standard: StandardName) {
  edit loan = @loans.get(standard) else return
  loan.must_start_over = loan.instrument is not none
}

// Makes each instrument that should be called back due by the deadline, and returns how many there
// are.
fn Lab.call_back(edit self, standard: StandardName, since: time.Date, deadline: time.Date) -> Size {
  proved require @standards.has(standard)
  claim @has_called_back(old self, standard, since, deadline)
  claim result == (old self).count_called_back(standard, since)
  claim @has_only_brought_forward(old self, deadline)
  claim @has_added_as_new(old self, standard, deadline)
  claim @has_added_oldest_first(old self)
  claim identical(@loans, old @loans)

  size_before = @instruments.size
  jobs = @history.jobs_where(job => @should_call_back(job, standard, since))
  for at, job in jobs {
    invariant every done in jobs[..at] {
      @instruments.get(done.instrument) is some(due) and due.deadline <= deadline
    }

    invariant every other: InstrumentName {
      (old self).calls_back(other, standard, since)
        or @instruments.get(other) == (old @instruments).get(other)
    }

    invariant every other, due in @instruments {
      due.arrival < old @arrivals or any done in jobs[..at] { done.instrument == other }
    }

    invariant @has_added_oldest_first(old self)
    invariant every other: StandardName {
      count_needing(@instruments, other) - count_needing(old @instruments, other)
        == if other == standard { @instruments.size - size_before } else { 0 }
    }

    if edit @instruments.get(job.instrument) is some(instrument) {
      if deadline < instrument.deadline { instrument.deadline = deadline }
    } else {
      put_on_record(edit @instruments, edit @arrivals, job.instrument, standard, deadline)
    }
  }

  added = @instruments.size - size_before
  reindex(edit @work_index, standard, @loans, @suspended, @fit_through, added)
  jobs.size
}

fn Lab.should_call_back(self, job: Job, standard: StandardName, since: time.Date) -> Bool {
  if job.standard != standard or job.date < since { return false }
  is_withdrawn = @history.withdrawn.has(job.instrument) and not @instruments.has(job.instrument)
  not is_withdrawn
}
