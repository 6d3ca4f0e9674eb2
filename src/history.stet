// Each instrument's latest job, for as many instruments as there's room for.
must only panic explicitly

import bytes { Bytes }
import time
import ./names { InstrumentName, StandardName, Technician }

const max_jobs = 200_000

pub data Job {
  instrument: InstrumentName,
  standard: StandardName,
  technician: Technician,
  date: time.Date,
  number: Int,  // How many jobs were done before this one. Dates can tie, or even go back.
}

pub type History {
  pub readonly jobs: Map<InstrumentName, Job> = Map(),
  // Those in `jobs` that have been withdrawn since, even if they've then been added again.
  pub readonly withdrawn: Set<InstrumentName> = Set(),
  // The latest date of any job on each standard that was dropped to make room.
  pub readonly dropped_through: Map<StandardName, time.Date> = Map(),
  pub readonly next_number: Int = 0,
  // These find the oldest job without a pass over them all.
  by_number: Map<Int, InstrumentName> = Map(),
  first_number: Int = 0,
}
  claim @first_number <= @next_number
  claim every name, job in @jobs {
    job.instrument == name
      and @first_number <= job.number < @next_number
      and @by_number.get(job.number) == name
  }

  claim every number, name in @by_number { @jobs.get(name)?.number == number }
  claim every name in @withdrawn { @jobs.has(name) }

pub History is Bytes

pub fn History.new() -> History {
  claim result.jobs.is_empty() and result.dropped_through.is_empty()

  History {}
}

// Whether a job on that standard, from `since` or later, was dropped to make room.
pub fn History.has_dropped(self, standard: StandardName, since: time.Date) -> Bool {
  @dropped_through.get(standard) is some(latest) and since <= latest
}

// Makes this the instrument's job, and the newest of all. Only tests pass a `limit`.
pub fn History.remember(
  edit self,
  instrument: InstrumentName,
  standard: StandardName,
  technician: Technician,
  date: time.Date,
  limit: Int = max_jobs,
) {
  require limit > 0

  if not @jobs.has(instrument) and @jobs.size >= limit { @drop_oldest() }
  @forget(instrument)
  @jobs[instrument] = Job { instrument, standard, technician, date, number: @next_number }
  @by_number[@next_number] = instrument
  @next_number += 1
}

fn History.drop_oldest(edit self) {
  require not @jobs.is_empty()

  while not @by_number.has(@first_number) { @first_number += 1 }
  oldest = @jobs[@by_number[@first_number]]
  if not @has_dropped(oldest.standard, oldest.date) {
    @dropped_through[oldest.standard] = oldest.date
  }

  @forget(oldest.instrument)
}

fn History.forget(edit self, instrument: InstrumentName) {
  job = @jobs.swap_remove(instrument) else return
  @by_number.swap_remove(job.number)
  @withdrawn.swap_remove(instrument)
}

pub fn History.note_withdrawal(edit self, instrument: InstrumentName) {
  if @jobs.has(instrument) { @withdrawn.add(instrument) }
}

// The jobs on a standard, oldest first.
pub fn History.jobs_on(self, standard: StandardName) -> List<Job> {
  var found = @jobs.filter_map((_, job) => if job.standard == standard { job } else { none })
  found.sort_by_int(job => job.number)
  found
}
