// Each instrument's latest job, for as many instruments as there's room for.
must only panic explicitly

import bytes { Bytes }
import time
import ./names { InstrumentName, StandardName, Technician }

const max_jobs = 200_000

pub data Job {
  instrument: InstrumentName,
  standard: StandardName,
  technician: Technician,
  date: time.Date,
  number: Int,  // How many jobs were done before this one. Dates can tie, or even go back.
}

pub type History {
  pub readonly jobs: Map<InstrumentName, Job> = Map(),
  // Those in `jobs` that have been withdrawn since, even if they've then been added again.
  pub readonly withdrawn: Set<InstrumentName> = Set(),
  // The latest date of any job on each standard that was dropped to make room.
  pub readonly dropped_through: Map<StandardName, time.Date> = Map(),
  pub readonly next_number: Int = 0,
  // These find the oldest job without a pass over them all.
  by_number: Map<Int, InstrumentName> = Map(),
  first_number: Int = 0,
}
  claim @first_number <= @next_number
  claim every name, job in @jobs {
    job.instrument == name
      and @first_number <= job.number < @next_number
      and @by_number.get(job.number) == name
  }

  claim every number, name in @by_number { @jobs.get(name)?.number == number }
  claim every name in @withdrawn { @jobs.has(name) }

pub History is Bytes

pub fn History.new() -> History {
  claim result.jobs.is_empty() and result.dropped_through.is_empty()

  History {}
}

// Whether a job on that standard, from `since` or later, was dropped to make room.
pub fn History.has_dropped(self, standard: StandardName, since: time.Date) -> Bool {
  claim result == any on, date in @dropped_through { on == standard and date >= since }

  @dropped_through.get(standard) is some(latest) and since <= latest
}

// The instrument's job is the newest, and hasn't been withdrawn since.
pub spec fn History.ends_with(
  self,
  instrument: InstrumentName,
  standard: StandardName,
  technician: Technician,
  date: time.Date,
) -> Bool {
  @jobs.get(instrument) is some(job)
    and job.standard == standard
    and job.technician == technician
    and job.date == date
    and not @withdrawn.has(instrument)
    and every name, other in @jobs { name == instrument or other.number < job.number }
}

// **Every other job is as it was `before`, unless it was the oldest in a full history, and is known
// to have been dropped.**
pub spec fn History.keeps_other_jobs(
  self,
  before: History,
  instrument: InstrumentName,
  limit: Int,
) -> Bool {
  (every name, job in @jobs {
    name == instrument
      or (before.jobs.get(name) == job and @withdrawn.has(name) == before.withdrawn.has(name))
  })
    and every name, job in before.jobs {
      @jobs.has(name)
        or (before.jobs.size >= limit
          and not before.jobs.has(instrument)
          and @has_dropped(job.standard, job.date)
          and every _, other in before.jobs { job.number <= other.number })
    }
}

// **What's known to have been dropped stays so, and only grows by a job that has just gone.**
pub spec fn History.tracks_drops(self, before: History) -> Bool {
  (every standard, date in before.dropped_through { @has_dropped(standard, date) })
    and every standard, date in @dropped_through {
      before.dropped_through.get(standard) == date or any name, job in before.jobs {
        not @jobs.has(name) and job.standard == standard and job.date == date
      }
    }
}

// Makes this the instrument's job, and the newest of all. Only tests pass a `limit`.
pub fn History.remember(
  edit self,
  instrument: InstrumentName,
  standard: StandardName,
  technician: Technician,
  date: time.Date,
  limit: Int = max_jobs,
) {
  require limit > 0
  claim @ends_with(instrument, standard, technician, date)
  claim @keeps_other_jobs(old self, instrument, limit)
  claim @tracks_drops(old self)
  claim @jobs.size <= max(old @jobs.size, limit)

  if not @jobs.has(instrument) and @jobs.size >= limit { @drop_oldest() }
  @forget(instrument)
  @jobs[instrument] = Job { instrument, standard, technician, date, number: @next_number }
  @by_number[@next_number] = instrument
  @next_number += 1
}

fn History.drop_oldest(edit self) {
  require not @jobs.is_empty()

  while not @by_number.has(@first_number) { @first_number += 1 }
  oldest = @jobs[@by_number[@first_number]]
  if not @has_dropped(oldest.standard, oldest.date) {
    @dropped_through[oldest.standard] = oldest.date
  }

  @forget(oldest.instrument)
}

fn History.forget(edit self, instrument: InstrumentName) {
  job = @jobs.swap_remove(instrument) else return
  @by_number.swap_remove(job.number)
  @withdrawn.swap_remove(instrument)
}

pub fn History.note_withdrawal(edit self, instrument: InstrumentName) {
  claim @withdrawn.has(instrument) == @jobs.has(instrument)
  claim every other: InstrumentName {
    other == instrument or @withdrawn.has(other) == (old @withdrawn).has(other)
  }

  if @jobs.has(instrument) { @withdrawn.add(instrument) }
}

// The jobs that pass a test, oldest first.
pub fn History.jobs_where(self, is_wanted: pure fn(Job) -> Bool) -> List<Job> {
  claim result.size == @jobs.values().count(job => is_wanted(job))
  claim every job in result { @jobs.get(job.instrument) == job and is_wanted(job) }
  claim every _, job in @jobs { not is_wanted(job) or result.has(job) }
  claim every later in 0..result.size {
    every earlier in 0..later { result[earlier].number <= result[later].number }
  }

  var found = @jobs.filter_map((_, job) => if is_wanted(job) { job } else { none })
  found.sort_by_int(job => job.number)
  found
}
