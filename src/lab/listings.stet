// What the desk can look at, a page at a time.
part of lab

const page_size = 1_000

// Some of a listing's rows, and how many it has in all.
pub data Page<Row> { rows: List<Row>, total: Size }

fn page_of<Row: Copy + Owned>(rows: [Row], skip: Size) -> Page<Row> {
  Page { rows: copy rows[min(skip, rows.size)..].first_items(page_size), total: rows.size }
}

// The instruments that are waiting for a technician, most urgent first.
pub fn Lab.list_queue(self, skip: Size) -> Page<Instrument> {
  claim every i in 1..result.rows.size { not result.rows[i].is_ahead_of(result.rows[i - 1]) }
  claim every row in result.rows {
    @instruments.get(row.name) == row and not @is_on_a_bench(row.name)
  }

  claim result.rows.size == (result.total - skip).clamp(0, 1_000)

  // **If the queue fits on a page, nothing is missing from it.**
  claim if skip == 0 and result.total <= 1_000 {
    every name, instrument in @instruments { @is_on_a_bench(name) or result.rows.has(instrument) }
  }

  var waiting = @instruments.filter_map(
    (name, instrument) => if @loans.get(instrument.standard)?.instrument == name {
      none
    } else {
      instrument
    }
  )
  waiting.sort_by(instrument => instrument.rank())
  page_of(waiting, skip)
}

// A standard is free if it has no loan.
pub data Whereabouts { standard: StandardName, loan: Loan? }

// Where each standard is, in the order that they were added.
pub fn Lab.list_standards(self, skip: Size) -> Page<Whereabouts> {
  page_of(@standards.map(standard => Whereabouts { standard, loan: @loans.get(standard) }), skip)
}

pub data Certificate { standard: StandardName, fitness: Fitness, last_day: time.Date? }

// The earliest date comes first, and those with none come last. The sort is stable, so ties stay in
// the order that they were added.
pub fn Lab.list_certificates(self, skip: Size, today: time.Date) -> Page<Certificate> {
  var rows = @standards.map(standard => Certificate {
    standard,
    fitness: @fitness(standard, :on(today)),
    last_day: @fit_through.get(standard),
  })

  rows.sort_by(row => (row.last_day is none, row.last_day?.day_number() else 0))
  page_of(rows, skip)
}

// The remembered jobs on a standard, newest first, or none if there's no such standard.
pub fn Lab.trace(self, standard: StandardName, skip: Size) -> Page<Job>? {
  if not @standards.has(standard) { return none }
  var jobs = @history.jobs_where(job => job.standard == standard)
  jobs.reverse()
  page_of(jobs, skip)
}
