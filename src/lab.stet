// The lab's records, and the rules for changing them. Nothing here waits or reads the clock.
//
// The state machine doesn't roll a refused command back, so each method makes all of its checks
// before its first edit.
import bytes { Bytes }
import time
import ./names { InstrumentName, StandardName }
import ./refusal { Refusal }

const max_standards = 10_000
const max_instruments = 100_000
const page_size = 1_000

pub data Instrument {
  name: InstrumentName,
  standard: StandardName,
  deadline: time.Date,
  arrival: Int,  // How many instruments were added before this one.
}

// The lowest rank goes out first. It doesn't depend on today's date, since each day that passes
// brings every deadline nearer by the same amount.
fn Instrument.rank(self) -> (Int, Int) { (@deadline.day_number(), @arrival) }

pub type Lab {
  pub readonly standards: Set<StandardName> = Set(),
  pub readonly instruments: Map<InstrumentName, Instrument> = Map(),
  arrivals: Int = 0,
}

pub Lab is Bytes

pub fn Lab.new() -> Lab { Lab {} }

// ## The front desk

pub fn Lab.add_standard(edit self, name: StandardName) {
  if @standards.has(name) { fail Refusal.exists }
  if @standards.size >= max_standards { fail Refusal.full }
  @standards.add(name)
}

pub fn Lab.add_instrument(
  edit self,
  name: InstrumentName,
  standard: StandardName,
  deadline: time.Date,
) {
  if @instruments.has(name) { fail Refusal.exists }
  if not @standards.has(standard) { fail Refusal.no_standard }
  if @instruments.size >= max_instruments { fail Refusal.full }
  @instruments[name] = Instrument { name, standard, deadline, arrival: @arrivals }
  @arrivals += 1
}

// ## Listings

// Some of a listing's rows, and how many it has in all.
pub data Page<Row> { rows: List<Row>, total: Size }

fn page_of<Row: Copy + Owned>(rows: [Row], skip: Size) -> Page<Row> {
  Page { rows: copy rows[min(skip, rows.size)..].first_items(page_size), total: rows.size }
}

// The instruments that are waiting for a technician, most urgent first.
pub fn Lab.queue(self, skip: Size) -> Page<Instrument> {
  var waiting = @instruments.values()
  waiting.sort_by(instrument => instrument.rank())
  page_of(waiting, skip)
}
