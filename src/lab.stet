// The lab's records, and the rules for changing them. Nothing here waits or reads the clock.
//
// The state machine doesn't roll a refused command back, so each method makes all of its checks
// before its first edit.
import bytes { Bytes }
import time
import ./names { InstrumentName, StandardName, Technician }
import ./refusal { Refusal }

const max_standards = 10_000
const max_instruments = 100_000
const page_size = 1_000

pub data Instrument {
  name: InstrumentName,
  standard: StandardName,
  deadline: time.Date,
  arrival: Int,  // How many instruments were added before this one.
}

// The lowest rank goes out first. It doesn't depend on today's date, since each day that passes
// brings every deadline nearer by the same amount.
fn Instrument.rank(self) -> (Int, Int) { (@deadline.day_number(), @arrival) }

// A standard that's out on a bench. `instrument` is none once that has been finished or put back.
pub data Loan { technician: Technician, instrument: InstrumentName? }

// What one technician has.
pub type Bench = idle | working(Instrument) | holding(StandardName)

// `instruments` has all that aren't finished, even those on a bench, so one that's put back keeps
// its place. A standard is free unless it's in `loans`.
pub type Lab {
  pub readonly standards: Set<StandardName> = Set(),
  pub readonly instruments: Map<InstrumentName, Instrument> = Map(),
  pub readonly loans: Map<StandardName, Loan> = Map(),
  arrivals: Int = 0,
}

pub Lab is Bytes

pub fn Lab.new() -> Lab { Lab {} }

// ## The front desk

pub fn Lab.add_standard(edit self, name: StandardName) {
  if @standards.has(name) { fail Refusal.exists }
  if @standards.size >= max_standards { fail Refusal.full }
  @standards.add(name)
}

pub fn Lab.add_instrument(
  edit self,
  name: InstrumentName,
  standard: StandardName,
  deadline: time.Date,
) {
  if @instruments.has(name) { fail Refusal.exists }
  if not @standards.has(standard) { fail Refusal.no_standard }
  if @instruments.size >= max_instruments { fail Refusal.full }
  @instruments[name] = Instrument { name, standard, deadline, arrival: @arrivals }
  @arrivals += 1
}

// ## The benches

pub fn Lab.bench(self, technician: Technician) -> Bench {
  for standard, loan in @loans {
    if loan.technician != technician { continue }
    name = loan.instrument else return :holding(standard)
    return :working(@instruments.get(name) else panic("an instrument on a bench is on record"))
  }

  :idle
}

// This also rules out an instrument that's on a bench, since its standard is there with it.
fn Lab.can_hand_out(self, instrument: Instrument) -> Bool { not @loans.has(instrument.standard) }

pub fn Lab.has_work(self) -> Bool {
  @instruments.any((_, instrument) => @can_hand_out(instrument))
}

fn Lab.most_urgent(self) -> Instrument? {
  var best: Instrument? = none
  for _, instrument in @instruments {
    if best is some(rival) and rival.rank() <= instrument.rank() { continue }
    if @can_hand_out(instrument) { best = instrument }
  }

  best
}

// Gives a technician the most urgent instrument whose standard is free, and reserves that standard.
// Returns none if there's no such instrument.
pub fn Lab.hand_out(edit self, technician: Technician) -> Instrument? {
  if @bench(technician) is not :idle { fail Refusal.busy }
  instrument = try @most_urgent()
  @loans[instrument.standard] = Loan { technician, instrument: instrument.name }
  instrument
}

// Takes an unfinished instrument off its bench, and back into the queue. The standard stays out.
pub fn Lab.put_back(edit self, technician: Technician, name: InstrumentName) {
  instrument = @instruments.get(name) else fail Refusal.not_yours
  if @loans.get(instrument.standard) != Loan { technician, instrument: name } {
    fail Refusal.not_yours
  }

  @loans[instrument.standard] = Loan { technician, instrument: none }
}

// Takes a finished instrument off its bench, and off the records. The standard stays out.
pub fn Lab.finish(edit self, technician: Technician, name: InstrumentName) {
  @put_back(technician, name)
  @instruments.swap_remove(name)
}

pub fn Lab.return_standard(edit self, technician: Technician, standard: StandardName) {
  loan = @loans.get(standard) else fail Refusal.not_yours
  if loan.technician != technician { fail Refusal.not_yours }
  if loan.instrument is not none { fail Refusal.unfinished }
  @loans.swap_remove(standard)
}

// ## Listings

// Some of a listing's rows, and how many it has in all.
pub data Page<Row> { rows: List<Row>, total: Size }

fn page_of<Row: Copy + Owned>(rows: [Row], skip: Size) -> Page<Row> {
  Page { rows: copy rows[min(skip, rows.size)..].first_items(page_size), total: rows.size }
}

// The instruments that are waiting for a technician, most urgent first.
pub fn Lab.queue(self, skip: Size) -> Page<Instrument> {
  var waiting = @instruments.filter_map(
    (name, instrument) => if @loans.get(instrument.standard)?.instrument == name {
      none
    } else {
      instrument
    }
  )
  waiting.sort_by(instrument => instrument.rank())
  page_of(waiting, skip)
}

// A standard is free if it has no loan.
pub data Whereabouts { standard: StandardName, loan: Loan? }

// Where each standard is, in the order that they were added.
pub fn Lab.whereabouts(self, skip: Size) -> Page<Whereabouts> {
  page_of(@standards.map(standard => Whereabouts { standard, loan: @loans.get(standard) }), skip)
}
