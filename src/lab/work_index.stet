// Tells whether there's work without a pass over the instruments, since that's asked after every
// command.
part of lab

data WorkIndex {
  // How many instruments on record need each standard.
  counts: Map<StandardName, Int> = Map(),
  // The date of each standard that's needed, and is neither out nor suspended.
  ready: Map<StandardName, time.Date?> = Map(),
}

fn WorkIndex.count(self, standard: StandardName) -> Int { @counts.get(standard) else 0 }

spec fn count_needing(instruments: Map<InstrumentName, Instrument>, standard: StandardName) -> Int {
  instruments.values().count(instrument => instrument.standard == standard)
}

spec fn WorkIndex.knows_only(self, standards: Set<StandardName>) -> Bool {
  (every standard, _ in @counts { standards.has(standard) })
    and every standard, _ in @ready { standards.has(standard) }
}

// What the index says about that standard is true.
spec fn Lab.is_indexed(self, index: WorkIndex, standard: StandardName) -> Bool {
  count = index.count(standard)
  count == count_needing(@instruments, standard)
    and index.ready.has(standard)
      == (count > 0 and not @loans.has(standard) and not @suspended.has(standard))
    and if index.ready.get(standard) is some(last_day) { last_day == @fit_through.get(standard) }
}

pub fn Lab.has_work(self, today: Today) -> Bool {
  claim result == any _, instrument in @instruments { @is_free_and_fit(instrument.standard, today) }

  match @work_index {
    some(index) => index.ready.any((_, last_day) => not has_lapsed(last_day, today))
    none => @instruments.any((_, instrument) => @can_hand_out(instrument, today))
  }
}

// Does nothing if the lab already has its index.
pub fn Lab.build_work_index(edit self) {
  claim identical(self, Lab { ..old self, work_index: @work_index }) and @work_index is not none

  if @work_index is not none { return }
  var index = WorkIndex {}
  for _, instrument in @instruments {
    invariant every standard: StandardName {
      index.count(standard) + _rest.entry_list().count(left => left.value.standard == standard)
        == count_needing(@instruments, standard)
    }

    index.counts.increment(instrument.standard)
  }

  for standard in @standards {
    invariant every done in @standards { _rest.has(done) or @is_indexed(index, done) }

    index.update_ready(standard, @loans, @suspended, @fit_through)
  }

  @work_index = index
}

// Brings the index up to date after a change to a standard, or to how many instruments need it.
//
// It takes the lab's fields and not the lab, because a Lab can't be passed to any function while
// one of its claims is false, as the one about the index is until this returns.
fn reindex(
  edit work_index: WorkIndex?,
  standard: StandardName,
  loans: Map<StandardName, Loan>,
  suspended: Set<StandardName>,
  fit_through: Map<StandardName, time.Date>,
  added: Int = 0,
) {
  proved require if work_index is some(stale) {
    0 <= stale.count(standard) + added <= Int.max_value()
  }

  edit index = work_index else return
  index.counts[standard] = index.count(standard) + added
  index.update_ready(standard, loans, suspended, fit_through)
}

fn WorkIndex.update_ready(
  edit self,
  standard: StandardName,
  loans: Map<StandardName, Loan>,
  suspended: Set<StandardName>,
  fit_through: Map<StandardName, time.Date>,
) {
  if @count(standard) > 0 and not loans.has(standard) and not suspended.has(standard) {
    @ready[standard] = fit_through.get(standard)
  } else {
    @ready.swap_remove(standard)
  }
}
