// Whether there's work.
part of lab

// An index that tells whether there's work, without a pass over the instruments.
data Backlog {
  // How many instruments on record need each standard.
  counts: Map<StandardName, Int> = Map(),
  // The date of each standard that's needed, and is neither out nor suspended.
  ready: Map<StandardName, time.Date?> = Map(),
}

spec fn count_needing(instruments: Map<InstrumentName, Instrument>, standard: StandardName) -> Int {
  instruments.values().count(instrument => instrument.standard == standard)
}

fn Backlog.count(self, standard: StandardName) -> Int { @counts.get(standard) else 0 }

spec fn Backlog.knows_only(self, standards: Set<StandardName>) -> Bool {
  (every standard, _ in @counts { standards.has(standard) })
    and every standard, _ in @ready { standards.has(standard) }
}

spec fn Lab.is_tallied(self, backlog: Backlog, standard: StandardName) -> Bool {
  count = backlog.count(standard)
  count == count_needing(@instruments, standard)
    and backlog.ready.has(standard)
      == (count > 0 and not @loans.has(standard) and not @suspended.has(standard))
    and if backlog.ready.get(standard) is some(last_day) { last_day == @fit_through.get(standard) }
}

// This is asked after every command, so it only goes through the instruments if there's no backlog.
pub fn Lab.has_work(self, today: Today) -> Bool {
  claim result == any _, instrument in @instruments { @is_free_and_fit(instrument.standard, today) }

  match @backlog {
    some(backlog) => backlog.ready.any((_, last_day) => not has_lapsed(last_day, today))
    none => @instruments.any((_, instrument) => @can_hand_out(instrument, today))
  }
}

// Does nothing if the lab already has a backlog.
pub fn Lab.build_backlog(edit self) {
  claim identical(self, Lab { ..old self, backlog: @backlog }) and @backlog is not none

  if @backlog is not none { return }
  var backlog = Backlog {}
  for _, instrument in @instruments {
    invariant every standard: StandardName {
      backlog.count(standard) + _rest.entry_list().count(left => left.value.standard == standard)
        == count_needing(@instruments, standard)
    }

    backlog.counts.increment(instrument.standard)
  }

  for standard in @standards {
    invariant every done in @standards { _rest.has(done) or @is_tallied(backlog, done) }

    @update_ready(edit backlog, standard)
  }

  @backlog = backlog
}

// A change to one standard, or to how many instruments need it, takes the backlog out of the lab
// first, and then passes it here to be put back.
fn Lab.update_backlog(edit self, take backlog: Backlog?, standard: StandardName, added: Int = 0) {
  proved require if backlog is some(stale) {
    @standards.has(standard)
      and stale.knows_only(@standards)
      and stale.count(standard) + added == count_needing(@instruments, standard)
      and every other in @standards { other == standard or @is_tallied(stale, other) }
  }

  var updated = backlog else return
  updated.counts[standard] = updated.count(standard) + added
  @update_ready(edit updated, standard)
  @backlog = updated
}

fn Lab.update_ready(self, edit backlog: Backlog, standard: StandardName) {
  if backlog.count(standard) > 0 and not @loans.has(standard) and not @suspended.has(standard) {
    backlog.ready[standard] = @fit_through.get(standard)
  } else {
    backlog.ready.swap_remove(standard)
  }
}
