// The order of the technicians who are waiting. It's kept here, and not by server/waiters, whose
// queues don't show a claim anyone but the first.
must only panic explicitly

import ./names { Technician }

// Whoever has waited longest is at the front.
pub type Line { pub readonly technicians: List<Technician> = [] }
  // **Nobody has two places.**
  claim every back in 0..@technicians.size {
    every front in 0..back { @technicians[front] != @technicians[back] }
  }

  claim every method { @keeps_order(old self) }
  claim every method except [leave] {
    every waiter in old @technicians { @technicians.has(waiter) }
  }

spec fn Line.is_ahead(self, one: Technician, other: Technician) -> Bool {
  @technicians.find(one) is some(front) and @technicians.find(other) is some(back) and front < back
}

// **Nobody gets ahead of a technician who is waiting, unless they were ahead already.**
pub spec fn Line.keeps_order(self, before: Line) -> Bool {
  every waiter in before.technicians {
    every other in @technicians {
      if @is_ahead(other, waiter) { before.is_ahead(other, waiter) }
    }
  }
}

pub fn Line.new() -> Line { Line {} }

pub fn Line.join(edit self, technician: Technician) {
  // **A newcomer goes to the back.**
  claim (old @technicians).has(technician) or @technicians == old @technicians + [technician]

  @technicians.push_unique(technician)
}

pub fn Line.leave(edit self, technician: Technician) {
  claim every other: Technician {
    @technicians.has(other) == (other != technician and (old @technicians).has(other))
  }

  if @technicians.find(technician) is some(at) { @technicians.remove(at) }
}

pub fn Line.is_first(self, technician: Technician) -> Bool {
  // **The first in line is the one with nobody ahead of them.**
  claim result
    == (@technicians.has(technician)
      and every other in @technicians { not @is_ahead(other, technician) })

  @technicians.first() == technician
}
