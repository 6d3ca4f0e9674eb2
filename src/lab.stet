// The lab's records, and the rules for changing them. Nothing here waits or reads the clock.
//
// The state machine doesn't roll a refused command back, so each method makes all of its checks
// before its first edit.
import bytes { Bytes }
import ./names { StandardName }
import ./refusal { Refusal }

const max_standards = 10_000

pub type Lab { pub readonly standards: Set<StandardName> = Set() }

pub Lab is Bytes

pub fn Lab.new() -> Lab { Lab {} }

pub fn Lab.add_standard(edit self, name: StandardName) {
  if @standards.has(name) { fail Refusal.exists }
  if @standards.size >= max_standards { fail Refusal.full }
  @standards.add(name)
}
