// A sender's memory is saved in two records, so that it can be recovered from either.
import ./memory { Decoded, Memory }
import ./names { Position }

pub type Record = intact(Decoded) | missing | damaged

spec fn Record.contents(self) -> Memory {
  if self is :intact(found) { found.memory } else { Memory.new() }
}

fn combine(one: Memory, other: Memory) -> Memory {
  if one.overrules(other) { return copy one }
  if other.overrules(one) { copy other } else { one.merged(other) }
}

// Returns all that either record remembers, or none if there's no telling what was saved.
pub fn recover(first: Record, second: Record) -> Memory? {
  // Damage is never taken for a new sender, and one good record is enough.
  claim (result is not none)
    == (first is :intact(_) or second is :intact(_) or first is :missing and second is :missing)

  spec in_first = first.contents()
  spec in_second = second.contents()
  claim if result is some(memory) { memory.is_recovered_from(in_first, in_second) }
  claim if result is some(memory)
      and not in_first.overrules(in_second)
      and not in_second.overrules(in_first) {
    every n: Position {
      memory.fingerprints.get(n)
        == (in_first.fingerprints.get(n) else in_second.fingerprints.get(n))
    }
  }

  match (first, second) {
    (:intact(one), :intact(other)) => combine(one.memory, other.memory)
    (:intact(only), _) | (_, :intact(only)) => copy only.memory
    (:missing, :missing) => Memory.new()
    else => none
  }
}

// A sender has no records until there's something to remember.
pub fn Record.is_up_to_date(self, memory: Memory) -> Bool {
  claim result == (self is not :damaged and @contents() == memory)

  match self {
    :intact(found) => found.memory == memory
    :missing => memory == Memory.new()
    :damaged => false
  }
}

// Any sender would believe a record that names none, so that's saved again even if it's up to date.
pub fn Record.needs_name(self) -> Bool {
  claim result == (self is :intact(Decoded { is_named: false, .. }))

  self is :intact(found) and not found.is_named
}
