// A sender's memory is saved in two records, so that it can be recovered from either.
import ./memory { Memory }
import ./names { Position }

pub type Record = intact(Memory) | missing | damaged

spec fn Record.contents(self) -> Memory {
  if self is :intact(memory) { memory } else { Memory.new() }
}

// Returns all that either record remembers, or none if there's no telling what was saved.
pub fn recover(first: Record, second: Record) -> Memory? {
  // Damage is never taken for a new sender, and one good record is enough.
  claim (result is not none)
    == (first is :intact(_) or second is :intact(_) or first is :missing and second is :missing)

  spec in_first = first.contents()
  spec in_second = second.contents()
  claim if result is some(memory) { memory.is_recovered_from(in_first, in_second) }
  claim if result is some(memory)
      and not in_first.overrules(in_second)
      and not in_second.overrules(in_first) {
    every n: Position {
      memory.fingerprints.get(n)
        == (in_first.fingerprints.get(n) else in_second.fingerprints.get(n))
    }
  }

  match (first, second) {
    (:intact(one), :intact(other)) if one.overrules(other) => copy one
    (:intact(one), :intact(other)) if other.overrules(one) => copy other
    (:intact(one), :intact(other)) => one.merged(other)
    (:intact(only), _) | (_, :intact(only)) => copy only
    (:missing, :missing) => Memory.new()
    else => none
  }
}

// A sender has no records until there's something to remember.
pub fn Record.is_up_to_date(self, memory: Memory) -> Bool {
  claim result == (self is not :damaged and @contents() == memory)

  match self {
    :intact(saved) => saved == memory
    :missing => memory == Memory.new()
    :damaged => false
  }
}
