// A sender's memory is saved in two records, so that it can be recovered from either.
import ./memory { Memory }
import ./names { Position }

pub type Record = intact(Memory, is_named: Bool) | missing | damaged

spec fn Record.contents(self) -> Memory {
  if self is :intact(memory, _) { memory } else { Memory.new() }
}

// Returns all that either record remembers, or none if there's no telling what was saved.
pub fn recover(first: Record, second: Record) -> Memory? {
  // Damage is never taken for a new sender, and one good record is enough.
  claim (result is not none)
    == (first is :intact(_, _)
      or second is :intact(_, _)
      or first is :missing and second is :missing)

  spec in_first = first.contents()
  spec in_second = second.contents()
  claim if result is some(memory) { memory.is_recovered_from(in_first, in_second) }
  claim if result is some(memory)
      and not in_first.overrules(in_second)
      and not in_second.overrules(in_first) {
    every n: Position {
      memory.fingerprints.get(n)
        == (in_first.fingerprints.get(n) else in_second.fingerprints.get(n))
    }
  }

  match (first, second) {
    (:intact(one, _), :intact(other, _)) if one.overrules(other) => copy one
    (:intact(one, _), :intact(other, _)) if other.overrules(one) => copy other
    (:intact(one, _), :intact(other, _)) => one.merged(other)
    (:intact(only, _), _) | (_, :intact(only, _)) => copy only
    (:missing, :missing) => Memory.new()
    else => none
  }
}

// A sender has no records until there's something to remember.
pub fn Record.is_up_to_date(self, memory: Memory) -> Bool {
  claim result == (self is not :damaged and @contents() == memory)

  match self {
    :intact(saved, _) => saved == memory
    :missing => memory == Memory.new()
    :damaged => false
  }
}
