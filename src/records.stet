// A sender's memory is saved in two records, so that it can be recovered from either.
import ./memory { Memory }

pub type Record = intact(Memory) | missing | damaged

// Returns all that either record remembers, or none if there's no telling what was saved.
pub fn recover(first: Record, second: Record) -> Memory? {
  match (first, second) {
    (:intact(one), :intact(other)) => one.merged(other)
    (:intact(only), _) | (_, :intact(only)) => copy only
    (:missing, :missing) => Memory.new()
    else => none
  }
}

// A sender has no records until there's something to remember.
pub fn Record.is_up_to_date(self, memory: Memory) -> Bool {
  match self {
    :intact(saved) => saved == memory
    :missing => memory == Memory.new()
    :damaged => false
  }
}
