// What a turn may do with a file that it has picked up from the spool. The claims on `Turn.receive`
// and `Turn.receive_end_notice` hold the code to these rules. None of this is compiled.
//
// In each rule, `self` is the turn as it was before that file.
part of turn

spec fn Turn.has_stored(self, position: Position) -> Bool {
  @held.has(position) or @memory.released.covers(position)
}

spec fn Turn.knows_of_reuse(self, position: Position) -> Bool {
  @memory.reused.covers(names.series_of(position))
}

// A receipt is only for a message that's stored. A text that doesn't match its number's
// fingerprint, or else the held one, gets none, so it's never removed.
spec fn Turn.may_give_receipt(self, name: Str, position: Position) -> Bool {
  (@has_stored(position) or Folders.store returned _)
    and if @memory.fingerprints.get(position) is some(kept) {
      last fingerprints.of_spooled(hashed) returned found and hashed.name == name and found == kept
    } else if @held.has(position) {
      last Folders.matches_held(_, compared, message) returned true
        and compared.name == name
        and message == @held_message(position)
    } else {
      not (@memory.released.covers(position) and @knows_of_reuse(position))
    }
}

// An awaited message is never refused. A released number is only refused in a series that's saved
// as reused, and not if its text matches.
spec fn Turn.may_refuse(self, position: Position) -> Bool {
  if not @memory.released.covers(position) {
    @memory.accounts_for(@held, position)
  } else if @knows_of_reuse(position) {
    Turn.compare(position: position) returned :different | :unknown
  } else {
    Turn.compare(position: position) returned :different
      and last Folders.save_memory(_, _, saved) returned _
      and saved.reused.covers(names.series_of(position))
  }
}

// Only a text that differs from a released one makes a series reused, and only its own.
spec fn Turn.may_save_reuse(self, position: Position, saved: Memory) -> Bool {
  @memory.released.covers(position)
    and (@memory.fingerprints.has(position) or @held.has(position))
    and Turn.compare(position: position) returned :different
    and saved.differs_only_in_reuse(@memory)
    and every n: Int {
      saved.reused.covers(n) == (@memory.reused.covers(n) or n == names.series_of(position))
    }
}

spec fn is_found_unchanged(name: Str) -> Bool {
  last Folders.still_has(_, checked) returned true and checked.name == name
}

// A file only leaves the spool once it has its reply.
spec fn may_remove(name: Str) -> Bool {
  is_found_unchanged(name) and Folders.write_receipt returned _
}

spec fn may_set_aside(name: Str, arrived: Message) -> Bool {
  is_found_unchanged(name) and Folders.write_refusal(message: arrived) returned _
}

spec fn has_replied_to(message: Message) -> Bool {
  Folders.write_receipt(message: message) returned _
    or Folders.write_refusal(message: message) returned _
}

pub spec fn has_left_spool(name: Str) -> Bool {
  Folders.remove_from_spool(name: name) returned _ or Folders.set_aside(name: name) returned _
}

// A file only stops counting as left once it has been taken out of the spool.
pub spec fn keeps_what_stays(left: InSpool, earlier: InSpool) -> Bool {
  every file in earlier.files { left.files.has(file) or has_left_spool(file.0) }
}
