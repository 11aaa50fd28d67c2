// Proves "once, in order and never lost" for one sender, over any number of turns, failures, kills,
// power cuts and spoiled records. None of this is compiled.
//
// `Event` and `History.after` are all that it assumes of the disk, and only tests check those.
import ./memory { Memory }
import ./names { Position }
import ./protocol { Knowledge, Step }

// Holds after any events, and so at every moment.
pub proof fn is_kept(events: [Event]) {
  spec now = History.of(events)
  spec shown = now.disk.shown

  // The collector is shown each message at most once, and in order.
  claim is_increasing(shown)

  // No message is shown ahead of a gap, unless that was waived or is past its series' end.
  claim every n in shown {
    every earlier: Position {
      if earlier < n { shown.has(earlier) or now.disk.skips(earlier) }
    }
  }

  // A message that has been shown is in both records, unless one is waiting for its repair.
  claim every n in shown {
    every side: Side {
      now.disk.spoiled == side or now.disk.record(side).released.covers(n)
    }
  }

  // A message that has a receipt is still held or has been shown, and is never skipped.
  claim every n: Position {
    if now.disk.receipts.has(n) {
      (now.disk.held.has(n) or shown.has(n)) and not now.disk.skips(n)
    }
  }

  // Once a turn has finished, only a gap keeps it from having been shown.
  claim every n: Position {
    if now.turn.is_finished() and now.disk.receipts.has(n) and not now.disk.has_gap_before(n) {
      shown.has(n)
    }
  }

  always_consistent(events)
}

spec fn is_increasing(positions: [Position]) -> Bool {
  every i in 0..positions.size {
    every j in i + 1..positions.size { positions[i] < positions[j] }
  }
}

pub type Side = memory | mirror

// The sender's files, and all that the outside has ever seen of them.
pub spec data Disk {
  // A record that's missing or damaged counts as a new memory, as it does in `records.recover`.
  memory: Memory,
  mirror: Memory,
  spoiled: Side?,  // This record was lost, damaged or rolled back, and hasn't been put right.
  held: SpecSet<Position>,
  hidden: SpecSet<Position>,    // These have a hidden name in the collection.
  removed: SpecSet<Position>,   // These were removed from held/, which isn't synced at once.
  receipts: SpecSet<Position>,  // These ever had a receipt.
  // Each name that appeared in the collection, whether or not it's still there.
  shown: List<Position>,
}

spec fn Disk.record(self, side: Side) -> Memory {
  if side is :memory { @memory } else { @mirror }
}

spec fn Disk.other_record(self, side: Side) -> Memory {
  if side is :memory { @mirror } else { @memory }
}

spec fn Disk.with_record(self, side: Side, contents: Memory, spoiled: Side?) -> Disk {
  match side {
    :memory => Disk { ..self, memory: contents, spoiled }
    :mirror => Disk { ..self, mirror: contents, spoiled }
  }
}

spec fn Disk.skips(self, n: Position) -> Bool { @memory.skips(n) or @mirror.skips(n) }

spec fn Disk.has_gap_before(self, n: Position) -> Bool {
  any earlier: Position {
    earlier < n and not @receipts.has(earlier) and not @skips(earlier)
  }
}

spec fn Disk.after(self, step: Step) -> Disk {
  match step {
    :store(n) => Disk { ..self, held: @held.with_key(n) }
    :write_receipt(n) => Disk { ..self, receipts: @receipts.with_key(n) }
    :stage(all) => Disk { ..self, hidden: @hidden.union(all) }
    :save_memory(memory) => Disk { ..self, memory, mirror: memory, spoiled: none }
    :publish(n) if @hidden.has(n) => Disk {
      ..self,
      hidden: @hidden.without(n),
      shown: @shown + [n],
    }
    :publish(_) => self
    :remove_held(n) => Disk { ..self, held: @held.without(n), removed: @removed.with_key(n) }
  }
}

// A kill or a power cut during a step counts as its failure.
pub spec type Event =
  // The last turn is over, wherever it had got to. A power cut may have undone some removals.
  | turn_begins(loaded: Memory, brought_back: SpecSet<Position>)
  | step_succeeds(Step)
  | step_fails(Step, has_happened: Bool)
  // Staging can also fail partway, and leave any of its messages with or without a hidden name.
  | staging_fails(all: SpecSet<Position>, named: SpecSet<Position>)
  // So can a save, after writing just one record.
  | saving_fails(Memory, written: Side)
  // At any moment, so long as the other record isn't spoiled too.
  | record_is_spoiled(Side, left: Memory)

pub spec data History { disk: Disk, turn: Knowledge }

spec fn History.after(self, event: Event) -> History {
  match event {
    :turn_begins(loaded, brought_back) if loaded.is_union_of(@disk.memory, @disk.mirror) => {
      held = @disk.held.union(@disk.removed.intersection(brought_back))
      spoiled = if @disk.memory == @disk.mirror { none } else { @disk.spoiled }
      History { disk: Disk { ..@disk, held, spoiled }, turn: Knowledge.at_start(loaded, held) }
    }
    :step_succeeds(step) if @turn.allows(step) => {
      History { disk: @disk.after(step), turn: @turn.after(step, true) }
    }
    :step_fails(step, has_happened) if @turn.allows(step) => {
      disk = if has_happened { @disk.after(step) } else { @disk }
      History { disk, turn: @turn.after(step, false) }
    }
    :staging_fails(all, named) if @turn.allows(:stage(all)) => {
      hidden = @disk.hidden.difference(all).union(all.intersection(named))
      History { disk: Disk { ..@disk, hidden }, turn: @turn.after(:stage(all), false) }
    }
    :saving_fails(next, written) if @turn.allows(:save_memory(next)) => {
      spoiled = if @disk.spoiled == written { none } else { @disk.spoiled }
      History {
        disk: @disk.with_record(written, next, spoiled),
        turn: @turn.after(:save_memory(next), false),
      }
    }
    :record_is_spoiled(side, left)
        if (@disk.spoiled else side) == side and @disk.other_record(side).includes(left) => {
      History { ..self, disk: @disk.with_record(side, left, side) }
    }
    // src/steps.stet proves that no other step is tried.
    else => self
  }
}

// A new inbox, after these events.
spec fn History.of(events: [Event]) -> History {
  if events.last() is some(last) { return History.of(events[..events.size - 1]).after(last) }

  nothing = SpecSet<Position>()
  memory = Memory.new()
  History {
    disk: Disk {
      memory,
      mirror: memory,
      spoiled: none,
      held: nothing,
      hidden: nothing,
      removed: nothing,
      receipts: nothing,
      shown: [],
    },
    turn: Knowledge.at_start(memory, nothing),
  }
}

// The rest is the proof. A turn may come to rely on either record alone, or on what it failed to
// save, so each of those has to fit.
spec fn History.is_consistent(self) -> Bool {
  is_increasing(@disk.shown) and every n: Position {
    @is_record_sound(:memory, n)
      and @is_record_sound(:mirror, n)
      and @disk.fits(@turn.memory, n)
      and @is_knowledge_true(n)
  }
}

spec fn History.is_record_sound(self, side: Side, n: Position) -> Bool {
  record = @disk.record(side)
  if @disk.spoiled == side { return knows_as_much(@disk.other_record(side), record, n) }
  @disk.fits(record, n)
    and knows_as_much(@turn.memory, record, n)
    and (if @turn.is_saved and @turn.memory.released.covers(n) { record.released.covers(n) })
}

spec fn knows_as_much(newer: Memory, older: Memory, n: Position) -> Bool {
  (if older.released.covers(n) { newer.released.covers(n) })
    and (if older.skips(n) { newer.skips(n) })
}

// A released message has either been shown, or has what the next turn needs to show it in order.
spec fn Disk.fits(self, memory: Memory, n: Position) -> Bool {
  if memory.released.covers(n) {
    is_pending = @hidden.has(n) and @held.has(n) and every earlier in @shown { earlier < n }
    is_done = @shown.has(n) and not @hidden.has(n)
    return (is_done or is_pending and not @removed.has(n))
      and memory.is_settled_before(n)
      and not memory.skips(n)
  }

  if @shown.has(n) or @removed.has(n) { return false }
  if @held.has(n) { not memory.skips(n) } else { not @receipts.has(n) }
}

spec fn History.is_knowledge_true(self, n: Position) -> Bool {
  is_released = @turn.memory.released.covers(n)
  (if @turn.held.has(n) { @disk.held.has(n) or @disk.shown.has(n) })
    and (if @disk.held.has(n) { @turn.held.has(n) or @turn.may_hold_more and not is_released })
    and (if @turn.staged.has(n) { is_released or @turn.held.has(n) and @disk.hidden.has(n) })
    and (if @turn.published.has(n) { @disk.shown.has(n) })
    and (if @disk.receipts.has(n) { @turn.has_received(n) })
}

proof fn stays_consistent(before: History, event: Event) {
  require before.is_consistent()
  claim before.after(event).is_consistent()
}

proof fn always_consistent(events: [Event]) {
  claim History.of(events).is_consistent()

  if events.last() is some(last) {
    always_consistent(events[..events.size - 1])
    stays_consistent(History.of(events[..events.size - 1]), last)
  }
}
