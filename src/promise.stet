// Proves "once, in order and never lost" for one sender, over any number of turns, failures, kills
// and power cuts. None of this is compiled.
//
// `Event` and `History.after` are all that it assumes of the disk, and only tests check those.
import ./memory { Memory }
import ./names { Position }
import ./protocol { Knowledge, Step }

// Holds after any events, and so at every moment.
pub proof fn is_kept(events: [Event]) {
  spec now = History.of(events)
  spec shown = now.disk.shown

  // The collector is shown each message at most once, and in order.
  claim is_increasing(shown)

  // No message is shown ahead of a gap, unless that was waived or is past its series' end.
  claim every n in shown {
    every earlier: Position {
      if earlier < n { shown.has(earlier) or now.disk.memory.skips(earlier) }
    }
  }

  // A message that has a receipt is still held or has been shown, and is never skipped.
  claim every n: Position {
    if now.disk.receipts.has(n) {
      (now.disk.held.has(n) or shown.has(n)) and not now.disk.memory.skips(n)
    }
  }

  // Once a turn has finished, only a gap keeps it from having been shown.
  claim every n: Position {
    if now.turn.is_finished() and now.disk.receipts.has(n) and not now.disk.has_gap_before(n) {
      shown.has(n)
    }
  }

  always_consistent(events)
}

spec fn is_increasing(positions: [Position]) -> Bool {
  every i in 0..positions.size {
    every j in i + 1..positions.size { positions[i] < positions[j] }
  }
}

// The sender's files, and all that the outside has ever seen of them.
pub spec data Disk {
  memory: Memory,
  held: SpecSet<Position>,
  hidden: SpecSet<Position>,    // These have a hidden name in the collection.
  removed: SpecSet<Position>,   // These were removed from held/, which isn't synced at once.
  receipts: SpecSet<Position>,  // These ever had a receipt.
  // Each name that appeared in the collection, whether or not it's still there.
  shown: List<Position>,
}

spec fn Disk.has_gap_before(self, n: Position) -> Bool {
  any earlier: Position {
    earlier < n and not @receipts.has(earlier) and not @memory.skips(earlier)
  }
}

spec fn Disk.after(self, step: Step) -> Disk {
  match step {
    :store(n) => Disk { ..self, held: @held.with_key(n) }
    :write_receipt(n) => Disk { ..self, receipts: @receipts.with_key(n) }
    :stage(all) => Disk { ..self, hidden: @hidden.union(all) }
    :save_memory(memory) => Disk { ..self, memory }
    :publish(n) if @hidden.has(n) => Disk {
      ..self,
      hidden: @hidden.without(n),
      shown: @shown + [n],
    }
    :publish(_) => self
    :remove_held(n) => Disk { ..self, held: @held.without(n), removed: @removed.with_key(n) }
  }
}

// A kill or a power cut during a step counts as its failure.
pub spec type Event =
  // The last turn is over, wherever it had got to. A power cut may have undone some removals.
  | turn_begins(brought_back: SpecSet<Position>)
  | step_succeeds(Step)
  | step_fails(Step, has_happened: Bool)
  // Staging can also fail partway, and leave any of its messages with or without a hidden name.
  | staging_fails(all: SpecSet<Position>, named: SpecSet<Position>)

pub spec data History { disk: Disk, turn: Knowledge }

spec fn History.after(self, event: Event) -> History {
  match event {
    :turn_begins(brought_back) => {
      held = @disk.held.union(@disk.removed.intersection(brought_back))
      History { disk: Disk { ..@disk, held }, turn: Knowledge.at_start(@disk.memory, held) }
    }
    :step_succeeds(step) if @turn.allows(step) => {
      History { disk: @disk.after(step), turn: @turn.after(step, true) }
    }
    :step_fails(step, has_happened) if @turn.allows(step) => {
      disk = if has_happened { @disk.after(step) } else { @disk }
      History { disk, turn: @turn.after(step, false) }
    }
    :staging_fails(all, named) if @turn.allows(:stage(all)) => {
      hidden = @disk.hidden.difference(all).union(all.intersection(named))
      History { disk: Disk { ..@disk, hidden }, turn: @turn.after(:stage(all), false) }
    }
    // src/steps.stet proves that no other step is tried.
    else => self
  }
}

// A new inbox, after these events.
spec fn History.of(events: [Event]) -> History {
  if events.last() is some(last) { return History.of(events[..events.size - 1]).after(last) }

  nothing = SpecSet<Position>()
  memory = Memory.new()
  History {
    disk: Disk {
      memory,
      held: nothing,
      hidden: nothing,
      removed: nothing,
      receipts: nothing,
      shown: [],
    },
    turn: Knowledge.at_start(memory, nothing),
  }
}

// The rest is the proof. After a failed save either memory may be on the disk, so both have to fit.
spec fn History.is_consistent(self) -> Bool {
  is_increasing(@disk.shown) and every n: Position {
    @disk.fits(@disk.memory, n) and @disk.fits(@turn.memory, n) and @is_knowledge_true(n)
  }
}

// A released message has either been shown, or has what the next turn needs to show it in order.
spec fn Disk.fits(self, memory: Memory, n: Position) -> Bool {
  if memory.released.covers(n) {
    is_pending = @hidden.has(n) and @held.has(n) and every earlier in @shown { earlier < n }
    is_done = @shown.has(n) and not @hidden.has(n)
    return (is_done or is_pending and not @removed.has(n))
      and memory.is_settled_before(n)
      and not memory.skips(n)
  }

  if @shown.has(n) or @removed.has(n) { return false }
  if @held.has(n) { not memory.skips(n) } else { not @receipts.has(n) }
}

spec fn History.is_knowledge_true(self, n: Position) -> Bool {
  is_released = @turn.memory.released.covers(n)
  (if @disk.memory.released.covers(n) { is_released })
    and (if @turn.is_saved and is_released { @disk.memory.released.covers(n) })
    and (if @disk.memory.skips(n) { @turn.memory.skips(n) })
    and (if @turn.held.has(n) { @disk.held.has(n) or @disk.shown.has(n) })
    and (if @disk.held.has(n) { @turn.held.has(n) or @turn.may_hold_more and not is_released })
    and (if @turn.staged.has(n) { is_released or @turn.held.has(n) and @disk.hidden.has(n) })
    and (if @turn.published.has(n) { @disk.shown.has(n) })
    and (if @disk.receipts.has(n) { @turn.has_received(n) })
}

proof fn stays_consistent(before: History, event: Event) {
  require before.is_consistent()
  claim before.after(event).is_consistent()
}

proof fn always_consistent(events: [Event]) {
  claim History.of(events).is_consistent()

  if events.last() is some(last) {
    always_consistent(events[..events.size - 1])
    stays_consistent(History.of(events[..events.size - 1]), last)
  }
}
