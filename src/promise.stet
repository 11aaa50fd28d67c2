// Proves "once, in order and never lost" for one sender, over any number of turns, failures, kills,
// power cuts, spoiled records and take-backs. None of this is compiled.
//
// `Event` and `History.after` are all that it assumes of the disk, and only tests check those.
import ./memory { Memory, is_unused_in }
import ./names { FileType, Position, TakeBack }
import ./protocol { Knowledge, Step, is_in_time }

// Holds after any events, and so at every moment.
pub proof fn is_kept(events: [Event]) {
  spec now = History.of(events)
  spec shown = now.disk.shown

  // The collector is shown each message at most once, and in order.
  claim is_increasing(shown)

  // No message is shown ahead of a gap, unless that was waived or is past its series' end.
  claim every n in shown {
    every earlier: Position {
      if earlier < n { shown.has(earlier) or now.disk.skips(earlier) }
    }
  }

  // A message that has been shown is in both records, unless one is waiting for its repair.
  claim every n in shown {
    every side: Side {
      now.disk.spoiled == side or now.disk.record(side).released.covers(n)
    }
  }

  // A message that has a receipt is still held or has been shown, and is never skipped.
  claim every n: Position {
    if now.disk.receipts.has(n) {
      (now.disk.held.has(n) or shown.has(n)) and not now.disk.skips(n)
    }
  }

  // Once a turn has finished, only a gap keeps it from having been shown.
  claim every n: Position {
    if now.turn.is_finished() and now.disk.receipts.has(n) and not now.disk.has_gap_before(n) {
      shown.has(n)
    }
  }

  always_consistent(events)
}

// Whatever happens next, after any events, only an order takes a message back, and it stays so.
pub proof fn messages_are_taken_back_exactly(events: [Event], event: Event) {
  spec now = History.of(events)
  spec next = now.after(event)

  // A receipt stands until there's an order that names its message.
  claim every n: Position {
    if now.disk.receipts.has(n) { next.disk.receipts.has(n) or now.disk.rejects(n) }
  }

  // Unless it has been shown, a message only leaves held/ by an order, after its sender was told.
  claim every n: Position {
    if now.disk.held.has(n) and not next.disk.held.has(n) and not now.disk.shown.has(n) {
      now.disk.rejects(n) and now.turn.revoked.has(n) and event.step() == :set_aside_held(n)
    }
  }

  // From when the order is placed, the message isn't shown, and only returns by being stored again.
  claim every n: Position {
    if now.disk.rejects(n) { not now.disk.shown.has(n) }
  }

  claim every n: Position {
    if next.disk.has_taken_in(n) {
      now.disk.has_taken_in(n) or event.step() is some(:store(stored, _)) and stored == n
    }
  }

  always_consistent(events)
  stays_consistent(now, event)
}

// The same for end notices, whose only trace is in the records.
pub proof fn ends_are_taken_back_exactly(events: [Event], event: Event) {
  spec now = History.of(events)
  spec next = now.after(event)

  // An end that has been saved in both records lasts until there's an order to reopen its series.
  claim every n: Position {
    if now.disk.is_surely_unused(n) {
      now.disk.is_unused(n) and (next.disk.is_surely_unused(n) or next.disk.reopens(n))
    }
  }

  // From then on it's gone, until a turn that knows that saves another.
  claim every n: Position {
    if now.is_surely_open(n) {
      (now.disk.reopens(n) or not now.disk.is_unused(n))
        and (next.is_surely_open(n) or now.is_ended_by(event, n))
    }
  }

  always_consistent(events)
}

// After any events, a message's files all have the type that it was stored with.
pub proof fn types_are_kept(events: [Event]) {
  spec now = History.of(events)

  // That's the type that a turn stages, shows, removes or sets it aside with.
  claim every n: Position, file_type: FileType {
    if not now.turn.is_over and now.turn.holds_as(n, file_type) {
      now.disk.types.get(n) == file_type
    }
  }

  // It can't be stored again, with any type, once it's been shown or while it has a file left.
  claim every n: Position, file_type: FileType {
    if now.turn.allows(:store(n, file_type)) {
      not (now.disk.held.has(n) or now.disk.hidden.has(n) or now.disk.removed.has(n))
        and not now.disk.shown.has(n)
    }
  }

  always_consistent(events)
}

spec fn Disk.has_taken_in(self, n: Position) -> Bool {
  @shown.has(n) or @held.has(n) and not @rejects(n)
}

spec fn Disk.is_surely_unused(self, n: Position) -> Bool {
  not @reopens(n) and every side: Side { @spoiled == side or @record(side).unused.covers(n) }
}

spec fn History.is_surely_open(self, n: Position) -> Bool {
  @disk.reopens(n)
    or not @turn.memory.unused.covers(n) and every side: Side {
      @disk.spoiled == side or not @disk.record(side).unused.covers(n)
    }
}

spec fn History.is_ended_by(self, event: Event, n: Position) -> Bool {
  event.step() is some(:save_memory(next))
    and next.unused.covers(n)
    and not @turn.memory.unused.covers(n)
}

spec fn is_increasing(positions: [Position]) -> Bool {
  every i in 0..positions.size {
    every j in i + 1..positions.size { positions[i] < positions[j] }
  }
}

pub type Side = memory | mirror

// The sender's files, and all that the outside has ever seen of them.
pub spec data Disk {
  // A record that's missing or damaged counts as a new memory, as it does in `records.recover`.
  memory: Memory,
  mirror: Memory,
  spoiled: Side?,  // This record was lost, damaged or rolled back, and hasn't been put right.
  held: SpecSet<Position>,
  hidden: SpecSet<Position>,    // These have a hidden name in the collection.
  removed: SpecSet<Position>,   // These were removed from held/, which isn't synced at once.
  receipts: SpecSet<Position>,  // These have had a receipt, and no refusal has revoked it.
  order: TakeBack?,
  types: SpecMap<Position, FileType>,  // Each message was last stored with this.
  // Each name that appeared in the collection, whether or not it's still there.
  shown: List<Position>,
}

spec fn Disk.record(self, side: Side) -> Memory {
  if side is :memory { @memory } else { @mirror }
}

spec fn Disk.other_record(self, side: Side) -> Memory {
  if side is :memory { @mirror } else { @memory }
}

spec fn Disk.with_record(self, side: Side, contents: Memory, spoiled: Side?) -> Disk {
  match side {
    :memory => Disk { ..self, memory: contents, spoiled }
    :mirror => Disk { ..self, mirror: contents, spoiled }
  }
}

spec fn Disk.is_unused(self, n: Position) -> Bool { is_unused_in(@memory, @mirror, n) }

spec fn Disk.skips(self, n: Position) -> Bool {
  @memory.waived.covers(n) or @mirror.waived.covers(n) or @is_unused(n)
}

spec fn Disk.rejects(self, n: Position) -> Bool { @order is some(order) and order.rejects(n) }
spec fn Disk.reopens(self, n: Int) -> Bool { @order is some(order) and order.reopens(n) }

spec fn Disk.has_gap_before(self, n: Position) -> Bool {
  any earlier: Position {
    earlier < n and not @receipts.has(earlier) and not @skips(earlier)
  }
}

spec fn Disk.after(self, step: Step) -> Disk {
  match step {
    :store(n, file_type) => Disk {
      ..self,
      held: @held.with_key(n),
      types: @types.with_entry(n, file_type),
    }
    :write_receipt(n) => Disk { ..self, receipts: @receipts.with_key(n) }
    :stage(all) => Disk { ..self, hidden: @hidden.union(all) }
    :save_memory(memory) => Disk { ..self, memory, mirror: memory, spoiled: none }
    :publish(n) if @hidden.has(n) => Disk {
      ..self,
      hidden: @hidden.without(n),
      shown: @shown + [n],
    }
    :publish(_) => self
    :remove_held(n) => Disk { ..self, held: @held.without(n), removed: @removed.with_key(n) }
    :place_order(order) => Disk { ..self, order }
    :revoke_receipt(n) => Disk { ..self, receipts: @receipts.without(n) }
    :set_aside_held(n) => Disk { ..self, held: @held.without(n), hidden: @hidden.without(n) }
    :remove_order => Disk { ..self, order: none }
  }
}

// A kill or a power cut during a step counts as its failure.
pub spec type Event =
  // The last turn is over, wherever it had got to. A power cut may have undone some removals.
  | turn_begins(loaded: Memory, brought_back: SpecSet<Position>)
  | step_succeeds(Step)
  | step_fails(Step, has_happened: Bool)
  // Staging can also fail partway, and leave any of its messages with or without a hidden name.
  | staging_fails(all: SpecSet<Position>, named: SpecSet<Position>)
  // So can a save, after writing just one record.
  | saving_fails(Memory, written: Side)
  // And so can setting a message aside, after removing just its hidden name.
  | setting_aside_fails(Position)
  // At any moment, so long as the other record isn't spoiled too.
  | record_is_spoiled(Side, left: Memory)

// The step that's tried.
spec fn Event.step(self) -> Step? {
  match self {
    :step_succeeds(step) | :step_fails(step, _) => step
    :staging_fails(all, _) => Step.stage(all)
    :saving_fails(next, _) => Step.save_memory(next)
    :setting_aside_fails(n) => Step.set_aside_held(n)
    :turn_begins(_, _) | :record_is_spoiled(_, _) => none
  }
}

// What's left of a spoiled record has nothing that the good one lacks, except for ends from before
// a take-back.
spec fn may_be_left(good: Memory, left: Memory) -> Bool {
  good.includes(left) or left.take_backs < good.take_backs and good.includes_all_but_ends(left)
}

pub spec data History { disk: Disk, turn: Knowledge }

spec fn History.after(self, event: Event) -> History {
  match event {
    :turn_begins(loaded, brought_back) if loaded.is_recovered_from(@disk.memory, @disk.mirror) => {
      held = @disk.held.union(@disk.removed.intersection(brought_back))
      spoiled = if @disk.memory == @disk.mirror { none } else { @disk.spoiled }
      History {
        disk: Disk { ..@disk, held, spoiled },
        turn: Knowledge.at_start(loaded, held, @disk.types, @disk.order),
      }
    }
    :step_succeeds(step) if @turn.allows(step) => {
      History { disk: @disk.after(step), turn: @turn.after(step, true) }
    }
    :step_fails(step, has_happened) if @turn.allows(step) => {
      disk = if has_happened { @disk.after(step) } else { @disk }
      History { disk, turn: @turn.after(step, false) }
    }
    :staging_fails(all, named) if @turn.allows(:stage(all)) => {
      hidden = @disk.hidden.difference(all).union(all.intersection(named))
      History { disk: Disk { ..@disk, hidden }, turn: @turn.after(:stage(all), false) }
    }
    :saving_fails(next, written) if @turn.allows(:save_memory(next)) => {
      spoiled = if @disk.spoiled == written { none } else { @disk.spoiled }
      History {
        disk: @disk.with_record(written, next, spoiled),
        turn: @turn.after(:save_memory(next), false),
      }
    }
    :setting_aside_fails(n) if @turn.allows(:set_aside_held(n)) => {
      disk = Disk { ..@disk, hidden: @disk.hidden.without(n) }
      History { disk, turn: @turn.after(:set_aside_held(n), false) }
    }
    :record_is_spoiled(side, left)
        if (@disk.spoiled else side) == side and may_be_left(@disk.other_record(side), left) => {
      History { ..self, disk: @disk.with_record(side, left, side) }
    }
    // src/steps.stet proves that no other step is tried.
    else => self
  }
}

// A new inbox, after these events.
spec fn History.of(events: [Event]) -> History {
  if events.last() is some(last) { return History.of(events[..events.size - 1]).after(last) }

  nothing = SpecSet<Position>()
  types = SpecMap<Position, FileType>()
  memory = Memory.new()
  History {
    disk: Disk {
      memory,
      mirror: memory,
      spoiled: none,
      held: nothing,
      hidden: nothing,
      removed: nothing,
      receipts: nothing,
      order: none,
      types,
      shown: [],
    },
    turn: Knowledge.at_start(memory, nothing, types, none),
  }
}

// The rest is the proof. A turn may come to rely on either record alone, or on what it failed to
// save, so each of those has to fit.
spec fn History.is_consistent(self) -> Bool {
  is_increasing(@disk.shown)
    and @is_order_known()
    and @are_take_backs_counted()
    and @are_records_in_step()
    and @is_order_in_time()
    and @does_every_memory_fit()
    and @are_types_in_step()
    and (@turn.is_over or every n: Position { @is_knowledge_true(n) })
}

spec fn History.is_order_known(self) -> Bool {
  (@turn.is_over or @turn.pending == @disk.order)
    and (if @turn.pending is not none { not @turn.may_hold_more } else { not @turn.is_applied })
}

// The counts only differ while an order is still to be applied.
spec fn History.are_take_backs_counted(self) -> Bool {
  every side: Side {
    if @disk.spoiled != side and (@disk.order is none or @turn.is_applied) {
      @disk.record(side).take_backs == @turn.memory.take_backs
    }
  }
}

spec fn History.are_records_in_step(self) -> Bool {
  every n: Int {
    @is_record_in_step(:memory, n) and @is_record_in_step(:mirror, n)
  }
}

spec fn History.is_record_in_step(self, side: Side, n: Int) -> Bool {
  record = @disk.record(side)
  other = @disk.other_record(side)
  if @disk.spoiled == side { return knows_as_much(other, record, n) }
  @disk.has_only_reopened(@turn.memory, record, n)
    and (if other.take_backs > record.take_backs { @disk.has_only_reopened(other, record, n) })
    and (if @turn.is_saved and @turn.memory.released.covers(n) { record.released.covers(n) })
}

spec fn History.is_order_in_time(self) -> Bool {
  order = @disk.order else return true
  every n: Int {
    is_in_time(order, @turn.memory, n)
      and (@disk.spoiled == Side.memory or is_in_time(order, @disk.memory, n))
      and (@disk.spoiled == Side.mirror or is_in_time(order, @disk.mirror, n))
  }
}

spec fn History.does_every_memory_fit(self) -> Bool {
  every n: Position {
    @disk.fits(@turn.memory, n)
      and (@disk.spoiled == Side.memory or @disk.fits(@disk.memory, n))
      and (@disk.spoiled == Side.mirror or @disk.fits(@disk.mirror, n))
  }
}

// A hidden name takes its type from the held file, and never outlasts it.
spec fn History.are_types_in_step(self) -> Bool {
  every n: Position {
    (if @disk.hidden.has(n) { @disk.held.has(n) })
      and (if @turn.held.has(n) { @turn.types.get(n) == @disk.types.get(n) })
  }
}

spec fn knows_as_much(newer: Memory, older: Memory, n: Int) -> Bool {
  older.take_backs <= newer.take_backs
    and (if older.released.covers(n) { newer.released.covers(n) })
    and (if older.waived.covers(n) { newer.waived.covers(n) })
    and (if older.unused.covers(n) {
      newer.unused.covers(n) or older.take_backs < newer.take_backs
    })
}

spec fn Disk.has_only_reopened(self, newer: Memory, older: Memory, n: Int) -> Bool {
  knows_as_much(newer, older, n)
    and (if older.unused.covers(n) { newer.unused.covers(n) or @reopens(n) })
}

// A released message has either been shown, or has what the next turn needs to show it in order.
spec fn Disk.fits(self, memory: Memory, n: Position) -> Bool {
  if memory.released.covers(n) {
    is_pending = @hidden.has(n) and @held.has(n) and every earlier in @shown { earlier < n }
    is_done = @shown.has(n) and not @hidden.has(n)
    return (is_done or is_pending and not @removed.has(n))
      and memory.is_settled_before(n)
      and not memory.skips(n)
  }

  if @shown.has(n) or @removed.has(n) { return false }
  if @held.has(n) { not memory.skips(n) } else { not @receipts.has(n) }
}

spec fn History.is_knowledge_true(self, n: Position) -> Bool {
  is_released = @turn.memory.released.covers(n)
  (if @turn.held.has(n) { @disk.held.has(n) or @disk.shown.has(n) })
    and (if @disk.held.has(n) { @turn.held.has(n) or @turn.may_hold_more and not is_released })
    and (if @turn.staged.has(n) { is_released or @turn.held.has(n) and @disk.hidden.has(n) })
    and (if @turn.published.has(n) { @disk.shown.has(n) })
    and (if @disk.receipts.has(n) { @turn.has_received(n) })
    and (if @turn.pending is some(order) {
      not @turn.staged.has(n)
        and (if @turn.revoked.has(n) { order.rejects(n) and not @disk.receipts.has(n) })
        and (if @turn.is_applied and order.reopens(n) { not @turn.memory.unused.covers(n) })
    })
}

proof fn stays_consistent(before: History, event: Event) {
  require before.is_consistent()
  claim before.after(event).is_consistent()

  // The prover manages these one at a time.
  spec next = before.after(event)
  prove is_increasing(next.disk.shown)
  prove next.is_order_known()
  prove next.are_take_backs_counted()
  prove next.are_records_in_step()
  prove next.is_order_in_time()
  prove next.does_every_memory_fit()
  prove next.are_types_in_step()
  prove next.turn.is_over or every n: Position { next.is_knowledge_true(n) }
}

proof fn always_consistent(events: [Event]) {
  claim History.of(events).is_consistent()

  if events.last() is some(last) {
    always_consistent(events[..events.size - 1])
    stays_consistent(History.of(events[..events.size - 1]), last)
  }
}
