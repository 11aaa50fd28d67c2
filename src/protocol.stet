// The steps that a turn takes on the disk, and when each is safe, judged by what the turn knows.
//
// src/promise.stet proves that such steps keep the promise. None of this is compiled.
import ./memory { Held, Memory }
import ./names { FileType, Position, TakeBack }

pub spec type Step =
  | store(Position, FileType)
  | write_receipt(Position)
  | stage(SpecSet<Position>)
  | save_memory(Memory)
  | publish(Position)
  | remove_held(Position)
  | place_order(TakeBack)
  | revoke_receipt(Position)
  | set_aside_held(Position)
  | remove_order

// What a turn knows of its sender's files. A step that failed may still have happened.
pub spec data Knowledge {
  memory: Memory,  // It loaded this, or last tried to save it.
  is_saved: Bool,  // It has saved that in both records.
  held: SpecSet<Position>,  // It found these or stored them, and hasn't yet removed them.
  types: SpecMap<Position, FileType>,  // It found or stored each with this.
  may_hold_more: Bool,
  staged: SpecSet<Position>,
  published: SpecSet<Position>,
  pending: TakeBack?,  // It found this order, and hasn't yet removed it.
  is_applied: Bool,    // Both records have what the order does to the memory.
  revoked: SpecSet<Position>,
  is_over: Bool,  // It can't tell what's pending or held any more.
}

pub spec fn Knowledge.at_start(
  memory: Memory,
  held: SpecSet<Position>,
  types: SpecMap<Position, FileType>,
  pending: TakeBack?,
) -> Knowledge {
  Knowledge {
    memory,
    is_saved: false,
    held,
    types,
    may_hold_more: false,
    staged: SpecSet<Position>(),
    published: SpecSet<Position>(),
    pending,
    is_applied: false,
    revoked: SpecSet<Position>(),
    is_over: false,
  }
}

pub spec fn Knowledge.is_ordinary(self) -> Bool { @pending is none and not @is_over }

pub spec fn Knowledge.allows(self, step: Step) -> Bool {
  if @is_over { return false }
  if @pending is some(order) { return @allows_for(order, step) }

  match step {
    // After a failed store, another could leave a message with two files, of different types.
    :store(n, _) => not @has_received(n) and not @memory.skips(n) and not @may_hold_more
    :write_receipt(n) => @has_received(n)
    :stage(all) => every n: Position {
      if all.has(n) { @held.has(n) and not @memory.released.covers(n) }
    }
    :save_memory(next) => next.includes(@memory) and @allows_releases(next) and @allows_skips(next)
    :publish(n) => @is_saved and @memory.released.covers(n) and every earlier: Position {
      if earlier < n { not @held.has(earlier) }
    }
    :remove_held(n) => @published.has(n)
    :place_order(order) => every n: Int { is_in_time(order, @memory, n) }
    :revoke_receipt(_) | :set_aside_held(_) | :remove_order => false
  }
}

// While an order is pending, a turn can only repair the records and carry it out.
spec fn Knowledge.allows_for(self, order: TakeBack, step: Step) -> Bool {
  match step {
    :save_memory(next) => identical(next, @memory) or next.is_after(@memory, order)
    :revoke_receipt(n) => @is_applied and order.rejects(n)
    :set_aside_held(n) => @revoked.has(n)
    :remove_order => @is_applied and every n: Position {
      if @held.has(n) and order.rejects(n) { @memory.is_too_late_for(order) }
    }
    :store(_, _)
      | :write_receipt(_)
      | :stage(_)
      | :publish(_)
      | :remove_held(_)
      | :place_order(_) => false
  }
}

// Nothing is released that the order names, or that follows anything that it reopens.
pub spec fn is_in_time(order: TakeBack, memory: Memory, n: Int) -> Bool {
  if order.blocking_span().has(n) {
    not memory.released.covers(n)
  } else {
    not (order.reopens(n) and memory.unused.covers(n))
  }
}

pub spec fn Knowledge.has_received(self, n: Position) -> Bool {
  @held.has(n) or @memory.released.covers(n)
}

// A step finds a held message's files by this type, and gives it to any name that it makes.
pub spec fn Knowledge.holds_as(self, n: Position, file_type: FileType) -> Bool {
  @held.has(n) and @types.get(n) == file_type
}

// These are just the messages that it holds, each with its type.
pub spec fn Knowledge.holds_just(self, held: Held) -> Bool {
  (every n: Position { @held.has(n) == held.has(n) })
    and every n, file_type in held { @types.get(n) == file_type }
}

// A message is only added once it's staged, and nothing before it is awaited.
pub spec fn Knowledge.allows_releases(self, next: Memory) -> Bool {
  every n: Position {
    next.released.covers(n) == @memory.released.covers(n)
      or next.released.covers(n) and @staged.has(n) and next.is_settled_before(n)
  }
}

// A position is only given up if its message is known not to be on the disk.
pub spec fn Knowledge.allows_skips(self, next: Memory) -> Bool {
  every n: Position {
    next.skips(n) == @memory.skips(n)
      or next.skips(n) and not @has_received(n) and not @may_hold_more
  }
}

pub spec fn Knowledge.after(self, step: Step, has_succeeded: Bool) -> Knowledge {
  if has_succeeded { @after_success(step) } else { @after_failure(step) }
}

spec fn Knowledge.after_success(self, step: Step) -> Knowledge {
  match step {
    :store(n, file_type) => Knowledge {
      ..self,
      held: @held.with_key(n),
      types: @types.with_entry(n, file_type),
    }
    :stage(all) => Knowledge { ..self, staged: all }
    :save_memory(next) => Knowledge {
      ..self,
      memory: next,
      is_saved: true,
      is_applied: next.take_backs != @memory.take_backs,
    }
    :publish(n) => Knowledge { ..self, published: @published.with_key(n) }
    :remove_held(n) => Knowledge { ..self, held: @held.without(n) }
    :write_receipt(_) => self
    :place_order(_) => Knowledge { ..self, is_over: true }
    :revoke_receipt(n) => Knowledge { ..self, revoked: @revoked.with_key(n) }
    :set_aside_held(n) => Knowledge { ..self, held: @held.without(n) }
    :remove_order => Knowledge { ..self, pending: none, is_applied: false }
  }
}

spec fn Knowledge.after_failure(self, step: Step) -> Knowledge {
  match step {
    :store(_, _) => Knowledge { ..self, may_hold_more: true }
    :stage(_) => Knowledge { ..self, staged: SpecSet<Position>() }
    :save_memory(next) => Knowledge { ..self, memory: next, is_saved: false, is_applied: false }
    :write_receipt(_) | :publish(_) | :remove_held(_) | :revoke_receipt(_) => self
    :place_order(_) | :set_aside_held(_) | :remove_order => Knowledge { ..self, is_over: true }
  }
}

// Nothing is still held that has no gap before it.
pub spec fn Knowledge.is_finished(self) -> Bool {
  @is_ordinary() and every n: Position {
    if @held.has(n) { @has_gap_before(n) }
  }
}

pub spec fn Knowledge.has_gap_before(self, n: Position) -> Bool {
  any earlier: Position {
    earlier < n and not @has_received(earlier) and not @memory.skips(earlier)
  }
}
