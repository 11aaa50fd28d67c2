// What the receiver remembers of one sender, and every decision that follows from it.
//
// The messages that are `held` aren't part of the memory. Their files are the record of them.
import bytes { Bytes }
import crc
import ./arrivals { InSpool }
import ./fingerprints { Fingerprint }
import ./names { FileType, Position, Sender, Series, TakeBack }
import ./ranges { Ranges, Span }

// A sender that resets its counter is caught by its first few messages.
const fingerprints_per_series = 10

// A sender's held messages, each with the type that's in its file's name.
pub type Held = Map<Position, FileType>

pub type Memory {
  pub readonly released: Ranges,
  pub readonly waived: Ranges,  // An operator gave up on these.
  pub readonly unused: Ranges,  // The sender restarted before it reached these.
  pub readonly fingerprints: Map<Position, Fingerprint> = Map(),
  pub readonly reused: Ranges = Ranges.new(),  // These are series, and not positions.

  // This goes up with each take-back, to tell which of two records is newer.
  pub readonly take_backs: Size = 0,

  // This is what `take_backs` became at the last one that found a release in progress. A record
  // that has counted fewer may list that release, which never happened, so it isn't believed.
  pub readonly oldest_trusted: Size = 0,
}
  // So a text that comes under such a number is never stored or released.
  claim every position, _ in @fingerprints { @released.covers(position) }

  // Nothing is ever forgotten, and no fingerprint is changed.
  claim every method { @forgets_nothing_of(old self) }

// What a message that has just arrived turns out to be.
pub type Verdict = new | already_held | already_released | waived | unused

pub fn Memory.new() -> Memory {
  Memory { released: Ranges.new(), waived: Ranges.new(), unused: Ranges.new() }
}

// The order goes on without this position.
pub spec fn Memory.skips(self, position: Int) -> Bool {
  @waived.covers(position) or @unused.covers(position)
}

// Nobody is waiting for this position.
pub spec fn Memory.accounts_for(self, held: Held, position: Int) -> Bool {
  @released.covers(position) or @skips(position) or held.has(position)
}

pub spec fn Memory.has_no_gap_before(self, held: Held, position: Int) -> Bool {
  every earlier in 0..position { @accounts_for(held, earlier) }
}

// Everything before this position is released or skipped.
pub spec fn Memory.is_settled_before(self, position: Int) -> Bool {
  every earlier: Position {
    if earlier < position { @released.covers(earlier) or @skips(earlier) }
  }
}

// The sender is known to have passed this position, and it's still awaited.
pub spec fn Memory.is_missing(self, held: Held, position: Int) -> Bool {
  position >= 0
    and not @accounts_for(held, position)
    and any later: Int { later > position and @accounts_for(held, later) }
}

pub spec fn Memory.differs_only_in_reuse(self, other: Memory) -> Bool {
  identical(self, Memory { ..other, reused: @reused })
}

// This has all the ranges that the other does, leaving aside which series have ended.
pub spec fn Memory.includes_all_but_ends(self, other: Memory) -> Bool {
  every n: Int {
    (if other.released.covers(n) { @released.covers(n) })
      and (if other.waived.covers(n) { @waived.covers(n) })
      and (if other.reused.covers(n) { @reused.covers(n) })
  }
}

// This has all the ranges that the other does, and nothing was taken back between them.
pub spec fn Memory.includes(self, other: Memory) -> Bool {
  @includes_all_but_ends(other) and @take_backs == other.take_backs and every n: Int {
    if other.unused.covers(n) { @unused.covers(n) }
  }
}

spec fn Memory.keeps_fingerprints_of(self, earlier: Memory) -> Bool {
  every n: Position {
    if earlier.fingerprints.get(n) is some(kept) { @fingerprints.get(n) == kept }
  }
}

pub spec fn Memory.forgets_nothing_of(self, earlier: Memory) -> Bool {
  @includes(earlier) and @keeps_fingerprints_of(earlier)
}

pub spec fn Memory.is_unused_after(self, order: TakeBack, position: Int) -> Bool {
  @unused.covers(position) and (@is_too_late_for(order) or not order.reopens(position))
}

// This has counted one more take-back, and lost nothing but the end that the order names.
pub spec fn Memory.is_after(self, earlier: Memory, order: TakeBack) -> Bool {
  @take_backs == earlier.take_backs + 1
    and identical(@released, earlier.released)
    and identical(@waived, earlier.waived)
    and identical(@fingerprints, earlier.fingerprints)
    and identical(@reused, earlier.reused)
    and every n: Int { @unused.covers(n) == earlier.is_unused_after(order, n) }
}

// A turn forgets nothing of what it loaded, except an end that it found an order to take back.
pub spec fn Memory.follows(self, loaded: Memory, pending: TakeBack?) -> Bool {
  order = pending else return @forgets_nothing_of(loaded)
  @includes_all_but_ends(loaded) and @keeps_fingerprints_of(loaded) and every n: Int {
    if loaded.is_unused_after(order, n) { @unused.covers(n) }
  }
}

// The turn has changed nothing about whether this position is skipped, except by that order.
pub spec fn Memory.skips_as(self, loaded: Memory, pending: TakeBack?, position: Int) -> Bool {
  @skips(position)
    == if pending is some(order) and @take_backs != loaded.take_backs {
      loaded.waived.covers(position) or loaded.is_unused_after(order, position)
    } else {
      loaded.skips(position)
    }
}

// An end counts unless the other record has seen a later take-back.
pub spec fn is_unused_in(one: Memory, other: Memory, position: Int) -> Bool {
  one.unused.covers(position) and one.take_backs >= other.take_backs
    or other.unused.covers(position) and other.take_backs >= one.take_backs
}

// This has the ranges that either of those does, and no others, but only the ends that count.
spec fn Memory.is_union_of(self, one: Memory, other: Memory) -> Bool {
  @take_backs == max(one.take_backs, other.take_backs) and every n: Int {
    @released.covers(n) == (one.released.covers(n) or other.released.covers(n))
      and @waived.covers(n) == (one.waived.covers(n) or other.waived.covers(n))
      and @unused.covers(n) == is_unused_in(one, other, n)
      and @reused.covers(n) == (one.reused.covers(n) or other.reused.covers(n))
  }
}

pub spec fn Memory.is_recovered_from(self, one: Memory, other: Memory) -> Bool {
  if one.overrules(other) { return identical(self, one) }
  if other.overrules(one) { identical(self, other) } else { @is_union_of(one, other) }
}

fn Memory.accounted_for(self, held: Held) -> Ranges {
  claim every n: Int { result.covers(n) == @accounts_for(held, n) }

  var all = ranges_of(held.keys())
  all.add_all(@released)
  all.add_all(@waived)
  all.add_all(@unused)
  all
}

fn ranges_of(positions: [Position]) -> Ranges {
  claim every n: Int { result.covers(n) == positions.any(position => position == n) }

  // Sorted positions are each added at the end, which is quick however many ranges there are.
  var all = Ranges.new()
  for position in positions.sorted() { all.add(Span { start: position, end: position + 1 }) }
  all
}

pub fn Memory.judge(self, held: Held, position: Position) -> Verdict {
  claim (result is :new) == not @accounts_for(held, position)
  claim (result is :already_released) == @released.covers(position)
  claim if result is :already_held { held.has(position) }

  if @released.has(position) { return :already_released }
  if @waived.has(position) { return :waived }
  if @unused.has(position) { return :unused }
  if held.has(position) { :already_held } else { :new }
}

// Returns the held messages whose turn has come, in order. That includes those whose release was
// committed by a run that didn't get to finish it.
pub fn Memory.due(self, held: Held) -> List<Position> {
  claim result.is_sorted()
  claim every position in result { held.has(position) and @has_no_gap_before(held, position) }
  claim every position, _ in held {
    if @has_no_gap_before(held, position) { result.has(position) }
  }

  first_gap = @accounted_for(held).first_missing()
  held.keys().filter(position => position < first_gap).sorted()
}

// Returns what's missing, before the latest position that the sender is known to have reached.
pub fn Memory.gaps(self, held: Held) -> Ranges {
  claim every n: Int { result.covers(n) == @is_missing(held, n) }
  claim every position, _ in held {
    every n in 0..position { result.covers(n) or @accounts_for(held, n) }
  }

  @accounted_for(held).holes()
}

// Returns those of the `due` messages that get a fingerprint. That's each whose release will be one
// of the first ten in its series, and each that has a file `left` in the spool for a later pass to
// judge.
pub fn Memory.needing_fingerprints(self, due: [Position], left: InSpool) -> List<Position> {
  claim every position in result { due.has(position) }
  claim every position in due {
    if left.has(position) { result.has(position) }
  }

  var all = copy @released
  all.add_all(ranges_of(due))
  in_spool = left.positions()
  due.filter(position => {
    is_among_first = not @released.has(position)
      and all.count(names.series_so_far(position)) <= fingerprints_per_series
    is_among_first or in_spool.has(position)
  })
}

pub fn Memory.record_release(edit self, positions: [Position]) {
  claim identical(self, Memory { ..old self, released: @released })
  claim every n: Int {
    @released.covers(n) == ((old self).released.covers(n) or positions.any(each => each == n))
  }

  @released.add_all(ranges_of(positions))
}

// The first fingerprint of a message is the one that's kept.
pub fn Memory.record_fingerprints(edit self, taken: Map<Position, Fingerprint>) {
  proved require every position, _ in taken { @released.covers(position) }
  claim identical(self, Memory { ..old self, fingerprints: @fingerprints })
  claim every n: Position {
    @fingerprints.get(n) == ((old @fingerprints).get(n) else taken.get(n))
  }

  for position, fingerprint in taken {
    if not @fingerprints.has(position) { @fingerprints[position] = fingerprint }
  }
}

// A different text has come under a released number in this position's series.
pub fn Memory.is_series_reused(self, position: Position) -> Bool {
  @reused.has(names.series_of(position))
}

pub fn Memory.record_reuse(edit self, position: Position) {
  series = names.series_of(position)
  @reused.add(Span { start: series, end: series + 1 })
}

fn Memory.has_received_any(self, held: Held, span: Span) -> Bool {
  @released.overlaps(span) or held.any((position, _) => span.has(position))
}

// Stops waiting for these positions. Returns false unless each is missing or was waived before, so
// that a slip of the keyboard can't give up on messages that haven't been sent yet.
pub fn Memory.waive(edit self, held: Held, span: Span) -> Bool {
  claim identical(self, Memory { ..old self, waived: @waived })
  claim every n: Int {
    @waived.covers(n) == ((old self).waived.covers(n) or result and span.has(n))
  }

  // Whatever is missing or waived can be waived, and nothing else.
  claim result == every n in span.start..span.end {
    not @released.covers(n)
      and not held.has(n)
      and ((old self).is_missing(held, n) or (old self).waived.covers(n))
  }

  var waivable = @gaps(held)
  waivable.add_all(@waived)
  if @has_received_any(held, span) or not waivable.has_all(span) { return false }
  @waived.add(span)
  true
}

// Takes in an end notice. Returns false if that contradicts a message or another notice.
pub fn Memory.end_series(edit self, held: Held, first_unused: Position) -> Bool {
  spec tail = names.rest_of_series(first_unused)
  claim identical(self, Memory { ..old self, unused: @unused })
  claim every n: Int {
    @unused.covers(n) == ((old self).unused.covers(n) or result and tail.has(n))
  }

  claim if result {
    every n in tail.start..tail.end { not @released.covers(n) and not held.has(n) }
  }

  // The first notice for a series is accepted, unless a message contradicts it.
  claim if every n in tail.start..tail.end {
    not @released.covers(n) and not held.has(n) and not (old self).unused.covers(n)
  } {
    result
  }

  rest = names.rest_of_series(first_unused)
  if @has_received_any(held, rest) { return false }

  is_repeat = @unused.has(first_unused)
    and (names.number_of(first_unused) == 1 or not @unused.has(first_unused - 1))
  if @unused.overlaps(rest) and not is_repeat { return false }
  @unused.add(rest)
  true
}

// Returns the position that this series' end notice took.
pub fn Memory.end_of(self, series: Series) -> Position? {
  claim if result is some(notice) { names.series_of(notice) == series and @unused.covers(notice) }
  claim every n: Position {
    if names.series_of(n) == series and @unused.covers(n) { result is some(notice) and notice <= n }
  }

  try @unused.first_in(names.whole_series(series))
}

// A release is never taken back, and nothing can be awaited ahead of one.
pub fn Memory.is_too_late_for(self, order: TakeBack) -> Bool {
  claim result == any n: Int { order.blocking_span().has(n) and @released.covers(n) }

  @released.overlaps(order.blocking_span())
}

// Returns the held messages that this order takes back.
pub fn Memory.rejected_by(self, held: Held, order: TakeBack) -> List<Position> {
  claim every n: Position {
    result.has(n) == (held.has(n) and order.rejects(n) and not @is_too_late_for(order))
  }

  if @is_too_late_for(order) { return [] }
  held.keys().filter(position => order.rejects(position)).sorted()
}

// If a message is staged, a release was in progress, and a record that has since been lost may list
// it. So the new memory overrules every earlier one, in case that record is restored.
pub fn Memory.after_take_back(self, order: TakeBack, is_any_staged: Bool = false) -> Memory {
  claim result.is_after(self, order)

  var next = copy self
  next.take_backs += 1
  if is_any_staged { next.oldest_trusted = next.take_backs }
  if order is :reopen(notice) and not @is_too_late_for(order) {
    next.unused = @unused.without(names.whole_series(names.series_of(notice)))
  }

  next
}

// Returns true if the other record has to be ignored, and not merged with this one. It may list the
// release of a message that has since been taken back. Believing that would mean that the message
// is never shown, even if it arrives again.
pub fn Memory.overrules(self, other: Memory) -> Bool {
  other.take_backs < @take_backs and other.take_backs < @oldest_trusted
}

// Returns all that either remembers, except for the ends in one that's from before a take-back.
// Nothing else ever leaves a memory, so for the rest there's no need to know which is newer.
pub fn Memory.merged(self, other: Memory) -> Memory {
  claim result.is_union_of(self, other)
  claim every n: Position {
    result.fingerprints.get(n) == (@fingerprints.get(n) else other.fingerprints.get(n))
  }

  var all = copy self
  all.released.add_all(other.released)
  all.waived.add_all(other.waived)
  if other.take_backs > @take_backs { all.unused = Ranges.new() }
  if other.take_backs >= @take_backs { all.unused.add_all(other.unused) }
  all.reused.add_all(other.reused)
  all.record_fingerprints(other.fingerprints)
  all.take_backs = max(@take_backs, other.take_backs)
  all.oldest_trusted = max(@oldest_trusted, other.oldest_trusted)
  all
}

// Returns a line for each range and its state, in the sender's order, and then one for each
// series that was reused.
pub fn Memory.describe(self, held: Held, sender: Sender) -> Text {
  var lines = List<(Span, Str)>()
  for span in @released.spans { lines.push((span, "released")) }
  for span in ranges_of(held.keys()).spans { lines.push((span, "held")) }
  for span in @gaps(held).spans { lines.push((span, "missing")) }
  for span in @waived.spans { lines.push((span, "waived")) }
  for span in @unused.spans { lines.push((span, "unused")) }
  lines.sort_by(((span, _)) => span.start)
  var text = lines.map(((span, state)) => "{state} {sender} {names.span_text(span)}\n").join("")
  for span in @reused.spans {
    for series in span.start..span.end { text.add("reused {sender} {series}\n") }
  }

  text
}

data Saved {
  released: List<Span>,
  waived: List<Span> = [],
  unused: List<Span> = [],
  fingerprints: Map<Position, Fingerprint> = Map(),
  reused: List<Span> = [],
  take_backs: Size = 0,
  oldest_trusted: Size = 0,
  sender: Text? = none,  // Earlier builds didn't save this.
}

Saved is Bytes { is_saved = true }

// A record that doesn't name its sender has to be taken on trust.
pub data Decoded { memory: Memory, is_named: Bool }

// A flipped bit could make the receiver forget a release, so the bytes begin with their checksum.
pub fn Memory.encode(self, sender: Sender) -> List<u8> {
  claim Memory.decode(result, sender) == Decoded { memory: self, is_named: true }

  // It's never taken for another sender's.
  claim every other: Sender { other == sender or Memory.decode(result, other) is none }

  body = bytes.encode(Saved {
    released: @released.spans,
    waived: @waived.spans,
    unused: @unused.spans,
    fingerprints: @fingerprints,
    reused: @reused.spans,
    take_backs: @take_backs,
    oldest_trusted: @oldest_trusted,
    sender,
  })

  concat([crc.crc32c(0, body).be_bytes(), body])
}

// Returns none if the bytes are damaged, or are another sender's record.
pub fn Memory.decode(contents: [u8], sender: Sender) -> Decoded? {
  checksum = try contents.be32(0)
  body = contents[4..]
  if crc.crc32c(0, body) != checksum { return none }
  saved = try bytes.try_decode<Saved>(body)
  if saved.sender is some(named) and named != sender { return none }
  released = Ranges.of(saved.released)
  if not saved.fingerprints.all((position, _) => released.has(position)) { return none }
  memory = Memory {
    released,
    waived: Ranges.of(saved.waived),
    unused: Ranges.of(saved.unused),
    fingerprints: saved.fingerprints,
    reused: Ranges.of(saved.reused),
    take_backs: saved.take_backs,
    oldest_trusted: saved.oldest_trusted,
  }

  Decoded { memory, is_named: saved.sender is not none }
}
