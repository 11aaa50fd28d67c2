// Sets of whole numbers, kept as ranges, so that a million numbers in a row take the room of one.

// The numbers from `start` up to `end`, which isn't one of them.
pub data Span { start: Int, end: Int } where 0 <= start < end

pub fn Span.has(self, number: Int) -> Bool { @start <= number < @end }

pub type Ranges { pub readonly spans: List<Span> = [] }
  // The ranges are in order and no two touch, so there's no shorter way to write the set.
  claim are_apart(@spans)

spec fn are_apart(spans: [Span]) -> Bool {
  every i in 0..spans.size {
    every j in i + 1..spans.size { spans[i].end < spans[j].start }
  }
}

pub fn Ranges.new() -> Ranges { Ranges {} }

pub fn Ranges.of(spans: [Span]) -> Ranges {
  claim if are_apart(spans) { result.spans == spans }

  var all = Ranges.new()
  for span in spans { all.add(span) }
  all
}

pub spec fn Ranges.covers(self, number: Int) -> Bool {
  any i in 0..@spans.size { @spans[i].start <= number < @spans[i].end }
}

// Returns the index of the first range that holds `number`, or lies above it.
fn Ranges.search(self, number: Int) -> Int {
  claim 0 <= result <= @spans.size
  claim every i in 0..@spans.size { (i < result) == (@spans[i].end <= number) }

  @spans.partition_point(span => span.end <= number)
}

pub fn Ranges.overlaps(self, span: Span) -> Bool {
  claim result == any n in span.start..span.end { @covers(n) }

  at = @search(span.start)
  prove if at < @spans.size { @covers(max(span.start, @spans[at].start)) }
  at < @spans.size and @spans[at].start < span.end
}

pub fn Ranges.has(self, number: Int) -> Bool {
  claim result == @covers(number)

  at = @search(number)
  at < @spans.size and @spans[at].start <= number
}

pub fn Ranges.has_all(self, span: Span) -> Bool {
  claim result == every n in span.start..span.end { @covers(n) }

  at = @search(span.start)
  at < @spans.size and @spans[at].start <= span.start and span.end <= @spans[at].end
}

// Returns how many of the numbers in `span` are in the set.
pub fn Ranges.count(self, span: Span) -> Int {
  var total = 0
  for other in @spans[@search(span.start)..] {
    if other.start >= span.end { break }
    total += min(other.end, span.end) - max(other.start, span.start)
  }

  total
}

pub fn Ranges.add(edit self, span: Span) {
  claim every n: Int {
    @covers(n) == ((old self).covers(n) or span.start <= n < span.end)
  }

  claim if every other in old @spans { other.end < span.start } { @spans == old @spans + [span] }

  // The ranges from `first` up to `after` overlap or touch the new one, and merge with it.
  first = @search(span.start - 1)
  after = @spans.partition_point(other => other.start <= span.end)
  if first == after {
    @spans.insert(first, span)
    return
  }

  start = min(span.start, @spans[first].start)
  end = max(span.end, @spans[after - 1].end)
  @spans.remove_range(first + 1, after)
  @spans[first] = Span { start, end }
}

pub fn Ranges.add_all(edit self, other: Ranges) {
  claim every n: Int { @covers(n) == ((old self).covers(n) or other.covers(n)) }

  for span in other.spans { @add(span) }
}

pub fn Ranges.without(self, span: Span) -> Ranges {
  claim every n: Int { result.covers(n) == (@covers(n) and not span.has(n)) }

  var left = Ranges.new()
  for other in @spans {
    if other.start < span.start { left.add(Span { ..other, end: min(other.end, span.start) }) }
    if other.end > span.end {
      left.add(Span { ..other, start: max(other.start, span.end) })
    }
  }

  left
}

// Returns the lowest of the numbers in `span` that's in the set.
pub fn Ranges.first_in(self, span: Span) -> Int? {
  claim if result is some(first) { span.has(first) and @covers(first) }
  claim every n in span.start..(result else span.end) { not @covers(n) }

  if not @overlaps(span) { return none }
  max(span.start, @spans[@search(span.start)].start)
}

// Returns the lowest number, from 0 up, that isn't in the set.
pub fn Ranges.first_missing(self) -> Int {
  claim result >= 0 and not @covers(result)
  claim every n in 0..result { @covers(n) }

  if @spans.size > 0 and @spans[0].start == 0 { @spans[0].end } else { 0 }
}

// Returns the number after the highest in the set, or 0 if the set is empty.
spec fn Ranges.end(self) -> Int {
  claim result == 0 or @covers(result - 1)
  claim every n: Int { not @covers(n) or n < result }

  @spans.last()?.end else 0
}

// Returns the numbers, from 0 up, that aren't in the set but are below one that is.
pub fn Ranges.holes(self) -> Ranges {
  claim every n: Int { result.covers(n) == (0 <= n < @end() and not @covers(n)) }

  var holes = Ranges.new(), start = 0
  for at, span in @spans {
    invariant start == if at == 0 { 0 } else { @spans[at - 1].end }

    // Every hole below `start` has been found.
    invariant every n: Int { holes.covers(n) == (0 <= n < start and not @covers(n)) }

    if start < span.start { holes.add(Span { start, end: span.start }) }
    start = span.end
  }

  holes
}
