type Small = Int where 0 <= it < 40
type Width = Int where 1 <= it <= 6

fn ranges_of(pairs: [(Int, Int)]) -> Ranges {
  var ranges = Ranges.new()
  for (start, end) in pairs { ranges.add(Span { start, end }) }
  ranges
}

test "ranges that touch become one" {
  expect ranges_of([(4, 6), (0, 2), (8, 9), (2, 4)]).spans
    == [Span { start: 0, end: 6 }, Span { start: 8, end: 9 }]
}

test "ranges act as a plain set does" (added: List<(Small, Width)>, start: Small, width: Width) {
  var plain = Set<Int>()
  for (from, count) in added {
    for n in from..from + count { plain.add(n) }
  }

  ranges = ranges_of(added.map(((from, count)) => (from, from + count)))
  holes = ranges.holes()
  for n in -1..50 {
    expect ranges.has(n) == plain.has(n)
    expect holes.has(n) == (n >= 0 and not plain.has(n) and plain.any(other => other > n))
  }

  expect ranges.spans.size == plain.count(n => not plain.has(n - 1))
  expect not plain.has(ranges.first_missing())
  expect plain.count(n => n < ranges.first_missing()) == ranges.first_missing()
  expect ranges.overlaps(Span { start, end: start + width })
    == plain.any(n => start <= n < start + width)
  expect ranges.count(Span { start, end: start + width })
    == plain.count(n => start <= n < start + width)

  span = Span { start, end: start + width }
  expect ranges.first_in(span) == plain.keys().filter(n => span.has(n)).min()
  left = ranges.without(span)
  for n in -1..50 { expect left.has(n) == (plain.has(n) and not span.has(n)) }
}
