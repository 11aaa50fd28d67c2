fn having_released(positions: [Position]) -> Memory {
  var memory = Memory.new()
  memory.record_release(positions)
  memory
}

test "messages are due in order, as far as the first gap" {
  expect having_released([0]).due(Set.of([4, 2, 1])) == [1, 2]
  expect Memory.new().due(Set.of([1, 2])).is_empty()
  expect Memory.new().due(Set()).is_empty()
}

test "a repeat is known for what it is" {
  memory = having_released([0, 1])
  held: Set<Position> = Set.of([1, 3])
  expect memory.judge(held, 1) == :already_released
  expect memory.judge(held, 2) == :new
  expect memory.judge(held, 3) == :already_held
}

test "ten thousand messages are remembered in a few bytes" {
  expect having_released(List.filled_by(10_000, n => n)).encode().size < 64
}

test "a memory reads back, unless a bit is flipped or it's cut short" (index: u16, bit: u8) {
  var memory = having_released([0, 1, 2])
  expect memory.waive(Set.of([9]), Span { start: 4, end: 6 })
  expect memory.end_series(Set.of([9]), 10)
  var saved = memory.encode()
  expect Memory.decode(saved) == memory

  at = Int(index) % saved.size
  expect Memory.decode(saved[..at]) is none
  saved[at] ^= u8(1) << (bit % 8)
  expect Memory.decode(saved) is none
}
