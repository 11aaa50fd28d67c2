import codec

fn having_released(positions: [Position]) -> Memory {
  var memory = Memory.new()
  memory.record_release(positions)
  memory
}

fn holding(positions: [Position]) -> Held {
  Map.of(positions, position => (position, FileType.untyped))
}

test "messages are due in order, as far as the first gap" {
  expect having_released([0]).due(holding([4, 2, 1])) == [1, 2]
  expect Memory.new().due(holding([1, 2])).is_empty()
  expect Memory.new().due(Map()).is_empty()
}

test "a repeat is known for what it is" {
  memory = having_released([0, 1])
  held = holding([1, 3])
  expect memory.judge(held, 1) == :already_released
  expect memory.judge(held, 2) == :new
  expect memory.judge(held, 3) == :already_held
}

test "ten thousand messages are remembered in a few bytes" {
  expect having_released(List.filled_by(10_000, n => n)).encode("a").size < 64
}

test "an unbroken series takes a few hundred bytes with its fingerprints, however late it comes" {
  start = names.position_of(each(1, 999_999), 1) else panic("that's a position")
  positions: List<Position> = List.filled_by(10_000, n => start + n)
  first = Memory.new().needing_fingerprints(positions, InSpool.of([]))
  expect first == positions[..10]
  var memory = having_released(positions)
  memory.record_fingerprints(Map.of(first, position => (position, [u8(255); 16])))
  expect memory.encode("a").size < 400
}

test "any memory reads back, but not as another sender's" (memory: Memory) {
  saved = memory.encode("tax")
  expect Memory.decode(saved, "tax")?.memory == memory
  for other in ["ta", "tax-", "txa"] {
    expect Memory.decode(saved, Sender.of(other) else panic("that's a sender")) is none
  }
}

test "a memory reads back, unless a bit is flipped or it's cut short" (index: u16, bit: u8) {
  var memory = having_released([0, 1, 2])
  expect memory.waive(holding([9]), Span { start: 4, end: 6 })
  expect memory.end_series(holding([9]), 10)
  var saved = memory.encode("a")
  expect Memory.decode(saved, "a")?.memory == memory

  at = Int(index) % saved.size
  expect Memory.decode(saved[..at], "a") is none
  saved[at] ^= u8(1) << (bit % 8)
  expect Memory.decode(saved, "a") is none
}

// saved/ records the fields, but not the checksum around them or what a position stands for.
test "a memory that an earlier build saved still means the same" {
  hex = "e3188616837fa8d4adfab2a102241ff4610604a102241ff4611cff0fa5d4e80aa102241ff4610300"
  saved = codec.from_hex(hex) else panic("that's hex")
  memory = Memory.decode(saved, "a")?.memory else panic("it should read back")
  expect memory.describe(Map(), "a").lines() == [
    "released a 1.1-1.3",
    "missing a 1.4",
    "waived a 1.5-1.6",
    "missing a 1.7-1.10",
    "unused a 1.11-1.end",
  ]
}
