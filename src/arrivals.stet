// A sender's files in the spool.
import ./names { Message, Position }

pub data Arrival { name: Text, message: Message }

// An end notice comes after its series' messages, so that if it contradicts one, it's the notice
// that's refused.
pub fn Arrival.rank(self) -> (Int, Bool, Int) {
  (names.series_of(@message.position), @message.is_end_notice, @message.position)
}

// An end notice doesn't count.
pub spec fn has_message(arrivals: [Arrival], position: Position) -> Bool {
  any arrival in arrivals {
    arrival.message.position == position and not arrival.message.is_end_notice
  }
}

// The name and position of each message that's still in the spool. A turn begins with all that were
// listed, and takes each out as its file goes.
pub data InSpool { files: Set<(Text, Position)> }

pub fn InSpool.of(arrivals: [Arrival]) -> InSpool {
  claim every arrival in arrivals {
    arrival.message.is_end_notice or result.files.has((arrival.name, arrival.message.position))
  }

  var files = Set<(Text, Position)>()
  for arrival in arrivals {
    if not arrival.message.is_end_notice { files.add((arrival.name, arrival.message.position)) }
  }

  InSpool { files }
}

pub spec fn InSpool.has(self, position: Position) -> Bool {
  any file in @files { file.1 == position }
}

pub fn InSpool.positions(self) -> Set<Position> {
  claim every n: Position { result.has(n) == @has(n) }

  var all = Set<Position>()
  for (_, position) in @files { all.add(position) }
  all
}
