// A sender's files in the spool.
//
// A turn keeps a copy, called `left`, and takes each file out of that as it leaves the spool.
import ./names { Message, Position }

pub data Arrivals { by_name: Map<Text, Message> = Map() }

// An end notice doesn't count.
pub spec fn Arrivals.has_message(self, position: Position) -> Bool {
  any _, message in @by_name { message.position == position and not message.is_end_notice }
}

pub fn Arrivals.message_positions(self) -> Set<Position> {
  claim every n: Position { result.has(n) == @has_message(n) }

  var positions = Set<Position>()
  for _, message in @by_name {
    if not message.is_end_notice { positions.add(message.position) }
  }

  positions
}

// An end notice comes after its series' messages, so that if it contradicts one, it's the notice
// that's refused.
fn rank(message: Message) -> (Int, Bool, Int) {
  (names.series_of(message.position), message.is_end_notice, message.position)
}

// Returns each name and its message, in the order that a turn deals with them.
pub fn Arrivals.in_order(self) -> List<(Text, Message)> {
  var all = @by_name.map((name, message) => (name, message))
  all.sort_by(((_, message)) => rank(message))
  all
}
