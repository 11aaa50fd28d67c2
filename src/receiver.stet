// A pass over the whole inbox, in which each sender gets a turn.
import ./folders { Folders }
import ./names { Position, Sender }
import ./turn { Turn }

// What a pass had to leave for a later one.
pub data Outcome { has_failed: Bool = false }

data Arrival { name: Text, position: Position }

// The files of one sender.
data Files { held: Set<Position> = Set(), arrivals: List<Arrival> = [] }

fn files_by_sender(inbox: Folders) -> Map<Sender, Files> {
  var senders = Map<Sender, Files>()
  for name in inbox.list(:held) {
    message = names.parse_message(name) else continue
    senders.get_or_insert(message.sender, Files {}).held.add(message.position)
  }

  for name in inbox.list(:spool) {
    message = names.parse_message(name) else continue
    arrival = Arrival { name, position: message.position }
    senders.get_or_insert(message.sender, Files {}).arrivals.push(arrival)
  }

  senders
}

fn take_turn(inbox: Folders, sender: Sender, files: Files) {
  var current = Turn.begin(inbox, sender, files.held)
  for arrival in files.arrivals { current.receive(inbox, arrival.name, arrival.position) }
  if not files.arrivals.is_empty() { inbox.sync(:spool) }
  current.release(inbox)
}

// A failure ends only the turn of the sender that it's about.
pub fn pass(inbox: Folders) -> Outcome {
  var outcome = Outcome {}
  for sender, files in files_by_sender(inbox) {
    take_turn(inbox, sender, files) catch e {
      Log.line("inbox: {sender} has to wait: {e}")
      outcome.has_failed = true
    }
  }

  outcome
}
