// A pass over the whole inbox, in which each sender gets a turn.
import io
import ./arrivals { Arrival, InSpool, has_message }
import ./folders { Folders, Spooled }
import ./listing { Files, Survey, survey }
import ./names { Position, Sender }
import ./ranges { Span }
import ./requests { Requests }
import ./turn { Turn, has_left_spool, keeps_what_stays }

// What a pass had to leave for a later one.
pub data Outcome { has_failed: Bool = false, has_unfinished_file: Bool = false }

pub fn Outcome.report(edit self, problem: LogLine) {
  Log.line("inbox: {problem}")
  @has_failed = true
}

// Returns none unless the name is that of a complete file that can be read.
fn pick_up(inbox: Folders, name: Str, edit outcome: Outcome) -> Spooled? {
  claim before Folders.set_aside(_, moved) {
    moved == name and Folders.inspect returned :not_a_file
  }

  finding = inbox.inspect(name) catch e {
    outcome.report("{e}")
    return none
  }

  match take finding {
    :complete(spooled) => return spooled
    :being_written => outcome.has_unfinished_file = true
    :not_a_file => set_aside(inbox, name, "it isn't a regular file", edit outcome)
    :gone => {}
  }

  none
}

fn set_aside(inbox: Folders, name: Str, reason: LogLine, edit outcome: Outcome) {
  inbox.set_aside(name) catch e { return outcome.report("{e}") }
  Log.line("refused {name}: {reason}")
}

// Finds a message in this range that has arrived but isn't stored yet, so that it only seems
// missing.
pub fn find_unstored(current: Turn, in_spool: InSpool, span: Span) -> Position? {
  claim if result is none {
    every n: Position {
      if in_spool.has(n) and span.has(n) { not current.awaits(n) }
    }
  }

  for (_, position) in in_spool.files {
    if span.has(position) and current.awaits(position) { return position }
  }

  none
}

fn receive_all(
  inbox: Folders,
  edit current: Turn,
  arrivals: [Arrival],
  edit left: InSpool,
  edit outcome: Outcome,
) {
  proved require current.knows_what_is_held()
  claim current.memory.forgets_nothing_of((old current).memory)
  claim keeps_what_stays(left, old left)
  claim before Turn.receive_end_notice(_, _, spooled, position) {
    any arrival in arrivals {
      arrival.name == spooled.name
        and arrival.message.is_end_notice
        and arrival.message.position == position
    }
  }

  claim before Turn.receive(_, _, spooled, position, file_type) {
    any arrival in arrivals {
      arrival.name == spooled.name
        and not arrival.message.is_end_notice
        and arrival.message.position == position
        and arrival.message.file_type == file_type
    }
  }

  listed = InSpool.of(arrivals)
  for arrival in arrivals.sorted_by(each => each.rank()) {
    // After a failed store, an end notice could cover a message that's on the disk after all.
    invariant current.knows_what_is_held()

    // No end notice has cut off a message that's in the spool.
    invariant every n: Position {
      if has_message(arrivals, n) { current.memory.skips(n) == (old current).memory.skips(n) }
    }

    invariant keeps_what_stays(left, old left)

    Arrival { name, message } = arrival
    spooled = pick_up(inbox, name, edit outcome) else continue
    if message.is_end_notice {
      // Only an operator can take a notice back, so it waits for a message that would contradict
      // it.
      if find_unstored(current, listed, names.rest_of_series(message.position)) is none {
        current.receive_end_notice(inbox, spooled, message.position, edit left)
      }

      continue
    }

    current.receive(
      inbox,
      spooled,
      message.position,
      message.file_type,
      edit left,
    ) catch io.Error { reason: :changed, .. } {
      outcome.has_unfinished_file = true
    }
  }
}

// If the spool can't be synced, all the arrivals count as left, since a power cut could bring them
// back.
fn settle_spool(inbox: Folders, arrivals: [Arrival], edit left: InSpool, edit outcome: Outcome) {
  claim every arrival in arrivals {
    arrival.message.is_end_notice
      or left.has(arrival.message.position)
      or identical(left, old left) and Folders.sync(place: :spool) returned _
  }

  if arrivals.is_empty() { return }
  inbox.sync(:spool) catch e {
    outcome.report("{e}")
    left = InSpool.of(arrivals)
  }
}

fn take_turn(
  inbox: Folders,
  sender: Sender,
  files: Files,
  edit asked: Requests,
  edit outcome: Outcome,
) {
  claim before Folders.save_memory(_, saved_for, saved) {
    last Folders.load_memory(_, owner) returned loaded
      and owner == saved_for
      and saved.waived == loaded.memory.waived
  }

  claim before Folders.save_memory(_, _, saved) {
    last Folders.load_memory(_, _) returned loaded and saved.follows(loaded.memory, files.order)
  }

  // A message that has reached the spool is never given up, whether or not it could be stored.
  claim before Folders.save_memory(_, saved_for, saved) {
    saved_for == sender and last Folders.load_memory(_, _) returned loaded and every n: Position {
      if has_message(files.arrivals, n) { saved.skips_as(loaded.memory, files.order, n) }
    }
  }

  // Its number stays held until it has left the spool, or there's a fingerprint to judge it by.
  claim before Folders.remove_held(_, message) {
    last Folders.save_memory(_, _, saved) returned _ and every arrival in files.arrivals {
      if arrival.message.position == message.position and not arrival.message.is_end_notice {
        saved.fingerprints.has(message.position)
          or has_left_spool(arrival.name) and Folders.sync(place: :spool) returned _
      }
    }
  }

  claim never uses Folders.set_aside except [pick_up, Turn.receive, Turn.receive_end_notice]
  claim Turn.begin.calls.size <= 1
  claim before Turn.begin(_, owner, held, pending) {
    owner == sender and held == files.held and pending == files.order
  }

  claim Turn.begin failed _ or Turn.release called
  claim if succeeds {
    Turn.release returned _
      and last Turn.gaps returned gaps
      and Requests.update(sender: sender, gaps: gaps) returned _
  }

  var current = Turn.begin(inbox, sender, files.held, files.order)

  // What's stored is released even if the rest can't be. Collecting it may be what makes room.
  var left = InSpool.of(files.arrivals)
  receive_all(inbox, edit current, files.arrivals, edit left, edit outcome) catch e {
    outcome.report("{e}")
  }

  settle_spool(inbox, files.arrivals, edit left, edit outcome)
  current.release(inbox, left)
  asked.update(inbox, sender, current.gaps(), current.memory.take_backs)
}

// A sender that gets no turn has no gaps, but a pass that failed may have asked it for some.
fn withdraw_other_requests(inbox: Folders, found: Survey, edit asked: Requests) {
  for sender in inbox.list_requested() {
    if not found.senders.has(sender) { asked.withdraw(inbox, sender) }
  }
}

// A failure ends only the turn of the sender that it's about.
pub fn pass(inbox: Folders, edit asked: Requests) -> Outcome {
  claim survey failed _
    or Folders.remake_record_folder failed _
    or last survey returned found
      and every sender, _ in found.senders { take_turn(sender: sender) called }

  // Nothing has changed a sender's files between their listing and its turn.
  claim before take_turn(_, sender, files) {
    last survey returned found
      and found.senders.get(sender) == files
      and take_turn(sender: sender) never called
  }

  found = survey(inbox)
  inbox.remake_record_folder()
  var outcome = Outcome {}
  for sender, files in found.senders {
    invariant every other: Sender {
      if _rest.has(other) { take_turn(sender: other) never called }
    }

    take_turn(inbox, sender, files, edit asked, edit outcome) catch e {
      outcome.report("{sender} has to wait: {e}")
    }
  }

  withdraw_other_requests(inbox, found, edit asked) catch e { outcome.report("{e}") }
  for name in found.strays {
    if pick_up(inbox, name, edit outcome) is none { continue }
    set_aside(inbox, name, "its name isn't SENDER.SERIES.NUMBER", edit outcome)
  }

  outcome
}

// Makes a pass that asks for all that's missing.
pub fn run_once(inbox: Folders) -> Outcome {
  var asked = Requests.new(0s)
  pass(inbox, edit asked)
}
