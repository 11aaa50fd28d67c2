// The operator's commands: `waive`, `reject`, `reopen` and `status`.
import ./arrivals { InSpool }
import ./folders { Folders }
import ./listing { Files, survey }
import ./memory { Held, Memory }
import ./names { Message, Sender, Series, TakeBack }
import ./ranges { Span }
import ./receiver { Outcome, find_unstored, run_once }
import ./turn { Turn }

pub data StillInSpool { message: Message }

pub StillInSpool is Shown {
  fn text(self) -> LogLine {
    "{@message.name()} is still in the spool, so nothing was waived"
  }
}

spec fn is_as_last_listed(sender: Sender, held: Held, pending: TakeBack?) -> Bool {
  last survey returned found
    and held == found.files_of(sender).held
    and pending == found.order_for(sender)
}

// Begins one sender's turn outside a pass. Also returns its messages in the spool, which stay
// there.
fn begin_alone(inbox: Folders, sender: Sender) -> (Turn, InSpool) {
  claim before Turn.begin(_, owner, held, pending) {
    owner == sender and is_as_last_listed(sender, held, pending)
  }

  files = survey(inbox).files_of(sender)
  inbox.remake_record_folder()
  (Turn.begin(inbox, sender, files.held, files.order), InSpool.of(files.arrivals))
}

pub fn waive(inbox: Folders, sender: Sender, span: Span) -> Outcome {
  claim if succeeds { Turn.waive(span: span) returned _ }
  claim after Turn.waive(_, _, _) returned _ { run_once called }

  // No pass comes between the turn's beginning and the waiver.
  claim before Turn.waive(_, _, _) {
    last Turn.begin(_, owner, held, pending) returned _
      and owner == sender
      and is_as_last_listed(sender, held, pending)
  }

  // The missing messages may be in the spool by now. Whatever fails here is tried again below.
  _ = run_once(inbox)

  var (current, in_spool) = begin_alone(inbox, sender)
  if find_unstored(current, in_spool, span) is some(position) {
    fail StillInSpool { message: Message { sender, position } }
  }

  current.waive(inbox, span)
  run_once(inbox)
}

// The spool isn't taken in first, since an arrival could make it too late to take something back.
pub fn reject(inbox: Folders, sender: Sender, span: Span) -> Outcome {
  claim before run_once(_) { Folders.place_order returned _ }
  claim after Folders.place_order(_, _, _) returned _ { run_once called }

  (current, _) = begin_alone(inbox, sender)
  current.reject(inbox, span)
  run_once(inbox)
}

// Like `reject`, for a series' end notice.
pub fn reopen(inbox: Folders, sender: Sender, series: Series) -> Outcome {
  claim before run_once(_) { Folders.place_order returned _ }
  claim after Folders.place_order(_, _, _) returned _ { run_once called }

  (current, _) = begin_alone(inbox, sender)
  current.reopen(inbox, series)
  run_once(inbox)
}

// What an order names has been taken back, even if that isn't finished yet.
fn describe(sender: Sender, files: Files, memory: Memory) -> Text {
  order = files.order else return memory.describe(files.held, sender)
  var held = copy files.held
  for position in memory.rejected_by(files.held, order) { held.swap_remove(position) }
  memory.after_take_back(order).describe(held, sender)
}

// Describes every sender whose memory can be read, and changes nothing.
pub fn status(path: Path) -> (Text, Outcome) {
  claim never uses files except [files.read, Folders.open_as_any_user, Folders.settle]

  inbox = Folders.open_as_any_user(path)
  var report = "", outcome = Outcome {}
  for sender, files in survey(inbox).senders {
    loaded = inbox.load_memory(sender) catch e {
      outcome.report("{e}")
      continue
    }

    report.add(describe(sender, files, loaded.memory))
  }

  (report, outcome)
}
