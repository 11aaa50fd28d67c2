// Makes a pass whenever something arrives in the spool.
//
// No signal is handled, since it's safe to kill the receiver at any moment.
import file_watch { TreeWatch }
import io
import system
import tasks
import unix
import ./folders { Folders }
import ./layout { Place }
import ./names
import ./receiver { Outcome }
import ./requests { Requests }

// A pass is made this often anyway, for reminders and to try again after a failure.
const longest_idle = 10s

// Linux reports a close just before the file stops counting as open, so no event may follow.
const idle_with_unfinished_file = 1s

// The lock has no queue, so this is when other commands get it, however busy the spool is.
const rest_between_passes = 100ms

// Runs until it's killed. Fails if it can't start, the spool is removed or the inbox changes hands.
pub fn watch(path: Path, remind_after: Duration) {
  folders.open_and_tidy(path).settle()

  // The watch begins before the first pass, so that nothing can arrive unseen between the two.
  var spool = file_watch.watch_tree_filtered(Place.spool.path_in(path), [], is_unwatched)
  var asked = Requests.new(remind_after)
  loop {
    outcome = receiver.pass(Folders.open(path), edit asked) catch io.Error(e) {
      Log.line("inbox: {e}")
      Outcome { has_failed: true }
    }

    if tasks.sleep(rest_between_passes) is not :woke { return }
    idle = if outcome.has_unfinished_file { idle_with_unfinished_file } else { longest_idle }
    tasks.limit_waits(min(idle, remind_after), () => wait_for_arrival(edit spool))
  }
}

// No message is in a folder, and a sender's folders could use up all the system's watches.
fn is_unwatched(_path: [u8], is_folder: Bool) -> Bool { is_folder }

fn wait_for_arrival(edit spool: TreeWatch) {
  while spool.next_skipping(is_unwatched) is some(changes) {
    if changes.any(change => may_be_arrival(change)) { return }
  }
}

fn may_be_arrival(change: unix.Change) -> Bool {
  // Any of the lost events may have been an arrival.
  claim if change.kind is :events_lost { result }

  is_hidden = names.is_hidden(system.decode_file_name(change.name))
  match change.kind {
    :moved_here | :closed_after_write => not is_hidden
    // Some programs rename a file by linking its new name, and then removing the hidden one.
    :removed => is_hidden
    :events_lost => true
    :created | :written | :metadata_changed | :moved_away | :unreadable | :watch_ended => false
  }
}
