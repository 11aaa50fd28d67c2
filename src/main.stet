// inbox COMMAND FOLDER
import cli
import io
import ./folders { Folders }
import ./names { Sender }
import ./receiver { Outcome }
import ./turn { Turn }
import ./watcher

// The claims in src/turn.stet say when these steps are safe, so nothing else may take them.
claim never uses Folders.write_receipt except [Turn.receive, Turn.receive_end_notice]
claim never uses Folders.remove_from_spool except [Turn.receive, Turn.receive_end_notice]
claim never uses Folders.store except [Turn.receive]
claim never uses Folders.stage except [Turn.release]
claim never uses Folders.publish except [Turn.release]
claim never uses Folders.remove_held except [Turn.release]

// Files agencies' messages once each, and in each sender's order.
data Inbox { command: Command }

type Command =
  | init(folder: cli.File)  // make an inbox's folders
  | run(folder: cli.File)  // deal with all that's in the spool, and exit
  | watch(folder: cli.File, WatchOptions)  // deal with messages as they arrive
  | status(folder: cli.File)  // list each sender's ranges
  | waive(folder: cli.File, sender: Sender, range: Text)  // stop waiting for missing messages

Inbox is cli.Cli { command as "COMMAND" }

data WatchOptions {
  remind: Interval = 10m,  // how long to wait before asking again for the same messages
}

WatchOptions is cli.Cli { remind as "--remind DURATION" }

type Interval = Duration where it > 0s

fn exit_code(outcome: Outcome) -> u8 {
  if outcome.has_failed { 1 } else { 0 }
}

fn perform(command: Command) -> u8 {
  match command {
    :init(folder) => {
      folders.create(folder.path())
      0
    }
    :run(folder) => exit_code(receiver.run_once(folders.open_and_tidy(folder.path())))
    :watch(folder, options) => {
      watcher.watch(folder.path(), options.remind)
      0
    }
    :status(folder) => {
      // The lock is dropped before printing, so that a slow reader can't hold up the receiver.
      (report, outcome) = receiver.status(Folders.open(folder.path()))
      io.write_stdout(report)
      exit_code(outcome)
    }
    :waive(folder, sender, range) => {
      span = names.parse_span(range)
        else return cli.report(cli.invalid("inbox", "RANGE must be like 1.3, 1.3-1.5 or 1.3-1.end"))

      exit_code(receiver.waive(folders.open_and_tidy(folder.path()), sender, span))
    }
  }
}

fn main() -> u8 {
  options = cli.read<Inbox>("inbox") catch e { return cli.report(e) }
  perform(options.command) catch e { io.report(1, "inbox: {e}") }
}
