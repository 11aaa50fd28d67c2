// inbox COMMAND FOLDER
import cli
import io
import ./folders { Folders }
import ./receiver

// Files agencies' messages once each, and in each sender's order.
data Inbox { command: Command }

type Command =
  | init(folder: cli.File)  // make an inbox's folders
  | run(folder: cli.File)   // deal with all that's in the spool, and exit

Inbox is cli.Cli { command as "COMMAND" }

fn perform(command: Command) -> u8 {
  match command {
    :init(folder) => folders.create(folder.path())
    :run(folder) => {
      inbox = Folders.open(folder.path())
      inbox.tidy()
      if receiver.pass(inbox).has_failed { return 1 }
    }
  }

  0
}

fn main() -> u8 {
  options = cli.read<Inbox>("inbox") catch e { return cli.report(e) }
  perform(options.command) catch e { io.report(1, "inbox: {e}") }
}
