// inbox COMMAND FOLDER
import cli
import io
import ./folders { Folders }
import ./listing
import ./memory { Memory }
import ./names { Position, Sender, TakeBack }
import ./operator
import ./receiver { Outcome }
import ./steps { Steps }
import ./take_backs
import ./turn { Turn }
import ./watcher

// These lists say who may take each step, which may be by way of a helper. No step has two lists,
// so to see all the ways to one, follow the lists from each name to the next.

// The proof in src/promise.stet counts on each of these steps going through `Steps`, which checks
// and notes it. Then the claims of the functions that may call `Steps` say when it's safe.
claim never uses Folders.store except [Steps.store]
claim never uses Steps.store except [Turn.receive]

claim never uses Folders.write_receipt except [Steps.write_receipt, Turn.receive_end_notice]
claim never uses Steps.write_receipt except [Turn.receive]

claim never uses Folders.stage except [Steps.stage]
claim never uses Steps.stage except [Turn.release]

claim never uses Folders.publish except [Steps.publish]
claim never uses Steps.publish except [Turn.release]

claim never uses Folders.remove_held except [Steps.remove_held]
claim never uses Steps.remove_held except [Turn.release]

claim never uses Folders.place_order except [Steps.place_order]
claim never uses Steps.place_order except [Turn.reject, Turn.reopen]

claim never uses Folders.set_aside_held except [Steps.set_aside_held]
claim never uses Steps.set_aside_held except [take_backs.finish]

claim never uses Folders.remove_order except [Steps.remove_order]
claim never uses Steps.remove_order except [take_backs.finish]

claim never uses Folders.save_memory except [Steps.save_memory]

claim never uses Steps.save_memory except [
  Turn.begin,
  Turn.receive,
  Turn.receive_end_notice,
  Turn.waive,
  Turn.release,
]

// That proof also counts on each turn starting from a fresh listing, as these functions claim.
claim never uses Steps.begin except [Turn.begin]
claim never uses Turn.begin except [receiver.take_turn, operator.begin_alone]
claim never uses receiver.take_turn except [receiver.pass]

// An order is carried out as a turn begins, and nothing else revokes a receipt.
claim never uses Folders.revoke_receipt except [take_backs.finish]
claim never uses take_backs.finish except [Turn.begin]

// These two keep the rules in src/arrival_rules.stet, of when a file is deleted or a series reused.
claim never uses Folders.remove_from_spool except [Turn.receive, Turn.receive_end_notice]
claim never uses Memory.record_reuse except [Turn.receive]

// Besides a waiver, only an end notice can close a gap without its message.
claim never uses Memory.end_series except [Turn.receive_end_notice]
claim never uses Turn.receive_end_notice except [receiver.receive_all]

// Only `status`, which changes nothing, can open another user's inbox.
claim never uses Folders.open_as_any_user except [Folders.open, operator.status]

// These are the only ways to change a file.
claim never uses files except [
  files.read,
  folders.create,
  Folders.open_as_any_user,
  folders.open_and_tidy,
  Folders.remake_record_folder,
  Folders.settle,
  Folders.sync,
  Folders.save_memory,
  Folders.store,
  Folders.write_receipt,
  Folders.write_refusal,
  Folders.write_request,
  Folders.withdraw_request,
  Folders.set_aside,
  Folders.remove_from_spool,
  Folders.stage,
  Folders.publish,
  Folders.remove_held,
  Folders.place_order,
  Folders.revoke_receipt,
  Folders.set_aside_held,
  Folders.remove_order,
]

// Files agencies' messages once each, and in each sender's order.
data Inbox { command: Command }

type Command =
  | init(folder: cli.File)  // make an inbox's folders
  | run(folder: cli.File)  // deal with all that's in the spool, and exit
  | watch(folder: cli.File, WatchOptions)  // deal with messages as they arrive
  | status(folder: cli.File)  // list each sender's ranges
  | waive(folder: cli.File, sender: Sender, range: Text)  // stop waiting for missing messages
  | reject(folder: cli.File, sender: Sender, range: Text)  // take back held messages
  | reopen(folder: cli.File, sender: Sender, series: Text)  // take back a series' end notice

Inbox is cli.Cli { command as "COMMAND" }

data WatchOptions {
  remind: Interval = 10m,  // how long to wait before asking again for the same messages
}

WatchOptions is cli.Cli { remind as "--remind DURATION" }

type Interval = Duration where it > 0s

fn exit_code(outcome: Outcome) -> u8 {
  if outcome.has_failed { 1 } else { 0 }
}

fn report_wrong_range() -> u8 {
  cli.report(cli.invalid("inbox", "RANGE must be like 1.3, 1.3-1.5 or 1.3-1.end"))
}

spec fn Command.waives(self, sender: Sender, position: Int) -> Bool {
  self is :waive(_, named, range)
    and named == sender
    and names.parse_span(range) is some(span)
    and span.has(position)
}

spec fn Command.orders(self, sender: Sender, order: TakeBack) -> Bool {
  match order {
    :reject(span) =>
      self is :reject(_, named, range) and named == sender and names.parse_span(range) == span
    :reopen(notice) => self is :reopen(_, named, number)
      and named == sender
      and names.parse_series(number) == names.series_of(notice)
  }
}

fn perform(command: Command) -> u8 {
  // Only `waive` waives, and only the sender and the range that it names. No waiver is taken back.
  claim before Folders.save_memory(_, sender, saved) {
    last Folders.load_memory(_, owner) returned loaded and owner == sender and every n: Int {
      saved.waived.covers(n) == loaded.memory.waived.covers(n)
        or saved.waived.covers(n) and command.waives(sender, n)
    }
  }

  // Only `reject` and `reopen` order a take-back, and only of what they name.
  claim before Folders.place_order(_, sender, order) { command.orders(sender, order) }

  // No save forgets anything that was loaded, except an end that there's an order to take back.
  claim before Folders.save_memory(_, sender, saved) {
    last listing.survey returned found
      and last Folders.load_memory(_, _) returned loaded
      and saved.follows(loaded.memory, found.order_for(sender))
  }

  // A message that was found in the spool is never given up, whether or not it could be stored.
  claim before Folders.save_memory(_, sender, saved) {
    last listing.survey returned found
      and last Folders.load_memory(_, _) returned loaded
      and every n: Position {
        if found.has_in_spool(sender, n) {
          saved.skips_as(loaded.memory, found.order_for(sender), n)
        }
      }
  }

  match command {
    :init(folder) => {
      folders.create(folder.path())
      0
    }
    :run(folder) => exit_code(receiver.run_once(folders.open_and_tidy(folder.path())))
    :watch(folder, options) => {
      watcher.watch(folder.path(), options.remind)
      0
    }
    :status(folder) => {
      // The lock is dropped before printing, so that a slow reader can't hold up the receiver.
      (report, outcome) = operator.status(folder.path())
      io.write_stdout(report)
      exit_code(outcome)
    }
    :waive(folder, sender, range) => {
      span = names.parse_span(range) else return report_wrong_range()
      exit_code(operator.waive(folders.open_and_tidy(folder.path()), sender, span))
    }
    :reject(folder, sender, range) => {
      span = names.parse_span(range) else return report_wrong_range()
      exit_code(operator.reject(folders.open_and_tidy(folder.path()), sender, span))
    }
    :reopen(folder, sender, number) => {
      series = names.parse_series(number)
        else return cli.report(cli.invalid("inbox", "SERIES must be a number from 1 to 999999"))

      exit_code(operator.reopen(folders.open_and_tidy(folder.path()), sender, series))
    }
  }
}

fn main() -> u8 {
  // So the claims on `perform` cover every save and every order.
  claim never uses files except [perform]

  options = cli.read<Inbox>("inbox") catch e { return cli.report(e) }
  perform(options.command) catch e { io.report(1, "inbox: {e}") }
}
