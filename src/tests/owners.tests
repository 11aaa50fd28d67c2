// Only the owner of held/ can change an inbox.
import file_details
import io
import server/scenarios { main_host, run_command, start_command, wait }
import ../layout { Place }
import ../main { with_inbox }
import ./helpers/box { all_files, exchange, has_folder, names_in, remove, run, send, status }

// The commands run as root, which is user 0.
fn give_to(user: Int, path: Str) {
  main_host().run_function(() => {
    file_details.set_metadata(io.Folder.open_to_edit("box"), path, user: user)
  })
}

test "a pass by root stores nothing in another user's inbox" with scenarios {
  with_inbox(() => {
    for place in Place.all { give_to(1234, place.name) }
    send("a.1.2")
    run(exit_code: 1)
    expect names_in("held").is_empty()
  })
}

const changing_commands: List<Text> = [
  "init box",
  "run box",
  "watch box",
  "waive box a 1.1",
  "reject box a 1.2",
  "reopen box a 1",
]

fn wrong_user(owner: Int) -> Text { "belongs to user {owner}, so run this as that user" }

// Leaves work for each command, and whatever a run that's cut short leaves to be tidied.
fn leave_work_undone() {
  _ = exchange("a.1.2 a.1.3.end")
  send("b.1.1 b.1.3 notes.txt")
  _ = simulate(() => run_command("run box"))
  remove("mirror")
}

test "whatever is left to do, a command by anyone but the owner of held/ changes nothing"
    with scenarios {
  with_inbox(() => {
    leave_work_undone()
    state = status()
    give_to(1234, "held")
    before = all_files()
    for command in changing_commands {
      process = start_command(command)
      expect process.wait_for_exit(1m) == 1 and process.stderr().contains(wrong_user(1234))
      expect all_files() == before and not has_folder("mirror")
    }

    expect status() == state
  })
}

test "watch stops once its inbox is handed to another user" with scenarios {
  with_inbox(() => {
    watching = start_command("watch box")
    wait(1s)
    give_to(1234, "held")
    send("a.1.1")
    before = all_files()
    expect watching.wait_for_exit(1m) == 1 and watching.stderr().contains(wrong_user(1234))
    expect all_files() == before
  })
}

test "only held/ says whose an inbox is" with scenarios {
  with_inbox(() => {
    give_to(1234, each("", "spool", "memory", "mirror", "collection", "outbox", "refused"))
    expect run_command("init box").exit_code == 0 and exchange("a.1.1") == "a.1.1"
  })
}
