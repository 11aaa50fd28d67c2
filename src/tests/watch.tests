// `watch` as a whole command. src/watcher.tests tries its events, and requests.tests its reminders.
import server/scenarios { main_host, run_command, set_disk_fault, start_command, wait }
import ../main { with_inbox }
import ./helpers/box { collect, exchange, names_in, remove, replies, send, waive }
import ./helpers/faults { at_each_file_operation }
import ./helpers/spoiling { record_folders }

test "watch releases what's waiting and what arrives, and lets a waiver in" with scenarios {
  with_inbox(() => {
    send("a.1.1")
    watching = start_command("watch box")
    wait(1s)
    expect collect() == "a.1.1"
    send("a.1.1 a.1.2 a.1.4")
    wait(1s)
    expect collect() == "a.1.2"
    expect waive("a 1.3") == 0
    send("a.1.3 a.1.5")
    wait(1s)
    expect collect() == "a.1.4 a.1.5"
    watching.signal(:kill)
  })
}

test "watch carries on once a failing disk has recovered" with scenarios {
  with_inbox(() => {
    watching = start_command("watch box")
    wait(1s)
    set_disk_fault(each(:full, :error))
    send("a.1.1")
    wait(30s)
    expect names_in("outbox").is_empty() and names_in("collection").is_empty()
    set_disk_fault(:ok)
    wait(11s)
    expect collect() == "a.1.1" and replies() == ["received a.1.1"]
    watching.signal(:kill)
  })
}

// Setting `files` causes no event.
test "watch soon tries a file again that changed at any point in a pass" with scenarios {
  with_inbox(() => {
    send("a.1.1")
    (watching, _) = at_each_file_operation(
      240,
      () => {
        started = start_command("watch box")
        wait(2s)
        started
      },
      () => main_host().edit_disk(disk => {
        if edit disk.files.get("box/spool/a.1.1") is some(text) { text.extend(" and more") }
      }),
    )

    expect collect() is "a.1.1" | "a.1.1 and more"
    watching.signal(:kill)
  })
}

test "watch repairs a record that's lost while it runs" with scenarios {
  with_inbox(() => {
    expect exchange("a.1.1") == "a.1.1"
    remove("mirror")
    watching = start_command("watch box")
    for folder in record_folders {
      wait(11s)
      remove(folder)
    }

    send("a.1.1 a.1.2")
    wait(1s)
    expect collect() == "a.1.2"
    watching.signal(:kill)
  })
}

test "watch doesn't start on a folder that isn't an inbox" with scenarios {
  with_inbox(() => {
    expect run_command(each("watch nowhere", "watch box/held")).exit_code == 1
  })
}
