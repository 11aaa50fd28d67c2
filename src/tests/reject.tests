// `reject` takes back held messages. take_backs.tests has what it shares with `reopen`.
import server/scenarios { power_loss, run_command, write_file }
import ../main { with_inbox }
import ./helpers/box {
  all_names_in, collect, exchange, expect_to_fail_and_change_nothing, log_of, names_in, remove,
  replies, run, send, status, take_all, taken_back, waive,
}
import ./helpers/faults { run_with_disk_error, while_denied }
import ./helpers/spoiling { lose_half_saved_release, record_folders }

test "reject takes back what's held in its range, and nothing else" with scenarios {
  with_inbox(() => {
    _ = exchange("a.1.2 a.1.4 a.1.6 a.1.7.end a.2.1 b.1.4")
    expect waive("a 1.5") == 0
    write_file("box/refused/a.1.4", "earlier")
    expect log_of("reject box a 1.3-1.end").lines() == ["rejected a.1.4", "rejected a.1.6"]
    expect names_in("refused") == ["a.1.4", "a.1.4~2", "a.1.6"]
    expect take_all("refused") == ["earlier", "a.1.4", "a.1.6"]
    expect replies() == [
      "received a.1.2",
      taken_back("a.1.4"),
      taken_back("a.1.6"),
      "received a.1.7.end",
      "received a.2.1",
      "missing a 1.1\nmissing a 1.3-1.4\nmissing a 1.6",
      "received b.1.4",
      "missing b 1.1-1.3",
    ]

    expect exchange("a.1.1 a.1.3 a.1.4 a.1.6") == "a.1.1 a.1.2 a.1.3 a.1.4 a.1.6 a.2.1"
  })
}

test "whatever comes under a rejected number is new, even if it was waiting" with scenarios {
  with_inbox(() => {
    _ = exchange("a.1.2")
    text = each("a.1.2", "other")
    send("a.1.1")
    write_file("box/spool/a.1.2", text)
    _ = log_of("reject box a 1.2")
    expect collect() == "a.1.1 {text}" and take_all("refused") == ["a.1.2"]
    expect replies() == ["received a.1.1", "received a.1.2", taken_back("a.1.2")]
  })
}

test "a sender with nothing left is gone, and so is its request" with scenarios {
  with_inbox(() => {
    _ = exchange("a.1.7")
    if each(false, true) { remove(each(record_folders)) }
    _ = log_of("reject box a 1.7")
    expect status() == "" and replies() == [taken_back("a.1.7")]
    expect all_names_in("held").is_empty()
  })
}

test "a reject that's too late or finds nothing held changes nothing" with scenarios {
  with_inbox(() => {
    _ = exchange("a.1.1 a.1.3")
    send("a.1.2 a.1.4 b.1.2 notes.txt")
    expect_to_fail_and_change_nothing("reject box a {each("1.1", "1.1-1.3")}", "too late")
    for what in ["a 1.2", "a 1.4-2.end", "b 1.2"] {
      expect_to_fail_and_change_nothing("reject box {what}", "has no held message")
    }
  })
}

test "a take-back that can't be finished holds back only its own sender" with scenarios {
  with_inbox(() => {
    _ = exchange("a.1.2")
    send("a.1.1 b.1.1")
    while_denied(["box/refused/a.1.2"], () => {
      _ = log_of("reject box a 1.2", exit_code: 1)
      expect collect() == "b.1.1" and status() == "released b 1.1\n"
    })

    expect exchange("") == "a.1.1" and take_all("refused") == ["a.1.2"]
  })
}

test "a reject that fails to save its order takes nothing back" with scenarios {
  with_inbox(() => {
    _ = exchange("a.1.2")
    result = run_with_disk_error("reject box a 1.2", operation: each(1..=150))
    if result.stderr.contains("a.reject.1.2") and not result.stderr.contains("has to wait") {
      expect result.exit_code == 1 and status().contains("held a 1.2")
    }
  })
}

test "whatever fails, a reject has taken back all or nothing, as status shows" with scenarios {
  with_inbox(() => {
    _ = exchange("a.1.2 a.1.4")
    (before, unsent) = (status(), all_names_in("outbox"))
    code = simulate(() => run_command("reject box a 1.1-1.end").exit_code)
    if each(false, true) { power_loss() }
    state = status()
    remove(each(record_folders))
    run()
    power_loss()
    expect status() == state
    if state == before {
      expect code != 0 and all_names_in("outbox") == unsent and all_names_in("refused").is_empty()
      expect exchange("a.1.1 a.1.3") == "a.1.1 a.1.2 a.1.3 a.1.4"
    } else {
      expect state == "" and all_names_in("held").is_empty()
      expect replies() == [taken_back("a.1.2"), taken_back("a.1.4")]
      expect Set.of(take_all("refused")) == Set.of(["a.1.2", "a.1.4"])
      expect exchange("a.1.1 a.1.3") == "a.1.1"
    }
  })
}

test "wherever a run was cut short, a message is either rejected or released" with scenarios {
  with_inbox(() => {
    _ = exchange("a.1.2")
    send("a.1.1")
    _ = simulate(() => run_command("run box"))
    is_committed = status().contains("released")
    result = run_command("reject box a 1.2")
    expect result.exit_code == if is_committed { 1 } else { 0 }
    expect result.stderr.contains("too late") == is_committed
    run()
    expect collect() == if is_committed { "a.1.1 a.1.2" } else { "a.1.1" }
    expect all_names_in("collection").is_empty()

    write_file("box/spool/a.1.2", "other")
    expect exchange("") == if is_committed { "" } else { "other" }
  })
}

test "whatever fails, a restored copy doesn't pass a rejected message off as released"
    with scenarios {
  with_inbox(() => {
    expect exchange("a.1.1") == "a.1.1"
    ahead = lose_half_saved_release("a.1.2 a.1.3.end a.2.1", "a.000001.000000000002")
    code = simulate(() => run_command("reject box a 1.2-2.1").exit_code)
    write_file("box/memory/a", ahead)
    state = status()
    run()
    if state.contains("released a 2.1") {
      expect code != 0 and collect() == "a.1.2 a.2.1" and names_in("refused").is_empty()
      expect not names_in("outbox").any(name => name.ends_with(".refusal"))
    } else {
      expect replies().has(taken_back("a.1.2"))
      expect exchange("a.1.2 a.1.3.end a.2.1") == "a.1.2 a.2.1"
    }
  })
}
