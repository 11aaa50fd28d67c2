// `reopen` takes back an end notice. take_backs.tests has what it shares with `reject`.
import server/scenarios { power_loss, run_command, write_file }
import ../main { with_inbox }
import ./helpers/box {
  all_names_in, exchange, expect_to_fail_and_change_nothing, log_of, names_in, replies, run, send,
  status, taken_back, waive,
}
import ./helpers/spoiling { lose_half_saved_release, other_than, record_folders, record_in, spoil }

test "reopen takes back one series' end, and later series wait again" with scenarios {
  with_inbox(() => {
    _ = exchange("a.1.1 a.1.3.end a.2.1.end a.3.1 b.1.1.end")
    expect log_of("reopen box a 01") == "reopened a.1.3.end\n"
    expect replies() == [
      "received a.1.1",
      taken_back("a.1.3.end"),
      "received a.2.1.end",
      "received a.3.1",
      "missing a 1.2-1.end",
      "received b.1.1.end",
    ]

    expect exchange("a.1.2 a.1.3") == "a.1.2 a.1.3"
    expect exchange("a.1.3.end") == "" and exchange("a.1.4.end") == "a.3.1"
    expect names_in("refused") == ["a.1.3.end"]
  })
}

test "reopen finds an end that touches its neighbors', even in the last series" with scenarios {
  with_inbox(() => {
    _ = exchange("a.999997.2.end a.999998.1.end a.999999.1.end")
    expect log_of("reopen box a 999998") == "reopened a.999998.1.end\n"
    expect log_of("reopen box a 999999") == "reopened a.999999.1.end\n"
    expect status() == "missing a 1.1-999997.1\nunused a 999997.2-999997.end\n"
    _ = log_of("reopen box a 999997")
    expect status() == "" and not names_in("outbox").has("a.request")
  })
}

test "reopen takes back no release, waiver, fingerprint or reused series" with scenarios {
  with_inbox(() => {
    _ = exchange("a.1.1 a.2.2")
    expect waive("a 1.3-1.end") == 0
    write_file("box/spool/a.1.1", "new")
    _ = exchange("a.1.4.end")
    _ = log_of("reopen box a 1")
    expect status().lines() == [
      "released a 1.1",
      "missing a 1.2",
      "waived a 1.3-1.end",
      "missing a 2.1",
      "held a 2.2",
      "reused a 1",
    ]

    _ = replies()
    expect exchange("a.1.1") == "" and replies().has("received a.1.1")
  })
}

test "a reopen that's too late or finds no end changes nothing" with scenarios {
  with_inbox(() => {
    _ = exchange("a.1.2.end a.1.1 a.2.1.end a.3.1 b.2.1")
    expect waive("b 1.1-1.end") == 0
    send("a.3.2.end c.1.1.end")
    for series in [1, 2] {
      expect_to_fail_and_change_nothing("reopen box a {series}", "too late")
    }

    for what in ["a 3", "b 1", "c 1"] {
      expect_to_fail_and_change_nothing("reopen box {what}", "has no end notice")
    }
  })
}

test "no spoiled record brings back an end, or loses the next, however often it's reopened"
    with scenarios {
  with_inbox(() => {
    _ = exchange("a.1.1")
    folder = each(record_folders)
    var versions = List.filled(1, record_in(folder))
    for step in ["a.1.2.end", "reopen", "a.1.2.end", "reopen", "a.1.5.end", "reopen", "a.1.3.end"] {
      _ = if step == "reopen" { log_of("reopen box a 1") } else { exchange(step) }
      state = status()
      expect state.contains("unused") == (step != "reopen")
      for older in versions {
        spoil(folder, :rolled_back, older)
        expect status() == state and log_of("run box").contains("repaired")
      }

      spoil(other_than(folder), :garbled, [])
      expect status() == state
      versions.push(record_in(folder))
    }
  })
}

test "whatever fails, an end either stands or is taken back, as status shows" with scenarios {
  with_inbox(() => {
    _ = exchange("a.1.2.end a.2.1")
    (before, unsent) = (status(), all_names_in("outbox"))
    folder = each(record_folders)
    older = record_in(folder)
    code = simulate(() => run_command("reopen box a 1").exit_code)
    if each(false, true) { power_loss() }
    state = status()
    spoil(folder, :rolled_back, older)
    run()
    power_loss()
    expect status() == state
    if state == before {
      expect code != 0 and all_names_in("outbox") == unsent
      expect exchange("a.1.1 a.1.2") == "a.1.1 a.2.1"
    } else {
      expect replies() == [taken_back("a.1.2.end"), "received a.2.1", "missing a 1.1-1.end"]
      expect exchange("a.1.1 a.1.2") == "a.1.1 a.1.2"
    }
  })
}

test "wherever a run was cut short, a series is only reopened ahead of no release" with scenarios {
  with_inbox(() => {
    _ = exchange("a.1.2.end a.2.1")
    send("a.1.1")
    _ = simulate(() => run_command("run box"))
    is_committed = status().contains("released")
    expect run_command("reopen box a 1").exit_code == if is_committed { 1 } else { 0 }
    expect exchange("a.1.2 a.1.3.end")
      == if is_committed { "a.1.1 a.2.1" } else { "a.1.1 a.1.2 a.2.1" }
  })
}

test "whatever fails, a restored copy doesn't put a release past a reopened series" with scenarios {
  with_inbox(() => {
    _ = exchange("a.1.2.end a.2.1")
    ahead = lose_half_saved_release("a.1.1", "a.000001.000000000001")
    code = simulate(() => run_command("reopen box a 1").exit_code)
    write_file("box/memory/a", ahead)
    is_too_late = status().contains("released a 2.1")
    expect exchange("a.1.2 a.1.3.end")
      == if is_too_late { "a.1.1 a.2.1" } else { "a.1.1 a.1.2 a.2.1" }
    expect replies().has(taken_back("a.1.2.end")) == not is_too_late
    expect code != 0 or not is_too_late
  })
}
