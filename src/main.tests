// These tests, and those in src/tests/, run the real main on a simulated machine.
import server/scenarios { run_command, write_file }
import ./tests/helpers/box { exchange, waive }
import ./tests/helpers/spoiling { record_folders }

pub fn with_inbox(scene: fn()) {
  scenarios.run(main, autostart: false, () => {
    expect run_command("init box").exit_code == 0
    scene()
  })
}

test "a wrong command line exits with 2" with scenarios {
  with_inbox(() => {
    expect run_command(
      each("", "run", "fly box", "waive box A 1.1", "waive box a 1.2-1.1")
    ).exit_code == 2
  })
}

test "a malformed sender or range exits with 2" with scenarios {
  with_inbox(() => {
    what = each("a", "A 1.1", "a 1", "a 1.0", "a 1.2-1.1", "a 1.2.end")
    expect run_command("reject box {what}").exit_code == 2
  })
}

test "a malformed series exits with 2" with scenarios {
  with_inbox(() => {
    what = each("a", "A 1", "a 0", "a -1", "a +1", "a 1.2", "a 1000000", "a x")
    expect run_command("reopen box {what}").exit_code == 2
  })
}

test "status lists each sender's ranges in order" with scenarios {
  with_inbox(() => {
    _ = exchange("a.1.1 a.1.2 a.1.4 a.1.5.end a.2.3 a.2.4 b.1.1")
    expect waive("a 1.3") == 0
    expect run_command("status box").stdout.lines() == [
      "released a 1.1-1.2",
      "waived a 1.3",
      "released a 1.4",
      "unused a 1.5-1.end",
      "missing a 2.1-2.2",
      "held a 2.3-2.4",
      "released b 1.1",
    ]

    for folder in record_folders { write_file("box/{folder}/a", "") }
    result = run_command("status box")
    expect result.exit_code == 1 and result.stdout == "released b 1.1\n"
  })
}
