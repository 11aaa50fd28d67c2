// These tests run the real main on a simulated machine, to try the command line and `status`. Each
// other subject has a file in src/tests/, and what those share is in src/tests/helpers/.
import server/scenarios { run_command, write_file }
import ./tests/helpers/box { all_names_in, exchange, log_of, status, waive }
import ./tests/helpers/spoiling { record_folders }

pub fn with_inbox(scene: fn()) {
  scenarios.run(main, autostart: false, () => {
    expect run_command("init box").exit_code == 0
    scene()
  })
}

test "a wrong command line exits with 2" with scenarios {
  with_inbox(() => {
    expect run_command(
      each("", "run", "fly box", "waive box A 1.1", "waive box a 1.2-1.1")
    ).exit_code == 2
  })
}

test "a malformed sender or range exits with 2" with scenarios {
  with_inbox(() => {
    what = each("a", "A 1.1", "a 1", "a 1.0", "a 1.2-1.1", "a 1.2.end")
    expect run_command("reject box {what}").exit_code == 2
  })
}

test "a malformed series exits with 2" with scenarios {
  with_inbox(() => {
    what = each("a", "A 1", "a 0", "a -1", "a +1", "a 1.2", "a 1000000", "a x")
    expect run_command("reopen box {what}").exit_code == 2
  })
}

test "status lists each sender's ranges in order" with scenarios {
  with_inbox(() => {
    _ = exchange("a.1.1 a.1.2 a.1.4 a.1.5.end a.2.3 a.2.4 b.1.1")
    expect waive("a 1.3") == 0
    expect run_command("status box").stdout.lines() == [
      "released a 1.1-1.2",
      "waived a 1.3",
      "released a 1.4",
      "unused a 1.5-1.end",
      "missing a 2.1-2.2",
      "held a 2.3-2.4",
      "released b 1.1",
    ]

    for folder in record_folders { write_file("box/{folder}/a", "") }
    result = run_command("status box")
    expect result.exit_code == 1 and result.stdout == "released b 1.1\n"
  })
}

test "a gap is waived, its late message is refused, and status shows each state" with scenarios {
  with_inbox(() => {
    write_file("box/spool/tax.1.1", "return 1\n")
    write_file("box/spool/.tax.1.2", "half a ret")
    write_file("box/spool/tax.01.003.xml", "return 3\n")
    write_file("box/spool/tax.1.6", "return 6\n")
    write_file("box/spool/land.1.1", "plot 1\n")
    write_file("box/spool/land.1.2.end", "last words\n")
    expect log_of("run box").contains("empty")

    write_file("box/spool/tax.1.3.pdf", "return 3\n")
    expect log_of("waive box tax 1.2-1.4", exit_code: 1).contains("missing")
    expect log_of("waive box tax 1.5-1.4", exit_code: 2).contains("RANGE")
    expect log_of("waive box tax 1.2").contains("released")

    write_file("box/spool/tax.1.2", "return 2\n")
    write_file("box/spool/tax.1.6.pdf", "another return\n")
    expect log_of("run box").contains("waived")
    tax = "released tax 1.1\nwaived tax 1.2\nreleased tax 1.3\nmissing tax 1.4-1.5\nheld tax 1.6\n"
    expect status() == "released land 1.1\n{tax}"

    write_file("box/memory/land", "junk\n")
    write_file("box/mirror/land", "")
    result = run_command("status box")
    expect result.exit_code == 1 and result.stdout == tax and result.stderr.contains("damaged")

    expect all_names_in("collection")
      == ["land.000001.000000000001", "tax.000001.000000000001", "tax.000001.000000000003.xml"]
    expect all_names_in("refused") == ["land.1.2.end", "tax.1.2", "tax.1.6.pdf"]
    expect all_names_in("spool") == [".tax.1.2"]
  })
}
