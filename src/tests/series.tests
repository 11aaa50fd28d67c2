// A sender restarts its numbering by an end notice and a new series.
import server/scenarios { power_loss, run_command, write_file }
import ../main { with_inbox }
import ./helpers/box { collect, exchange, names_in, replies, run, send, take_all, waive }
import ./helpers/faults { WhyNotStored, while_two_are_stuck }

test "a restarted sender's new series follows all of its old one" with scenarios {
  with_inbox(() => {
    expect exchange("a.1.1 a.2.1 b.1.1") == "a.1.1 b.1.1"
    expect replies().has("missing a 1.2-1.end")
    expect exchange("a.1.3.end") == ""
    expect replies() == ["received a.1.3.end", "missing a 1.2"]
    expect exchange("a.1.2") == "a.1.2 a.2.1"
    expect exchange("a.1.1 a.2.1 a.1.3.end a.2.2") == "a.2.2"
    expect replies().has("received a.1.3.end") and names_in("refused").is_empty()
  })
}

test "an end notice shows that the last messages are missing" with scenarios {
  with_inbox(() => {
    expect exchange("a.1.3.end") == ""
    expect replies() == ["received a.1.3.end", "missing a 1.1-1.2"]
  })
}

test "an old series' end can be waived, and a series can be empty" with scenarios {
  with_inbox(() => {
    expect exchange("a.1.1 a.2.1.end a.3.1") == "a.1.1"
    expect waive("a 1.2-2.end") == 1
    expect waive("a 1.2-1.end") == 0 and collect() == "a.3.1"
    _ = replies()
    expect exchange("a.1.2.end a.2.1.end") == ""
    expect replies() == ["received a.1.2.end", "received a.2.1.end"]
  })
}

test "a waiver can be repeated after the end notice has come" with scenarios {
  with_inbox(() => {
    _ = exchange("a.1.1 a.2.1")
    expect waive("a 1.2-1.end") == 0
    _ = exchange("a.1.3.end")
    expect waive("a 1.2-1.end") == 0
  })
}

test "whatever contradicts a series' end is refused" with scenarios {
  with_inbox(() => {
    _ = exchange("a.1.1 a.1.4.end b.1.1 b.1.3")
    _ = replies()
    expect exchange("a.1.4 a.1.3.end a.1.5.end b.1.1.end b.1.2.end c.1.1.end c.1.1") == "c.1.1"
    expect replies() == [
      "refused a.1.3.end: its series didn't end at this number",
      "refused a.1.4: its series ended before this number",
      "refused a.1.5.end: its series didn't end at this number",
      "missing a 1.2-1.3",
      "refused b.1.1.end: its series didn't end at this number",
      "refused b.1.2.end: its series didn't end at this number",
      "missing b 1.2",
      "refused c.1.1.end: its series didn't end at this number",
      "received c.1.1",
    ]
  })
}

test "an end notice with a text is refused, so that the text isn't lost" with scenarios {
  with_inbox(() => {
    write_file("box/spool/a.1.1.end", "last words")
    run()
    expect replies() == ["refused a.1.1.end: an end notice has to be empty"]
    expect take_all("refused") == ["last words"]
  })
}

test "a message that's stuck in the spool isn't cut off by an end notice" with scenarios {
  with_inbox(() => {
    send("a.1.1 a.1.3.end a.2.1")
    while_two_are_stuck(each(WhyNotStored.all), () => run(exit_code: 1))
    run()
    expect names_in("refused") == ["a.1.3.end"] and take_all("collection").size == 3
  })
}

test "whatever fails, an end notice that has a receipt isn't forgotten" with scenarios {
  with_inbox(() => {
    expect exchange("a.1.1 a.2.1") == "a.1.1"
    send("a.1.2.end")
    _ = simulate(() => run_command("run box"))
    has_receipt = replies().has("received a.1.2.end")
    power_loss()
    _ = take_all("spool")
    expect exchange(if has_receipt { "" } else { "a.1.2.end" }) == "a.2.1"
  })
}
