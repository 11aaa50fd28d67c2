// A new text under a released number is caught by its fingerprint, and makes its series reused.
import server/scenarios { power_loss, run_command, write_file }
import ../main { with_inbox }
import ./helpers/box {
  all_names_in, collect, exchange, log_of, names_in, remove, replies, reuse_reason, run, send,
  status, take_all, waive,
}
import ./helpers/inputs { Series }
import ./helpers/spoiling { record_folders, write_memory }

test "a new text under a released number is refused, and kept" with scenarios {
  with_inbox(() => {
    expect exchange("a.1.1 a.1.2") == "a.1.1 a.1.2"
    _ = replies()
    write_file("box/spool/a.1.1", "new one")
    write_file("box/spool/a.1.2", "new two")
    expect exchange("") == ""
    expect take_all("refused") == ["new one", "new two"]
    expect replies() == ["refused a.1.1: {reuse_reason}", "refused a.1.2: {reuse_reason}"]
    expect status() == "released a 1.1-1.2\nreused a 1\n"
  })
}

test "in a reused series, held numbers, waivers and end notices are treated as in any other"
    with scenarios {
  with_inbox(() => {
    _ = exchange("a.1.1 a.1.3 b.1.1")
    write_file("box/spool/a.1.1", "new")
    run()
    _ = replies()
    expect exchange("a.1.3 a.1.4 a.1.5.end") == "" and waive("a 1.2") == 0
    expect replies() == ["received a.1.3", "received a.1.4", "received a.1.5.end"]
    expect collect() == "a.1.3 a.1.4" and take_all("refused") == ["new"]
    expect status().ends_with("unused a 1.5-1.end\nreused a 1\nreleased b 1.1\n")
  })
}

test "a fingerprint covers all of a text, even an empty or a long one" with scenarios {
  with_inbox(() => {
    long = "x".repeat(300_000)
    (first, second) = each(("", "x"), ("x", ""), ("{long}a", "{long}b"), ("a{long}", "b{long}"))
    for text in [first, first, second] {
      expect names_in("refused").is_empty()
      write_file("box/spool/a.1.1", text)
      run()
    }

    expect take_all("collection") == [first] and take_all("refused") == [second]
  })
}

test "whatever fails, a text that doesn't match is kept with no receipt, and its series is marked"
    with scenarios {
  with_inbox(() => {
    _ = exchange("a.1.1")
    _ = replies()
    write_file("box/spool/a.1.1", "new")
    _ = simulate(() => run_command("run box"))
    remove(each(record_folders))
    run()
    power_loss()
    expect all_names_in("outbox") == ["a.1.1.refusal"] and collect() == ""
    expect take_all("refused") is ["new"] | ["new", "new"]
    expect status() == "released a 1.1\nreused a 1\n"
  })
}

test "whatever fails, a released message has its fingerprint" with scenarios {
  with_inbox(() => {
    send("a.1.1")
    _ = simulate(() => run_command("run box"))
    remove(each(record_folders))
    expect exchange("") == "a.1.1"
    write_file("box/spool/a.1.1", "new")
    run()
    expect take_all("refused") == ["new"]
  })
}

test "what an earlier build released has no fingerprint, but counts toward the ten" with scenarios {
  with_inbox(() => {
    write_memory("9dac1a1e837fa8d4adfab26060a102241ff4610800")  // It released 1.1-1.8.
    expect exchange("a.1.9 a.1.10 a.1.11") == "a.1.9 a.1.10 a.1.11"
    _ = replies()
    for (number, reply) in [(8, "receipt"), (11, "receipt"), (10, "refusal"), (8, "refusal")] {
      write_file("box/spool/a.1.{number}", "new")
      run()
      expect names_in("outbox") == ["a.1.{number}.{reply}"]
      _ = replies()
    }
  })
}

// This pins the hash as well as the layout. The middle line is half of `printf a.1.1 | sha256sum`.
test "a fingerprint that an earlier build saved still matches its text" with scenarios {
  with_inbox(() => {
    write_memory(
      "13bf52f085df13522b7fa8d4adfab2a102241ff4610201620050"
        + "244fb9609cafec2acd924384340ea0ba"
        + "6060a102241ff4610100"
    )
    expect exchange("a.1.1") == "" and replies() == ["received a.1.1"]
    expect status() == "released a 1.1\nreused a 1\n"
  })
}

test "an inbox goes on through a damaged record and a reused number, and then a new series"
    with scenarios {
  with_inbox(() => {
    for n in 1..=12 { write_file("box/spool/tax.1.{n}", "return {n}\n") }
    write_file("box/spool/land.1.1", "plot 1\n")
    run()
    expect take_all("collection").size == 13

    write_file("box/memory/tax", "junk\n")
    for n in [1, 12, 13] { write_file("box/spool/tax.1.{n}", "return {n}\n") }
    expect log_of("run box").contains("repaired")
    expect collect() == "return 13\n"

    write_file("box/memory/tax", "")
    expect status() == "released land 1.1\nreleased tax 1.1-1.13\n"

    write_file("box/spool/tax.1.10", "a new text\n")
    write_file("box/spool/tax.1.14", "return 14\n")
    write_file("box/spool/land.1.1", "plot 1\n")
    expect log_of("run box").contains("refused")
    expect collect() == "return 14\n" and take_all("refused") == ["a new text\n"]

    write_file("box/memory/tax", "junk\n")
    write_file("box/spool/tax.1.12", "another new text\n")
    expect log_of("run box").contains("refused")
    expect take_all("refused") == ["another new text\n"]

    send("tax.1.15.end")
    write_file("box/spool/tax.2.1", "a new text\n")
    expect log_of("run box").contains("released")
    expect status().lines() == [
      "released land 1.1",
      "released tax 1.1-1.14",
      "unused tax 1.15-1.end",
      "released tax 2.1",
      "reused tax 1",
    ]
  })
}

type LongNumber = Int where 1 <= it <= 13

// Each series has thirteen numbers. A waiver moves the tenth release, and so which have
// fingerprints.
data Beginning { waived: (LongNumber?, LongNumber?), first_batch: LongNumber }
data Resend { series: Series, number: LongNumber, is_new_text: Bool, lost_record: u8? }

// Releases two series, in several passes, and returns the names in the order of their release.
fn release_two_series(beginning: Beginning) -> List<Text> {
  var released = List<Text>()
  for series, waived in [beginning.waived.0, beginning.waived.1] {
    all = List.filled_by(13, n => "a.{series + 1}.{n + 1}")
    sent = all.filter(name => name != "a.{series + 1}.{waived else 0}")
    send(sent.first_items(beginning.first_batch).join(" "))
    run()
    send("{sent.join(" ")} a.{series + 1}.14.end")
    run()
    if waived is some(number) { expect waive("a {series + 1}.{number}") == 0 }
    released.append(sent)
  }

  expect take_all("collection") == released
  _ = replies()
  released
}

// The model keeps whole texts. A message's first text is its name.
test "a text under a released number is kept, unless it's a repeat or can't be told from one" (
  beginning: Beginning,
  resends: [Resend; 8],
) with scenarios {
  with_inbox(() => {
    released = release_two_series(beginning)
    ranges = status()
    var reused = Set<Int>()
    for resend in resends {
      name = "a.{resend.series}.{resend.number}"
      in_series = released.filter(other => other.starts_with("a.{resend.series}."))
      rank = in_series.find(name) else continue
      is_refused = if rank < 10 { resend.is_new_text } else { reused.has(resend.series) }
      if is_refused { reused.add(resend.series) }

      text = if resend.is_new_text { "{name}!" } else { copy name }
      write_file("box/spool/{name}", text)
      expect exchange("") == "" and names_in("spool").is_empty()
      expect take_all("refused") == if is_refused { [text] } else { [] }
      expect replies()
        == [if is_refused { "refused {name}: {reuse_reason}" } else { "received {name}" }]

      if resend.lost_record is some(which) { remove("{record_folders[which % 2]}/a") }
      expect status() == ranges + reused.keys().sorted().map(n => "reused a {n}\n").join("")
    }
  })
}
