// A record that's spoiled is repaired from the other, and a sender with no good one waits.
import codec
import server/scenarios { power_loss, read_file_bytes, run_command, write_file }
import ../main { with_inbox }
import ./helpers/box {
  all_files, collect, exchange, expect_to_fail_and_change_nothing, has_folder, log_of, names_in,
  remove, replies, run, send, status, take_all, waive,
}
import ./helpers/faults { while_denied }
import ./helpers/spoiling {
  RecordLoss, lose_half_saved_release, other_than, record_folders, record_in, spoil, write_memory,
}

test "a record that's lost, damaged or older is repaired, and nothing is released again"
    with scenarios {
  with_inbox(() => {
    expect exchange("a.1.1") == "a.1.1"
    folder = each(record_folders)
    older = record_in(folder)
    expect exchange("a.1.2") == "a.1.2"
    _ = replies()
    spoil(folder, each(RecordLoss.all), older)
    send("a.1.1 a.1.2")
    expect log_of("run box").contains("repaired the record of a in {folder}/")
    expect collect() == "" and replies() == ["received a.1.1", "received a.1.2"]
    expect status() == "released a 1.1-1.2\n"
  })
}

test "status shows the true state until the repair, which forgets nothing" with scenarios {
  with_inbox(() => {
    _ = exchange("a.1.1 b.1.1")
    folder = each(record_folders)
    older = record_in(folder)
    _ = exchange("a.1.3 a.1.4.end a.2.2")
    expect waive("a 1.2") == 0
    true_state = status()
    spoil(folder, each(RecordLoss.all), older)

    before = (all_files(), has_folder(folder))
    expect status() == true_state and (all_files(), has_folder(folder)) == before

    // Nothing has arrived, and the repaired record is then all that's left.
    expect log_of("run box").contains("repaired the record of a")
    expect log_of("run box") == ""
    remove(other_than(folder))
    expect status() == true_state
  })
}

test "records that each lack something are repaired from both" with scenarios {
  with_inbox(() => {
    _ = exchange("a.1.1 a.1.5")
    older = record_in("memory")
    expect waive("a 1.4") == 0
    with_waiver = record_in("memory")
    for folder in record_folders { write_file("box/{folder}/a", older) }
    _ = exchange("a.1.2")
    write_file("box/{each(record_folders)}/a", with_waiver)
    expect exchange("a.1.2 a.1.3") == "a.1.3 a.1.5"
  })
}

test "a record that can't be read isn't overwritten from an older one" with scenarios {
  with_inbox(() => {
    _ = exchange("a.1.1")
    folder = each(record_folders)
    older = record_in(folder)
    _ = exchange("a.1.2")
    spoil(other_than(folder), :rolled_back, older)
    send("a.1.2 b.1.1")
    while_denied(["box/{folder}/a"], () => run(exit_code: 1))
    expect collect() == "b.1.1"
    expect exchange("") == "" and status() == "released a 1.1-1.2\nreleased b 1.1\n"
  })
}

// The second run may count on what the first left unsynced, so a power cut follows it too.
test "whatever fails, even in a repair, a shown message is in both records" with scenarios {
  with_inbox(() => {
    expect exchange("a.1.1") == "a.1.1"
    spoiled = each<Str?>(none, "memory", "mirror")
    if spoiled is some(folder) { remove(folder) }
    send("a.1.2")
    _ = simulate(() => run_command("run box"))
    if names_in("collection").is_empty() { run() }
    expect collect() == "a.1.2"
    power_loss()

    expect record_in("memory") == record_in("mirror")
    remove("memory")
    expect exchange("a.1.1 a.1.2") == ""
  })
}

test "whatever fails, a restored copy that's ahead of the other record loses no message"
    with scenarios {
  with_inbox(() => {
    expect exchange("a.1.1") == "a.1.1"
    ahead = lose_half_saved_release("a.1.2", "a.000001.000000000002")
    _ = simulate(() => run_command("run box"))
    early = take_all("collection")
    write_file("box/memory/a", ahead)
    run()
    expect early + take_all("collection") == ["a.1.2"]
  })
}

test "an older record that has a release which the newer lacks is otherwise believed"
    with scenarios {
  with_inbox(() => {
    _ = exchange("a.1.1 a.1.5")
    older = record_in("memory")
    _ = log_of("reject box a 1.5")
    newer = record_in("memory")
    for folder in record_folders { write_file("box/{folder}/a", older) }
    expect exchange("a.1.2") == "a.1.2"
    write_file("box/{each(record_folders)}/a", newer)
    expect exchange("a.1.2 a.1.3") == "a.1.3"
  })
}

test "restoring another sender's record loses no message" with scenarios {
  with_inbox(() => {
    for n in 1..=14 { send("land.1.{n}") }
    for n in 1..=11 { send("a.1.{n}") }
    _ = exchange("a.1.13")
    state = status()

    folder = each(record_folders)
    write_file("box/{folder}/a", read_file_bytes("box/{folder}/land") else panic("land has one"))
    expect status() == state
    expect log_of("run box") == "repaired the record of a in {folder}/\n"
    expect exchange("a.1.12") == "a.1.12 a.1.13"
  })
}

test "a sender that has no good record waits, and no other does" with scenarios {
  with_inbox(() => {
    expect exchange("a.1.1") == "a.1.1"
    damaged = each(record_folders)
    write_file("box/{damaged}/a", "")
    other_loss = each(RecordLoss.removed, :folder_removed, :garbled, :mixed_up)
    spoil(other_than(damaged), other_loss, [])
    named = if other_loss is :garbled | :mixed_up { "memory" } else { damaged }
    send("a.1.1 b.1.1")
    for expected in ["b.1.1", ""] {
      expect log_of("run box", exit_code: 1).contains("\"box/{named}/a\" is damaged")
      expect collect() == expected and names_in("spool") == ["a.1.1"]
    }
  })
}

test "a sender whose only record is another's waits, and loses nothing" with scenarios {
  with_inbox(() => {
    _ = exchange("a.1.2")
    folder = each(record_folders)
    spoil(folder, :mixed_up, [])
    send("a.1.1")
    expect_to_fail_and_change_nothing("run box", "is damaged")
    remove("{folder}/a")
    expect exchange("") == "a.1.1 a.1.2"
  })
}

test "an inbox that has lost both folders of records doesn't start afresh" with scenarios {
  with_inbox(() => {
    expect exchange("a.1.1") == "a.1.1"
    for folder in record_folders { remove(folder) }
    send("a.1.1")
    for _ in 0..2 {
      run(exit_code: 1)
      expect collect() == ""
    }
  })
}

test "an inbox that an earlier build wrote is protected after its first pass" with scenarios {
  with_inbox(() => {
    remove("mirror")
    write_memory("e3188616837fa8d4adfab2a102241ff4610604a102241ff4611cff0fa5d4e80aa102241ff4610300")
    state = status()
    expect state.starts_with("released a 1.1-1.3\n") and not has_folder("mirror")
    run()
    remove("memory/a")
    expect exchange("a.1.1 a.1.3") == "" and status() == state
  })
}

// These say that 1.1-1.8 were released, and not whose they were.
fn write_unnamed_records(sender: Str) {
  unnamed = codec.from_hex("9dac1a1e837fa8d4adfab26060a102241ff4610800") else panic("that's hex")
  for folder in record_folders { write_file("box/{folder}/{sender}", unnamed) }
}

test "records that name no sender get their names in the first pass, with no repair logged"
    with scenarios {
  with_inbox(() => {
    for sender in ["a", "b"] { write_unnamed_records(sender) }
    before = all_files()
    expect status() == "released a 1.1-1.8\nreleased b 1.1-1.8\n" and all_files() == before
    expect log_of("run box") == ""

    // Sender b has had nothing new to save, but a copy of its record is now told from c's.
    expect exchange("c.1.1") == "c.1.1"
    copied = read_file_bytes("box/{each(record_folders)}/b") else panic("b has records")
    write_file("box/{each(record_folders)}/c", copied)
    expect exchange("c.1.1 c.1.2") == "c.1.2"
  })
}

test "whatever fails as records get their names, the next pass finishes that" with scenarios {
  with_inbox(() => {
    write_unnamed_records("a")
    unnamed = record_in("memory")
    _ = simulate(() => run_command("run box"))
    run()
    power_loss()
    expect record_in("memory") == record_in("mirror") and record_in("memory") != unnamed
    expect exchange("a.1.8 a.1.9") == "a.1.9"
  })
}
