// A different text under a held number, or a file with a wrong name, is kept in refused/.
import server/scenarios { power_loss, run_command, write_file }
import ../main { with_inbox }
import ./helpers/box { all_names_in, collect, exchange, names_in, replies, run, send, take_all }
import ./helpers/faults { while_denied }

test "a different text under a held message's number is refused, and kept" with scenarios {
  with_inbox(() => {
    _ = exchange("a.1.2")
    _ = replies()
    other = each("", "a.1.", "a.1.7", "a.1.2 and more")
    write_file("box/spool/a.1.2", other)
    expect exchange("a.1.1") == "a.1.1 a.1.2"
    expect replies()
      == ["received a.1.1", "refused a.1.2: a different message with this number is already stored"]
    expect take_all("refused") == [other]
  })
}

// A power cut during the move can leave the file in both folders, and then it's kept twice.
test "whatever fails, a refused message gets its reply, and is kept" with scenarios {
  with_inbox(() => {
    _ = exchange("a.1.2")
    _ = replies()
    name = each("a.1.2", "a.1.3.end")
    write_file("box/spool/{name}", "other")
    _ = simulate(() => run_command("run box"))
    run()
    power_loss()
    expect all_names_in("outbox") == ["{name}.refusal", "a.request"]
    expect take_all("refused") is ["other"] | ["other", "other"]
    expect all_names_in("spool").is_empty()
  })
}

test "a file with a wrong name is set aside, and replaces no other" with scenarios {
  with_inbox(() => {
    for _ in 0..2 { expect exchange("notes.txt a.1.0") == "" }
    expect names_in("refused") == ["a.1.0", "a.1.0~2", "notes.txt", "notes.txt~2"]
    expect names_in("spool").is_empty() and replies().is_empty()
  })
}

test "the longest wrong name can be set aside twice" with scenarios {
  with_inbox(() => {
    for _ in 0..2 { expect exchange("x".repeat(255)) == "" }
    expect take_all("refused").size == 2 and names_in("spool").is_empty()
  })
}

test "a file that can't be set aside stays in the spool, and fails the run" with scenarios {
  with_inbox(() => {
    send("notes.txt a.1.1")
    while_denied(["box/refused/notes.txt"], () => run(exit_code: 1))
    expect collect() == "a.1.1" and names_in("spool") == ["notes.txt"]
  })
}
