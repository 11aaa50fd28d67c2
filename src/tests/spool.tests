// Files in the spool that can't be taken yet, or that change during a pass.
import io
import server/scenarios { main_host, run_command, write_file }
import ../main { with_inbox }
import ./helpers/box {
  all_names_in, collect, exchange, names_in, replies, run, send, send_by_rename, take_all,
}
import ./helpers/faults { at_each_file_operation, while_denied, while_open_for_writing }

test "a file with a hidden name is left alone" with scenarios {
  with_inbox(() => {
    expect exchange(".a.1.1") == ""
    expect all_names_in("spool") == [".a.1.1"]
  })
}

test "a file that can't be read doesn't stop its sender's others" with scenarios {
  with_inbox(() => {
    send("a.1.1 a.1.2 a.1.3")
    while_denied(["box/spool/a.1.2"], () => run(exit_code: 1))
    expect collect() == "a.1.1"
    expect replies() == ["received a.1.1", "received a.1.3", "missing a 1.2"]
  })
}

test "a message that doesn't fit on the disk doesn't hold back those before it" with scenarios {
  with_inbox(() => {
    send("a.1.1 a.1.2.end a.2.1")
    write_file("box/spool/a.2.2", "x".repeat(200_000))
    main_host().edit_disk(disk => disk.free_bytes = 100_000)
    run(exit_code: 1)
    expect collect() == "a.1.1 a.2.1" and names_in("spool") == ["a.2.2"]
    expect replies() == ["received a.1.1", "received a.1.2.end", "received a.2.1"]
  })
}

test "a file that's rewritten at any point in a run is stored whole" with scenarios {
  with_inbox(() => {
    before = "x".repeat(20_000)
    after = "y".repeat(30_000)
    write_file("box/spool/a.1.1", before)
    _ = at_each_file_operation(
      150,
      () => run_command("run box"),
      () => { write_file("box/spool/a.1.1", after) },
    )

    run()
    released = collect()
    expect released == before or released == after
  })
}

fn rewrite_in_place(name: Str, text: Str) {
  main_host().run_function(() => {
    file = io.Folder.open_to_edit("box").open_to_write("spool/{name}")
    file.resize(0)
    file.add(text)
  })
}

test "a text that replaces a message before its receipt isn't removed unread" with scenarios {
  with_inbox(() => {
    write_file("box/spool/a.1.2", "first")
    (_, is_replaced) = at_each_file_operation(
      120,
      () => run_command("run box"),
      () => {
        if not names_in("outbox").is_empty() { return false }
        send_by_rename("a.1.2", "second")
        true
      },
    )

    if is_replaced != true { return }
    run()
    kept = (exchange("a.1.1"), take_all("refused").join(" "))
    expect kept is ("a.1.1 second", "") | ("a.1.1 first", "second")
  })
}

// There's a row for each way that a file can leave the spool. a.1.2 is held and b.1.1 was released,
// each with its name as text.
table Replacement | file: Str   | first: Str | second: Str | is_acceptable: Bool {
  same_again      | "a.1.3"     | "one"      | "one"       | true
  repeat_by_other | "a.1.2"     | "a.1.2"    | "other"     | false
  other_by_repeat | "a.1.2"     | "other"    | "a.1.2"     | true
  repeat_by_reuse | "b.1.1"     | "b.1.1"    | "other"     | false
  reuse_by_repeat | "b.1.1"     | "other"    | "b.1.1"     | true
  notice_by_text  | "a.1.4.end" | ""         | "text"      | false
  text_by_notice  | "a.1.4.end" | "text"     | ""          | true
}

test "a file that replaces one with no reply yet is judged by its own text" with scenarios {
  with_inbox(() => {
    _ = exchange("a.1.2 b.1.1")
    _ = replies()
    case = each(Replacement.all)
    is_in_place = each(false, true)
    write_file("box/spool/{case.file}", case.first)
    (_, is_replaced) = at_each_file_operation(
      200,
      () => run_command("run box"),
      () => {
        if names_in("outbox").any(name => name.starts_with(case.file)) { return false }
        if is_in_place {
          rewrite_in_place(case.file, case.second)
        } else {
          send_by_rename(case.file, case.second)
        }

        true
      },
    )

    if is_replaced != true { return }
    run()
    reply = if case.is_acceptable { "receipt" } else { "refusal" }
    expect names_in("outbox").has("{case.file}.{reply}")
    expect take_all("refused").has(case.second) == not case.is_acceptable
    expect names_in("spool").is_empty()
  })
}

test "a file that its writer gives up on at any point in a run isn't stored" with scenarios {
  with_inbox(() => {
    is_resent = each(false, true)
    write_file("box/spool/a.1.1", "half")
    while_open_for_writing("a.1.1", () => {
      _ = at_each_file_operation(
        120,
        () => run_command("run box"),
        () => {
          if is_resent { send_by_rename("a.1.1", "a.1.1") } else { _ = take_all("spool") }
        },
      )
    })

    send_by_rename("a.1.1", "a.1.1")
    expect exchange("") == "a.1.1"
  })
}
