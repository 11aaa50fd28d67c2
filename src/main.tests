// These tests run the real main on a simulated machine.
import io
import server/scenarios { main_host, read_file, remove_file, run_command, write_file }

fn with_inbox(scene: fn()) {
  scenarios.run(main, autostart: false, () => {
    expect run_command("init box").exit_code == 0
    scene()
  })
}

// Puts messages in the spool. Each one's text is its name.
fn send(messages: Str) {
  for name in messages.words() { write_file("box/spool/{name}", name) }
}

fn run() { expect run_command("run box").exit_code == 0 }

fn all_names_in(folder: Str) -> List<Text> {
  prefix = "box/{folder}/"
  paths = main_host().edit_disk(disk => disk.files.keys())
  paths.filter_map(path => copy path.strip_prefix(prefix)).sorted()
}

fn names_in(folder: Str) -> List<Text> {
  all_names_in(folder).filter(name => not name.starts_with("."))
}

// Removes a folder's files in the order of their names, and returns each one's text.
fn take_all(folder: Str) -> List<Text> {
  names_in(folder).map(name => {
    path = "box/{folder}/{name}"
    text = read_file(path) else panic("{path} was just listed")
    remove_file(path)
    text
  })
}

fn collect() -> Text { take_all("collection").join(" ") }

// Sends messages, runs the receiver, and returns what it released.
fn exchange(messages: Str) -> Text {
  send(messages)
  run()
  collect()
}

test "messages are released under names that sort in order" with scenarios {
  with_inbox(() => {
    in_order = "a.1.1 a.1.2 a.1.3 a.1.4 a.1.5 a.1.6 a.1.7 a.1.8 a.1.9 a.1.10"
    send(in_order)
    run()
    expect names_in("collection").last() == "a.000001.000000000010"
    expect collect() == in_order
    expect all_names_in(each("spool", "held", "collection")).is_empty()
  })
}

test "a gap holds back only its own sender, until it's filled" with scenarios {
  with_inbox(() => {
    expect exchange("a.1.1 a.1.3 a.1.4 b.1.1") == "a.1.1 b.1.1"
    expect exchange("b.1.2") == "b.1.2"
    expect exchange("a.1.2") == "a.1.2 a.1.3 a.1.4"
  })
}

test "a repeat isn't released, though the first was collected" with scenarios {
  with_inbox(() => {
    expect exchange("a.1.1 a.1.3") == "a.1.1"
    expect exchange("a.1.1 a.01.001 a.1.3") == ""
    expect exchange("a.1.2") == "a.1.2 a.1.3"
    expect names_in("spool").is_empty()
  })
}

test "a file with a hidden name is left alone" with scenarios {
  with_inbox(() => {
    expect exchange(".a.1.1") == ""
    expect all_names_in("spool") == [".a.1.1"]
  })
}

test "a damaged memory stops its own sender and no other" with scenarios {
  with_inbox(() => {
    expect exchange("a.1.1") == "a.1.1"
    write_file("box/memory/a", "")
    send("a.1.1 b.1.1")
    result = run_command("run box")
    expect result.exit_code == 1 and result.stderr.contains(`"box/memory/a" is damaged`)
    expect collect() == "b.1.1" and names_in("spool") == ["a.1.1"]
  })
}

test "an inbox that has lost its memory folder doesn't start afresh" with scenarios {
  with_inbox(() => {
    expect exchange("a.1.1") == "a.1.1"
    main_host().run_function(() => io.remove_tree("box/memory"))
    send("a.1.1")
    expect run_command("run box").exit_code == 1 and collect() == ""
  })
}

test "a wrong command line exits with 2" with scenarios {
  with_inbox(() => {
    expect run_command(each("", "run", "fly box")).exit_code == 2
  })
}
