// Helpers that use the inbox in box/, as its senders, operator and collector would.
import io
import server/scenarios { main_host, read_file, run_command, write_file }

// Puts messages in the spool. Each one's text is its name, except that an end notice is empty.
pub fn send(messages: Str) {
  for name in messages.words() {
    write_file("box/spool/{name}", if name.ends_with(".end") { "" } else { name })
  }
}

// Sends a file as README.md says to, so that it takes the place of any other with that name.
pub fn send_by_rename(name: Str, text: Str) {
  main_host().run_function(() => io.Folder.open_to_edit("box").save("spool/{name}", text))
}

// Runs a command that should print nothing and exit with this code, and returns its log.
pub fn log_of(command: Str, exit_code: Int = 0) -> Text {
  result = run_command(command)
  expect result.exit_code == exit_code and result.stdout == ""
  result.stderr
}

pub fn run(exit_code: Int = 0) { _ = log_of("run box", exit_code) }

pub fn waive(what: Str) -> Int { run_command("waive box {what}").exit_code }

pub fn status() -> Text {
  result = run_command("status box")
  expect result.exit_code == 0
  result.stdout
}

// Sends messages, runs the receiver, and returns what it released.
pub fn exchange(messages: Str) -> Text {
  send(messages)
  run()
  collect()
}

pub fn expect_to_fail_and_change_nothing(command: Str, reason: Str) {
  before = all_files()
  expect log_of(command, exit_code: 1).contains(reason)
  expect all_files() == before
}

pub fn all_names_in(folder: Str) -> List<Text> {
  prefix = "box/{folder}/"
  paths = main_host().edit_disk(disk => disk.files.keys())
  paths.filter_map(path => copy path.strip_prefix(prefix)).sorted()
}

pub fn names_in(folder: Str) -> List<Text> {
  all_names_in(folder).filter(name => not name.starts_with("."))
}

pub fn all_files() -> Map<Text, List<u8>> { main_host().edit_disk(disk => copy disk.files) }

pub fn has_folder(folder: Str) -> Bool {
  main_host().edit_disk(disk => disk.is_folder("box/{folder}"))
}

pub fn remove(path: Str) {
  main_host().run_function(() => io.Folder.open_to_edit("box").remove_tree(path))
}

// Removes a folder's files in the order of their names, and returns each one's text.
pub fn take_all(folder: Str) -> List<Text> {
  names_in(folder).map(name => {
    path = "box/{folder}/{name}"
    text = read_file(path) else panic("{path} was just listed")
    main_host().run_function(() => io.Folder.open_to_edit("box").remove("{folder}/{name}"))
    text
  })
}

// Empties a folder, and returns NAME=TEXT for each file.
pub fn take_named(folder: Str) -> List<Text> {
  listed = names_in(folder)
  texts = take_all(folder)
  List.filled_by(listed.size, at => "{listed[at]}={texts[at]}")
}

pub fn collect() -> Text { take_all("collection").join(" ") }

pub fn replies() -> List<Text> { take_all("outbox").map(text => copy text.trim()) }

pub const reuse_reason = "its number was already used, so begin a new series"

pub fn taken_back(name: Str) -> Text {
  "refused {name}: an operator took it back, so its receipt no longer stands"
}
