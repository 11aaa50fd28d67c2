// Helpers that read, write and spoil sender a's two records.
import codec
import server/scenarios { read_file_bytes, run_command, write_file }
import ./box { remove, run, send }
import ./faults { while_denied }
import ./inputs { whole_order }

pub const record_folders: List<Text> = ["memory", "mirror"]

pub fn other_than(folder: Str) -> Text {
  if folder == "memory" { "mirror" } else { "memory" }
}

pub fn record_in(folder: Str) -> List<u8> {
  read_file_bytes("box/{folder}/a") else panic("a has no record in {folder}")
}

pub fn write_memory(hex: Str) {
  write_file("box/memory/a", codec.from_hex(hex) else panic("that's hex"))
}

pub type RecordLoss =
  | removed
  | folder_removed
  | folder_remade
  | emptied
  | garbled
  | rolled_back
  | mixed_up

// Returns a good record of another sender, which has released all of `whole_order`.
fn other_senders_record() -> List<u8> {
  if read_file_bytes("other/memory/aa") is none {
    expect run_command("init other").exit_code == 0
    for id in whole_order { write_file("other/spool/aa.{id}", "") }
    expect run_command("run other").exit_code == 0
  }

  read_file_bytes("other/memory/aa") else panic("that run saved it")
}

// Spoils sender a's record in this folder. `older` is what it once held.
pub fn spoil(folder: Str, loss: RecordLoss, older: [u8]) {
  path = "box/{folder}/a"
  match loss {
    :removed => remove("{folder}/a")
    :folder_removed => remove(folder)
    :folder_remade => {
      remove(folder)
      expect run_command("init box").exit_code == 0
    }
    :emptied => write_file(path, "")
    :garbled => write_file(path, "junk\n")
    :rolled_back => write_file(path, older)
    :mixed_up => write_file(path, other_senders_record())
  }
}

// One of sender a's records is spoiled. `folder` and `version` choose among the record's folders,
// and among all that it has ever held.
pub data RecordSpoiling { folder: u8, loss: RecordLoss, version: u8 }

pub fn RecordSpoiling.place(self) -> Text { record_folders[Int(@folder) % record_folders.size] }

// Adds both records to `copies`, and spoils one, which may go back to anything that's there.
pub fn RecordSpoiling.apply(self, edit copies: Map<Text, List<List<u8>>>) {
  for folder in record_folders {
    if read_file_bytes("box/{folder}/a") is some(contents) {
      copies.get_or_insert(folder, []).push(contents)
    }
  }

  versions = copies.get(@place()) else return
  if copies.has(other_than(@place())) {
    spoil(@place(), @loss, versions[Int(@version) % versions.size])
  }
}

// Leaves what a kill between the two saves of a release would, and then loses the first record.
// Returns what that record held.
pub fn lose_half_saved_release(messages: Str, first_due: Str) -> List<u8> {
  older = record_in("mirror")
  send(messages)
  while_denied(["box/collection/{first_due}"], () => run(exit_code: 1))
  spoil("mirror", :rolled_back, older)
  ahead = record_in("memory")
  remove("memory/a")
  ahead
}
