// Every read and write of the inbox's folders. Each change is durable when its method returns,
// unless the method says otherwise.
import file_changes
import file_details
import io
import unix { Process }
import ./layout {
  Place, held_path, order_path, receipt_path, record_path, record_places, refusal_path,
  refused_path, released_path, request_path, spool_path, staged_path,
}
import ./memory { Memory }
import ./names { Message, Sender, TakeBack }
import ./ranges { Ranges }
import ./records { Record }
import ./replies { Refusal }

// An inbox that nobody else is changing. The system drops the lock however this process ends.
pub type Folders { top: io.Folder, lock: io.Lock }

// An open file in the spool, and how it was when it was found to be complete.
pub type Spooled { pub readonly name: Text, file: io.File, stat: io.Stat }

pub type Finding = complete(Spooled) | being_written | not_a_file | gone

pub data Loaded {
  memory: Memory,
  needs_saving: Bool,      // A record isn't as this build would save it.
  to_repair: List<Place>,  // The records here are missing, damaged or older.
}

pub data DamagedMemory { path: Text }

pub DamagedMemory is Shown {
  fn text(self) -> LogLine {
    "{@path} is damaged, and there's no good record to repair it from"
  }
}

pub data WrongUser { inbox: Text, owner: Int }

pub WrongUser is Shown {
  fn text(self) -> LogLine {
    "{@inbox} belongs to user {@owner}, so run this as that user"
  }
}

spec fn is_run_by_owner() -> Bool {
  any file_details.metadata_in(_, path) returned found {
    path == "held" and found is some(held) and Process.user returned held.user
  }
}

// Even root is turned away, since the owner may be unable to link or read another user's files.
fn check_owner(top: io.Folder) {
  claim if succeeds { is_run_by_owner() }

  held =
    file_details.metadata_in(top, Place.held.name) else fail top.error(Place.held.name, :missing)
  if held.user != Process.user() { fail WrongUser { inbox: top.name, owner: held.user } }
}

// Only `init` calls this. If a run made the folders that it didn't find, an inbox that had lost
// both folders of records would look like a new one, and old messages would be released again.
pub fn create(path: Path) {
  claim before io.Folder.make_folders(_, name) {
    is_run_by_owner() or name == "held" and io.Folder.exists(path: "held") returned false
  }

  top = io.Folder.open_or_create(path)

  // This comes first, so that if two users make the same inbox at once, one makes all of it.
  if not top.exists(Place.held.name) { top.make_folders(Place.held.name) }
  check_owner(top)
  for place in Place.all { top.make_folders(place.name) }
}

// The owner is checked under the lock, since the inbox may change hands while this waits for it.
pub fn Folders.open(path: Path) -> Folders {
  claim if succeeds { is_run_by_owner() }

  inbox = Folders.open_as_any_user(path)
  check_owner(inbox.top)
  inbox
}

pub fn Folders.open_as_any_user(path: Path) -> Folders {
  top = io.Folder.open_to_edit(path)
  lock = top.lock()
  Folders { top, lock }
}

// Also removes the half-written files that a killed run left.
pub fn open_and_tidy(path: Path) -> Folders {
  claim before file_changes.remove_temps(_) { Folders.open returned _ }

  inbox = Folders.open(path)
  for place in [Place.held, :memory, :mirror, :outbox] {
    if not inbox.needs_remaking(place) { _ = file_changes.remove_temps(place.path_in(path)) }
  }

  inbox
}

// One folder of records may be missing, so long as the other is there.
fn Folders.needs_remaking(self, place: Place) -> Bool {
  claim if succeeds and result {
    place is :memory | :mirror and io.Folder.exists(path: place.name) returned false
  }

  record_places.has(place)
    and not @top.exists(place.name)
    and record_places.any(other => @top.exists(other.name))
}

pub fn Folders.remake_record_folder(self) {
  for place in record_places {
    if @needs_remaking(place) { @top.make_folders(place.name) }
  }
}

// A kill or a failed sync may have left changes that can be seen but aren't on the disk yet. They
// have to be there before a receipt or a release relies on them. Fails if a folder is missing,
// unless that can be remade.
pub fn Folders.settle(self) {
  claim every place in Place.all {
    if succeeds {
      Folders.needs_remaking(place: place) returned true
        or any io.Folder.subfolder(_, name) returned folder {
          name == place.name and any io.Folder.sync(synced, path) returned _ {
            synced.name == folder.name and path == ""
          }
        }
    }
  }

  claim if succeeds {
    any io.Folder.sync(synced, path) returned _ { synced.name == @top.name and path == "" }
  }

  for place in Place.all {
    if not @needs_remaking(place) { @top.subfolder(place.name).sync() }
  }

  @top.sync()  // This has the name of a folder that was remade.
}

// Leaves out the files that are still being written under a hidden name.
pub fn Folders.list(self, place: Place) -> List<Text> {
  if @needs_remaking(place) { return [] }
  var listed = @top.list_names(place.name)
  listed.retain(name => not names.is_hidden(name))
  listed
}

pub fn Folders.sync(self, place: Place) {
  claim if succeeds { io.Folder.sync(path: place.name) returned _ }

  @top.sync(place.name)
}

// Any other failure to read it may pass, and a repair would then overwrite the better record.
fn Folders.read_record(self, place: Place, sender: Sender) -> Record {
  claim if succeeds {
    match result {
      :missing => io.Folder.read failed io.Error { reason: :missing, .. }
      :damaged => any io.Folder.read(_, _) returned contents {
        Memory.decode(contents, sender) is none
      }
      :intact(found) => any io.Folder.read(_, _) returned contents {
        Memory.decode(contents, sender) == found
      }
    }
  }

  claim before io.Folder.read(_, path) { path == record_path(place, sender) }

  contents = @top.read(record_path(place, sender)) catch io.Error { reason: :missing, .. } {
    return :missing
  }

  found = Memory.decode(contents, sender) else return :damaged
  :intact(found)
}

pub fn Folders.load_memory(self, sender: Sender) -> Loaded {
  claim if succeeds {
    last Folders.read_record(_, :memory, sender) returned first
      and last Folders.read_record(_, :mirror, sender) returned second
      and records.recover(first, second) == result.memory
      and result.to_repair.is_empty()
        == (first.is_up_to_date(result.memory) and second.is_up_to_date(result.memory))
      and result.needs_saving
        == (not result.to_repair.is_empty() or first.needs_name() or second.needs_name())
  }

  first = @read_record(:memory, sender)
  second = @read_record(:mirror, sender)
  memory = records.recover(first, second) else {
    damaged: Place = if first is :damaged { :memory } else { :mirror }
    fail DamagedMemory { path: @top.name_of(record_path(damaged, sender)) }
  }

  var to_repair = List<Place>()
  if not first.is_up_to_date(memory) { to_repair.push(:memory) }
  if not second.is_up_to_date(memory) { to_repair.push(:mirror) }
  needs_saving = not to_repair.is_empty() or first.needs_name() or second.needs_name()
  Loaded { memory, needs_saving, to_repair }
}

pub fn Folders.save_memory(self, sender: Sender, remembered: Memory) {
  claim every place in record_places {
    if succeeds {
      io.Folder.save(path: record_path(place, sender), durable: true) returned _
    }
  }

  claim before io.Folder.save(_, path, contents) {
    record_places.any(place => path == record_path(place, sender))
      and contents == remembered.encode(sender)
  }

  contents = remembered.encode(sender)
  for place in record_places { @top.save(record_path(place, sender), contents) }
}

// Looks at a name in the spool, without following a link or waiting on a pipe.
pub fn Folders.inspect(self, name: Str) -> Finding {
  path = spool_path(name)
  file = @top.open(path) catch e {
    if e.reason is :missing { return :gone }
    if e.reason is :link | :is_folder | :not_file { return :not_a_file }
    fail e
  }

  // The stat comes first, so that a writer who opens the file after the next line is noticed.
  stat = file.stat()
  if @top.is_open_for_writing(path) == true { return :being_written }

  // That answer was about whatever has the name by now.
  spooled = Spooled { name, file, stat }
  if @still_has(spooled) { :complete(spooled) } else { :being_written }
}

// Returns false if its sender has replaced, rewritten or removed the file since it was opened.
// Linux can't remove or move a name only if it's unchanged, so ask this just before.
pub fn Folders.still_has(self, spooled: Spooled) -> Bool {
  @top.stat(spool_path(spooled.name)) == spooled.stat
}

pub fn Spooled.is_empty(self) -> Bool { @stat.size == 0 }

// Fails if the file has changed by the time that it's all read.
pub fn Spooled.read_with(self, use: fn([u8]) fails io.Error) {
  @file.read_with(chunk => use(chunk))
  if @file.stat() != @stat { fail @file.error(:changed) }
}

pub fn Folders.read_held(self, message: Message, use: fn([u8]) fails io.Error) {
  @top.open(held_path(message)).read_with(chunk => use(chunk))
}

pub fn Folders.matches_held(self, spooled: Spooled, message: Message) -> Bool {
  held = @top.open(held_path(message))
  var at = 0, is_same = true
  spooled.read_with(chunk => {
    is_same = is_same and held.read_exact(at, chunk.size) == chunk
    at += chunk.size
  })

  is_same and at == held.size()
}

// This copies the file, where a rename would be quicker, because only bytes that this process has
// written and synced are known to be on the disk.
pub fn Folders.store(self, spooled: Spooled, message: Message) {
  claim if succeeds {
    io.Folder.save_with(path: held_path(message), durable: true) returned _
  }

  @top.save_with(held_path(message), add => spooled.read_with(chunk => add(chunk)))
}

pub fn Folders.write_receipt(self, message: Message) {
  claim if succeeds { io.Folder.save(durable: true) returned _ }

  @top.save(receipt_path(message), replies.receipt_text(message))
}

pub fn Folders.write_refusal(self, message: Message, refusal: Refusal) {
  claim if succeeds { io.Folder.save(durable: true) returned _ }

  @top.save(refusal_path(message), replies.refusal_text(message, refusal))
}

// Tells the sender of something that was taken back.
pub fn Folders.revoke_receipt(self, message: Message) {
  claim if succeeds { Folders.write_refusal(message: message) returned _ }
  claim before Folders.write_refusal(_, _, _) {
    io.Folder.remove(path: receipt_path(message), durable: true) returned _
  }

  @top.remove(receipt_path(message))
  @write_refusal(message, :taken_back)
}

pub fn Folders.write_request(self, sender: Sender, gaps: Ranges) {
  claim if succeeds {
    io.Folder.save(path: request_path(sender), durable: true) returned _
  }

  claim before io.Folder.save(_, _, contents) {
    contents == replies.request_text(sender, gaps).bytes
  }

  @top.save(request_path(sender), replies.request_text(sender, gaps))
}

// Returns true if there's an unsent request that doesn't list just these gaps.
pub fn Folders.has_stale_request(self, sender: Sender, gaps: Ranges) -> Bool {
  claim before io.Folder.read(_, path) { path == request_path(sender) }
  claim if succeeds and not result {
    io.Folder.read failed io.Error { reason: :missing, .. }
      or any io.Folder.read(_, _) returned unsent {
        unsent == replies.request_text(sender, gaps).bytes
      }
  }

  unsent = @top.read(request_path(sender)) catch io.Error { reason: :missing, .. } { return false }
  unsent != replies.request_text(sender, gaps).bytes
}

// Returns the senders that have an unsent request.
pub fn Folders.list_requested(self) -> List<Sender> {
  @top.list_names(Place.outbox.name).filter_map(name => layout.sender_of_request(name))
}

// Takes back a request that hasn't been sent yet.
pub fn Folders.withdraw_request(self, sender: Sender) {
  claim if succeeds {
    io.Folder.remove(path: request_path(sender)) returned _
      or io.Folder.exists(path: request_path(sender)) returned false
  }

  if @top.exists(request_path(sender)) { @top.remove(request_path(sender)) }
}

// Moves anything to refused/, where it replaces nothing.
fn Folders.move_to_refused(self, path: Str, name: Str) {
  var copy_number = 1
  while @top.exists(refused_path(name, copy_number)) { copy_number += 1 }
  @top.rename_new(path, refused_path(name, copy_number))
}

pub fn Folders.set_aside(self, name: Str) {
  @move_to_refused(spool_path(name), layout.name_to_keep(name))
}

// A run that was killed before it could commit the release may have left a hidden name.
pub fn Folders.set_aside_held(self, message: Message) {
  claim if succeeds {
    io.Folder.rename_new(from: held_path(message), durable: true) returned _
  }

  @top.remove(staged_path(message))
  @move_to_refused(held_path(message), message.file_name())
}

// This is what commits a take-back. It's a file of its own so that no spoiled record can undo it.
pub fn Folders.place_order(self, sender: Sender, order: TakeBack) {
  claim if succeeds {
    io.Folder.save(path: order_path(sender, order), durable: true) returned _
  }

  @top.save(order_path(sender, order), "") catch e {
    // If it was the sync that failed, the file is there, and the next pass would carry it out.
    @top.remove(order_path(sender, order))
    fail e
  }
}

pub fn Folders.remove_order(self, sender: Sender, order: TakeBack) {
  claim if succeeds {
    io.Folder.remove(path: order_path(sender, order), durable: true) returned _
  }

  @top.remove(order_path(sender, order))
}

// This is durable after `sync`. Until then the file may come back, which only makes it a repeat.
pub fn Folders.remove_from_spool(self, name: Str) { @top.remove(spool_path(name), durable: false) }

pub fn Folders.is_staged(self, message: Message) -> Bool {
  claim if succeeds and result {
    last io.Folder.stat(_, staged_path(message)) returned hidden
      and hidden is not none
      and last io.Folder.stat(_, held_path(message)) returned held
      and held == hidden
  }

  hidden = @top.stat(staged_path(message)) else return false
  @top.stat(held_path(message)) == hidden
}

// Gives each message a hidden name in the collection, ready for `publish`. One that's already there
// is left alone, since a lost record that lists its release may yet be restored.
pub fn Folders.stage(self, messages: [Message]) {
  claim if succeeds {
    every message in messages {
      Folders.is_staged(message: message) returned true
        or any file_details.make_hard_link_in(_, from, at) returned _ {
          from == held_path(message) and at == staged_path(message)
        }
    }
  }

  claim if succeeds { Folders.sync(place: :collection) returned _ }
  claim if succeeds {
    after file_details.make_hard_link_in(_, _, _) returned _ {
      Folders.sync(place: :collection) returned _
    }
  }

  for message in messages {
    if @is_staged(message) { continue }
    @top.remove(staged_path(message), durable: false)
    file_details.make_hard_link_in(@top, held_path(message), staged_path(message))
  }

  @sync(:collection)
}

// Shows a staged message to the collector. That uses up its hidden name, so a second call does
// nothing. A move straight from held/ wouldn't do: after a power cut, a file that was moving
// between two folders can be in both.
pub fn Folders.publish(self, message: Message) {
  claim if succeeds {
    io.Folder.rename_new(durable: true) returned _ or io.Folder.exists returned false
  }

  claim before io.Folder.rename_new(_, from, to) {
    from == staged_path(message) and to == released_path(message)
  }

  staged = staged_path(message)
  if @top.exists(staged) { @top.rename_new(staged, released_path(message)) }
}

// This is durable after `sync`. A file that comes back is in the memory, and is just removed again.
pub fn Folders.remove_held(self, message: Message) {
  @top.remove(held_path(message), durable: false)
}
