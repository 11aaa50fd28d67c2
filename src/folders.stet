// Every read and write of the inbox's folders. Each change is durable when its method returns,
// unless the method says otherwise.
import file_changes
import file_details
import io
import ./memory { Memory }
import ./names { Message, Sender }

pub type Place =
  | spool       // Senders' messages arrive here.
  | held        // Stored messages wait here for their turn.
  | memory      // There's a file here for each sender.
  | collection  // The collector takes released messages from here.
  | outbox      // Replies wait here to be sent.

// An inbox that nobody else is changing. The system drops the lock however this process ends.
pub type Folders { path: Path, top: io.Folder, lock: io.Lock }

pub data DamagedMemory { path: Text }

pub DamagedMemory is Shown {
  fn text(self) -> LogLine { "{@path} is damaged" }
}

// Only `init` calls this. If a run made the folders that it didn't find, a lost memory would look
// like a new inbox, and old messages would be released again.
pub fn create(path: Path) {
  top = io.Folder.open_or_create(path)
  for place in Place.all { top.make_folders(place.name) }
}

pub fn Folders.open(path: Path) -> Folders {
  top = io.Folder.open_to_edit(path)
  lock = top.lock()

  // A run that was killed may have left changes that can be seen but aren't on the disk yet. They
  // have to be there before a receipt or a release relies on them.
  for place in Place.all { top.subfolder(place.name).sync() }
  Folders { path, top, lock }
}

// Removes the half-written files that a killed run left.
pub fn Folders.tidy(self) {
  for place in [Place.held, :memory, :outbox] {
    _ = file_changes.remove_temps("{@path}/{place.name}")
  }
}

// Leaves out the files that are still being written under a hidden name.
pub fn Folders.list(self, place: Place) -> List<Text> {
  @top.list_names(place.name).filter(name => not names.is_hidden(name))
}

pub fn Folders.sync(self, place: Place) { @top.sync(place.name) }

fn memory_path(sender: Sender) -> Text { "memory/{sender}" }
fn held_path(message: Message) -> Text { "held/{message.sortable_name()}" }
fn staged_path(message: Message) -> Text { "collection/.{message.sortable_name()}" }

pub fn Folders.load_memory(self, sender: Sender) -> Memory {
  path = memory_path(sender)
  contents = @top.read(path) catch io.Error { reason: :missing, .. } { return Memory.new() }
  Memory.decode(contents) else fail DamagedMemory { path: @top.name_of(path) }
}

pub fn Folders.save_memory(self, sender: Sender, remembered: Memory) {
  claim if succeeds { io.Folder.save(durable: true) returned _ }

  @top.save(memory_path(sender), remembered.encode())
}

// This copies the file, where a rename would be quicker, because only bytes that this process has
// written and synced are known to be on the disk.
pub fn Folders.store(self, name: Str, message: Message) {
  file = @top.open("spool/{name}")
  @top.save_with(held_path(message), add => file.read_with(chunk => add(chunk)))
}

pub fn Folders.write_receipt(self, message: Message) {
  @top.save("outbox/{message.name()}.receipt", "received {message.name()}\n")
}

// This is durable after `sync`. Until then the file may come back, which only makes it a repeat.
pub fn Folders.remove_from_spool(self, name: Str) { @top.remove("spool/{name}", durable: false) }

// Gives each message a hidden name in the collection, ready for `publish`.
pub fn Folders.stage(self, messages: [Message]) {
  for message in messages {
    @top.remove(staged_path(message), durable: false)
    file_details.make_hard_link_in(@top, held_path(message), staged_path(message))
  }

  @sync(:collection)
}

// Shows a staged message to the collector. That uses up its hidden name, so a second call does
// nothing. A move straight from held/ wouldn't do: after a power cut, a file that was moving
// between two folders can be in both.
pub fn Folders.publish(self, message: Message) {
  staged = staged_path(message)
  if @top.exists(staged) {
    @top.rename_new(staged, "collection/{message.sortable_name()}")
  }
}

// This is durable after `sync`. A file that comes back is in the memory, and is just removed again.
pub fn Folders.remove_held(self, message: Message) {
  @top.remove(held_path(message), durable: false)
}
