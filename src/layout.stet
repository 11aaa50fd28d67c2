// Where each of an inbox's files is. A path that's a Text starts from the inbox's top folder.
import ./names { Message, Sender, TakeBack }

// This leaves room for a suffix in a file name's 255 bytes.
const max_stem_bytes = 230

pub type Place =
  | spool       // Senders' messages arrive here.
  | held        // Stored messages wait here for their turn, and so does an order to take back.
  | memory      // There's a record here of each sender's memory.
  | mirror      // And here's a second.
  | collection  // The collector takes released messages from here.
  | outbox      // Replies wait here to be sent.
  | refused     // What couldn't be accepted is kept here for a person.

pub const record_places = [Place.memory, :mirror]

pub fn Place.path_in(self, inbox: Path) -> Path { "{inbox}/{@name}" }

pub fn spool_path(name: Str) -> Text { "spool/{name}" }
pub fn record_path(place: Place, sender: Sender) -> Text { "{place.name}/{sender}" }
pub fn held_path(message: Message) -> Text { "held/{message.sortable_name()}" }
pub fn order_path(sender: Sender, order: TakeBack) -> Text { "held/{order.name(sender)}" }
pub fn staged_path(message: Message) -> Text { "collection/.{message.sortable_name()}" }
pub fn released_path(message: Message) -> Text { "collection/{message.sortable_name()}" }
pub fn receipt_path(message: Message) -> Text { "outbox/{message.name()}.receipt" }
pub fn refusal_path(message: Message) -> Text { "outbox/{message.name()}.refusal" }
pub fn request_path(sender: Sender) -> Text { "outbox/{sender}.request" }

// Returns none unless this name in the outbox is a request's.
pub fn sender_of_request(name: Str) -> Sender? { Sender.of(try name.strip_suffix(".request")) }

// A name that's refused again is kept as NAME~2, NAME~3 and so on.
pub fn refused_path(name: Str, copy_number: Int) -> Text {
  stem = name.first_bytes(max_stem_bytes)
  if copy_number == 1 { "refused/{stem}" } else { "refused/{stem}~{copy_number}" }
}

// Cutting a long name short would lose its type, so that one loses its leading zeros.
pub fn name_to_keep(name: Str) -> Text {
  message = names.parse_message(name) else return name
  if name.size > max_stem_bytes and message.file_type is not :untyped {
    message.file_name()
  } else {
    name
  }
}
