// How messages are numbered, and how files are named after them.
//
// A message is called SENDER.SERIES.NUMBER, as in tax-board.1.42. Both numbers count from 1, and a
// sender that restarts its numbering begins the next series. It closes the old one with an *end
// notice*, which takes the first number that it didn't use, as in tax-board.1.43.end.
//
// A message's file may end with a type, as in tax-board.1.42.xml, which doesn't make it another
// message.

import ./ranges { Span }

// These let a position fit in an Int.
const max_series = 999_999
const max_number = 999_999_999_999

// This leaves room in a file name's 255 bytes for all that's added to a sender's name.
const max_sender_bytes = 200

// Upper case is left out so that one sender can't have two spellings.
const sender_bytes = ascii_set_where(c => c is 'a'..='z' | '0'..='9' | '-' | '_')

pub type Sender = Text
  where is_sender(it), "must be made of a-z, 0-9, - and _, and not begin with -"

// A message's place in its sender's order. Each series has `max_number` places and follows the one
// before, so one set of ranges can describe all that a sender has ever sent.
pub type Position = Int where 0 <= it < max_series * max_number

pub type Series = Int where 1 <= it <= max_series

// `untyped` comes last, since every name has its ending.
pub table FileType | ending: Str {
  xml              | ".xml"
  json             | ".json"
  pdf              | ".pdf"
  asice            | ".asice"
  untyped          | ""
}

pub data Message {
  sender: Sender,
  position: Position,
  is_end_notice: Bool = false,
  file_type: FileType = :untyped,
}

pub fn is_sender(name: Str) -> Bool {
  1 <= name.size <= max_sender_bytes
    and name.bytes.all(byte => sender_bytes.has(byte))
    and not name.starts_with("-")  // A command would take it for an option.
}

// Whoever writes a file gives it such a name until it's complete.
pub fn is_hidden(name: Str) -> Bool { name.starts_with(".") }

pub fn series_of(position: Position) -> Int { position / max_number + 1 }
pub fn number_of(position: Position) -> Int { position % max_number + 1 }

pub fn position_of(series: Int, number: Int) -> Position? {
  claim (result is not none) == (1 <= series <= max_series and 1 <= number <= max_number)
  claim if result is some(at) { series_of(at) == series and number_of(at) == number }

  if not (1 <= series <= max_series and 1 <= number <= max_number) { return none }
  (series - 1) * max_number + number - 1
}

// This position and all those after it in its series.
pub fn rest_of_series(position: Position) -> Span {
  claim result.start == position
  claim series_of(result.end - 1) == series_of(position) and number_of(result.end - 1) == max_number

  Span { start: position, end: series_of(position) * max_number }
}

// This position and all those before it in its series.
pub fn series_so_far(position: Position) -> Span {
  claim result.end == position + 1
  claim series_of(result.start) == series_of(position) and number_of(result.start) == 1

  Span { start: (series_of(position) - 1) * max_number, end: position + 1 }
}

pub fn whole_series(series: Series) -> Span {
  claim every position: Position { result.has(position) == (series_of(position) == series) }

  Span { start: (series - 1) * max_number, end: series * max_number }
}

pub fn parse_series(text: Str) -> Series? { Series.of(try text.parse_digits(10)) }

// Reads SERIES.NUMBER. Either may begin with zeros.
fn parse_position(text: Str) -> Position? {
  (series, some(number)) = text.cut('.') else return none
  position_of(try series.parse_digits(10), try number.parse_digits(10))
}

pub fn parse_message(name: Str) -> Message? {
  (sender, some(rest)) = name.cut('.') else return none
  file_type = try FileType.all.first_where(each => rest.ends_with(each.ending))
  Message {
    sender: try Sender.of(sender),
    position: try parse_position(rest.strip_suffix(".end") else rest.trim_suffix(file_type.ending)),
    is_end_notice: rest.ends_with(".end"),
    file_type,
  }
}

fn position_text(position: Position) -> Text { "{series_of(position)}.{number_of(position)}" }

// Writes a range as FIRST-LAST, as in 1.3-1.5, or as a single position. A range that runs to the
// end of a series is written as 1.3-1.end.
pub fn span_text(span: Span) -> Text {
  first = position_text(span.start)
  if span.end - 1 == span.start { return first }
  if number_of(span.end - 1) == max_number { return "{first}-{series_of(span.end - 1)}.end" }
  "{first}-{position_text(span.end - 1)}"
}

// Reads what `span_text` writes.
pub fn parse_span(text: Str) -> Span? {
  (first_text, last_text) = text.cut('-')
  first = try parse_position(first_text)
  last = if last_text?.strip_suffix(".end") is some(series) {
    try position_of(try series.parse_digits(10), max_number)
  } else {
    try parse_position(last_text else first_text)
  }

  if first <= last { Span { start: first, end: last + 1 } } else { none }
}

// Replies and the log use this name, which leaves out the type.
pub fn Message.name(self) -> Text {
  "{@sender}.{position_text(@position)}{if @is_end_notice { ".end" } else { "" }}"
}

pub fn Message.file_name(self) -> Text { "{@name()}{@file_type.ending}" }

// The file's name with zeros added, so that sorting a sender's files by name puts them in order.
pub fn Message.sortable_name(self) -> Text {
  (series, number) = (series_of(@position), number_of(@position))
  "{@sender}.{series.zero_pad(6)}.{number.zero_pad(12)}{@file_type.ending}"
}

// What an operator has ordered to be taken back from a sender.
pub type TakeBack = reject(Span) | reopen(notice: Position)

pub fn TakeBack.rejects(self, position: Int) -> Bool {
  self is :reject(span) and span.has(position)
}

pub spec fn TakeBack.reopens(self, position: Int) -> Bool {
  self is :reopen(notice) and whole_series(series_of(notice)).has(position)
}

// A release here makes it too late. Past an end notice, those can only be of later series.
pub fn TakeBack.blocking_span(self) -> Span {
  match self {
    :reject(span) => span
    :reopen(notice) => Span { start: notice, end: Int.max_value() }
  }
}

// An order is an empty file, whose name says all of it, as in tax-board.reject.1.100-1.end.
pub fn TakeBack.name(self, sender: Sender) -> Text {
  match self {
    :reject(span) => "{sender}.reject.{span_text(span)}"
    :reopen(notice) => "{sender}.reopen.{position_text(notice)}"
  }
}

pub fn parse_take_back(name: Str) -> (Sender, TakeBack)? {
  (sender, some(rest)) = name.cut('.') else return none
  order: TakeBack = match rest.cut('.') {
    ("reject", some(range)) => :reject(try parse_span(range))
    ("reopen", some(notice)) => :reopen(try parse_position(notice))
    else => return none
  }

  (try Sender.of(sender), order)
}
