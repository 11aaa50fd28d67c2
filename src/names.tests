test "a name gives the sender and the position" {
  message = Message { sender: "tax-board", position: 41 }
  expect parse_message("tax-board.1.42") == message
  expect message.name() == "tax-board.1.42"
  expect message.sortable_name() == "tax-board.000001.000000000042"
}

test "anything else isn't a message" {
  name = each(
    "",
    "a",
    "a.1",
    "a.1.",
    ".1.1",
    "a.0.1",
    "a.1.0",
    "a.1.+1",
    "a.1.1.1",
    "A.1.1",
    "-a.1.1",
    "a b.1.1",
    "a.1000000.1",
    "a.1.1000000000000",
    "a.1.99999999999999999999",
  )
  expect parse_message(name) is none
}

expect is_sender("abcdefghijklmnopqrstuvwxyz-0123456789_")

test "the longest name is accepted, and no longer one" {
  longest = "{"a".repeat(200)}.999999.999999999999"
  expect parse_message(longest)?.name() == longest
  expect parse_message("a{longest}") is none
}

test "both spellings read back" (position: Position) {
  message = Message { sender: "a", position, file_type: each(FileType.all) }
  expect parse_message(message.file_name()) == message
  expect parse_message(message.sortable_name()) == message
}

test "sortable names sort as positions do" (first: Position, second: Position) {
  first_name = Message { sender: "a", position: first }.sortable_name()
  second_name = Message { sender: "a", position: second }.sortable_name()
  expect (first_name < second_name) == (first < second)
}

test "a name may end with a type, which only its file keeps" {
  ending = each(".xml", ".json", ".pdf", ".asice", "")
  message = parse_message("xml.01.3{ending}") else panic("that's a message")
  expect message.position == 2 and not message.is_end_notice
  expect message.name() == "xml.1.3" and message.file_name() == "xml.1.3{ending}"
  expect message.sortable_name() == "xml.000001.000000000003{ending}"
}

test "any other ending is a wrong name" {
  rest = each(
    "1.3.tmp",
    "1.3.XML",
    "1.3.xml.pdf",
    "1.3.xml.xml",
    "1.3.end.xml",
    "1.3.xml.end",
    "1.3.xml~2",
    "1.3.untyped",
    "1.3.",
    "1.3..xml",
    "1.3xml",
    "1.xml",
    "1..xml",
    "xml",
  )
  expect parse_message("tax.{rest}") is none
}

expect span_text(Span { start: 2, end: 3 }) == "1.3"
expect span_text(Span { start: 2, end: 5 }) == "1.3-1.5"
expect parse_span(each("", "1.5-1.3", "1.3-", "-1.3", "1.3-5", "1.1-1.2-1.3")) is none

test "a range reads back" (one: Position, other: Position) {
  span = Span { start: min(one, other), end: max(one, other) + 1 }
  expect parse_span(span_text(span)) == span
}

test "an end notice has a name of its own" {
  notice = Message { sender: "a", position: 2, is_end_notice: true }
  expect parse_message("a.1.3.end") == notice and notice.name() == "a.1.3.end"
  expect parse_message(each("a.end", "a.1.end", "a.1.3.end.end")) is none
}

expect span_text(rest_of_series(2)) == "1.3-1.end"
expect parse_span("1.3-1.end") == rest_of_series(2)

test "an order's name reads back, and is no message's" (one: Position, other: Position) {
  span = Span { start: min(one, other), end: max(one, other) + 1 }
  order = each(TakeBack.reject(span), TakeBack.reopen(one))
  expect parse_take_back(order.name("a")) == ("a", order)
  expect parse_message(order.name("a")) is none
  expect parse_take_back(Message { sender: "a", position: one }.sortable_name()) is none
}
