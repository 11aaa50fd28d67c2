test "a name gives the sender and the position" {
  message = Message { sender: "tax-board", position: 41 }
  expect parse_message("tax-board.1.42") == message
  expect message.name() == "tax-board.1.42"
  expect message.sortable_name() == "tax-board.000001.000000000042"
}

test "anything else isn't a message" {
  name = each(
    "",
    "a",
    "a.1",
    "a.1.",
    ".1.1",
    "a.0.1",
    "a.1.0",
    "a.1.+1",
    "a.1.1.1",
    "A.1.1",
    "-a.1.1",
    "a b.1.1",
    "a.1000000.1",
    "a.1.1000000000000",
    "a.1.99999999999999999999",
  )
  expect parse_message(name) is none
}

expect is_sender("abcdefghijklmnopqrstuvwxyz-0123456789_")

test "the longest name is accepted, and no longer one" {
  longest = "{"a".repeat(200)}.999999.999999999999"
  expect parse_message(longest)?.name() == longest
  expect parse_message("a{longest}") is none
}

test "both spellings read back" (position: Position) {
  message = Message { sender: "a", position }
  expect parse_message(message.name()) == message
  expect parse_message(message.sortable_name()) == message
}

test "sortable names sort as positions do" (first: Position, second: Position) {
  first_name = Message { sender: "a", position: first }.sortable_name()
  second_name = Message { sender: "a", position: second }.sortable_name()
  expect (first_name < second_name) == (first < second)
}

expect span_text(Span { start: 2, end: 3 }) == "1.3"
expect span_text(Span { start: 2, end: 5 }) == "1.3-1.5"
expect parse_span(each("", "1.5-1.3", "1.3-", "-1.3", "1.3-5", "1.1-1.2-1.3")) is none

test "a range reads back" (one: Position, other: Position) {
  span = Span { start: min(one, other), end: max(one, other) + 1 }
  expect parse_span(span_text(span)) == span
}

test "an end notice has a name of its own" {
  notice = Message { sender: "a", position: 2, is_end_notice: true }
  expect parse_message("a.1.3.end") == notice and notice.name() == "a.1.3.end"
  expect parse_message(each("a.end", "a.1.end", "a.1.3.end.end")) is none
}

expect span_text(rest_of_series(2)) == "1.3-1.end"
expect parse_span("1.3-1.end") == rest_of_series(2)

test "an order's name reads back, and is no message's" (one: Position, other: Position) {
  span = Span { start: min(one, other), end: max(one, other) + 1 }
  order = each(TakeBack.reject(span), TakeBack.reopen(one))
  expect parse_take_back(order.name("a")) == ("a", order)
  expect parse_message(order.name("a")) is none
  expect parse_take_back(Message { sender: "a", position: one }.sortable_name()) is none
}
