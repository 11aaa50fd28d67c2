// What a sender is told.
import ./names { Message, Sender }
import ./ranges { Ranges }

pub table Refusal | reason: Str {
  differs         | "a different message with this number is already stored"
  reused          | "its number was already used, so begin a new series"
  waived          | "it came after its number had been waived"
  unused          | "its series ended before this number"
  wrong_end       | "its series didn't end at this number"
  notice_has_text | "an end notice has to be empty"
  taken_back      | "an operator took it back, so its receipt no longer stands"
}

pub fn receipt_text(message: Message) -> Text { "received {message.name()}\n" }

pub fn refusal_text(message: Message, refusal: Refusal) -> Text {
  "refused {message.name()}: {refusal.reason}\n"
}

pub fn request_text(sender: Sender, gaps: Ranges) -> Text {
  gaps.spans.map(span => "missing {sender} {names.span_text(span)}\n").join("")
}
