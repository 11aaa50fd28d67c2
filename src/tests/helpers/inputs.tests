// The few messages that tests choose among.

// These are few, so that actions often name the same message.
pub type Series = Int where 1 <= it <= 2
pub type Number = Int where 1 <= it <= 3

pub const whole_order: List<Text> = ["1.1", "1.2", "1.3", "1.4.end", "2.1", "2.2", "2.3"]

pub type Id = Int where 0 <= it < 7  // an index in `whole_order`

pub const endings: List<Text> = ["", ".xml", ".json", ".pdf", ".asice"]

pub type EndingId = Int where 0 <= it < 5  // an index in `endings`

pub const three_messages = "a.1.1 a.1.2 a.1.3"
