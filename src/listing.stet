// Lists the inbox's folders, and sorts what's there by sender.
import ./arrivals { Arrival, has_message }
import ./folders { Folders }
import ./memory { Held }
import ./names { Position, Sender, TakeBack }

// The files of one sender. It has one order at most, since that's finished before another is
// placed.
pub data Files { held: Held = Map(), order: TakeBack? = none, arrivals: List<Arrival> = [] }

// `strays` are the names in the spool that aren't messages' names.
pub data Survey { senders: Map<Sender, Files> = Map(), strays: List<Text> = [] }

pub fn Survey.files_of(self, sender: Sender) -> Files { @senders.get(sender) else Files {} }

pub spec fn Survey.order_for(self, sender: Sender) -> TakeBack? { @senders.get(sender)?.order }

pub spec fn Survey.has_in_spool(self, sender: Sender, position: Position) -> Bool {
  @senders.get(sender) is some(files) and has_message(files.arrivals, position)
}

// Each sender is taken to hold exactly the messages that these names in held/ stand for.
spec fn Survey.matches(self, held_names: [Text]) -> Bool {
  every sender: Sender, position: Position {
    spec is_held = @senders.get(sender) is some(files) and files.held.has(position)
    is_held == any name in held_names {
      names.parse_message(name) is some(message)
        and message.sender == sender
        and message.position == position
    }
  }
}

// Each held message is taken to have the type that its name in held/ has.
spec fn Survey.has_types_in(self, held_names: [Text]) -> Bool {
  every sender: Sender, position: Position {
    if @senders.get(sender) is some(files) and files.held.get(position) is some(file_type) {
      any name in held_names {
        names.parse_message(name) is some(message)
          and message.sender == sender
          and message.position == position
          and message.file_type == file_type
      }
    }
  }
}

// A sender is taken to have an order just if one of these names is such an order.
spec fn Survey.has_orders_in(self, held_names: [Text]) -> Bool {
  every sender: Sender {
    if @order_for(sender) is some(order) {
      any name in held_names { order_named(name, sender) == order }
    } else {
      every name in held_names { order_named(name, sender) is none }
    }
  }
}

spec fn order_named(name: Str, sender: Sender) -> TakeBack? {
  if names.parse_message(name) is not none { return none }
  (owner, order) = try names.parse_take_back(name)
  if owner == sender { order } else { none }
}

pub fn survey(inbox: Folders) -> Survey {
  claim before Folders.list(_, _) { Folders.settle returned _ }
  claim if succeeds {
    any Folders.list(_, place) returned listed {
      place is :held
        and result.matches(listed)
        and result.has_types_in(listed)
        and result.has_orders_in(listed)
    }
  }

  inbox.settle()
  var found = Survey {}

  // A sender that has nothing held may still have a record to repair, or a request to update.
  for name in (inbox.list(:memory) + inbox.list(:mirror)).sorted() {
    invariant found.matches([]) and found.has_orders_in([])
    invariant found.has_types_in([])

    found.senders[Sender.of(name) else continue] = Files {}
  }

  held_names = inbox.list(:held)
  for at, name in held_names {
    invariant found.matches(held_names[..at]) and found.has_orders_in(held_names[..at])
    invariant found.has_types_in(held_names[..at])

    if names.parse_message(name) is some(message) {
      edit files = found.senders.get_or_insert(message.sender, Files {})
      files.held[message.position] = message.file_type
    } else if names.parse_take_back(name) is some((sender, order)) {
      found.senders.get_or_insert(sender, Files {}).order = order
    }
  }

  for name in inbox.list(:spool) {
    invariant found.matches(held_names) and found.has_orders_in(held_names)
    invariant found.has_types_in(held_names)

    if names.parse_message(name) is some(message) {
      found.senders.get_or_insert(message.sender, Files {}).arrivals.push(Arrival { name, message })
    } else {
      found.strays.push(name)
    }
  }

  found
}
