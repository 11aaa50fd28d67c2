// Carries out an operator's order to take something back.
//
// The order stays in held/ until all of it is done, and each turn finishes it before anything else.
// So any step here may be repeated, and none can be meant for something that has arrived since.
import ./folders { Folders }
import ./memory { Held, Memory }
import ./names { Message, Position, TakeBack }
import ./steps { Steps }

pub fn finish(
  inbox: Folders,
  edit steps: Steps,
  edit memory: Memory,
  edit held: Held,
  order: TakeBack,
) {
  spec sender = old steps.sender
  spec is_in_time = not (old memory).is_too_late_for(order)
  proved require steps.known.pending == order and not steps.known.is_over
  proved require not steps.known.may_hold_more and identical(steps.known.memory, memory)
  proved require steps.known.holds_just(held)
  claim steps.sender == sender
  claim if succeeds {
    steps.known.is_ordinary()
      and not steps.known.may_hold_more
      and identical(steps.known.memory, memory)
      and memory.is_after(old memory, order)
      and steps.known.holds_just(held)
      and every n: Position {
        held.has(n) == ((old held).has(n) and not (is_in_time and order.rejects(n)))
      }
  }

  claim before Folders.save_memory(_, owner, saved) {
    owner == sender and saved.is_after(old memory, order)
  }

  // The sender is only told of what the order names, and only once that's in both records.
  claim before Folders.revoke_receipt(_, message) {
    is_in_time
      and Folders.save_memory returned _
      and message.sender == sender
      and if message.is_end_notice {
        order == :reopen(message.position)
      } else {
        order.rejects(message.position) and (old held).has(message.position)
      }
  }

  claim before Folders.set_aside_held(_, message) {
    Folders.revoke_receipt(message: Message { ..message, file_type: :untyped }) returned _
  }

  // The order stays until the sender has been told of all of it, and every text is kept.
  claim before Folders.remove_order(_, _, _) {
    if is_in_time and order is :reopen(position) {
      Folders.revoke_receipt(message: Message { sender, position, is_end_notice: true }) returned _
    }
  }

  claim before Folders.remove_order(_, _, _) {
    every position, file_type in old held {
      if is_in_time and order.rejects(position) {
        Folders.set_aside_held(message: Message { sender, position, file_type }) returned _
      }
    }
  }

  is_any_staged = held.any((position, file_type) => {
    inbox.is_staged(Message { sender: steps.sender, position, file_type })
  })

  // Even a rejection is saved. A sender that has records gets a turn in every pass, so its request
  // is withdrawn even if nothing else is left of it.
  memory = memory.after_take_back(order, is_any_staged)
  steps.save_memory(inbox, memory)

  if order is :reopen(position) and not memory.is_too_late_for(order) {
    notice = Message { sender: steps.sender, position, is_end_notice: true }
    inbox.revoke_receipt(notice)
    Log.line("reopened {notice.name()}")
  }

  // The file is moved last, since it's the only record that a refusal is owed.
  rejected = memory.rejected_by(held, order)
  for at, position in rejected {
    invariant steps.known.pending == order and steps.known.is_applied and not steps.known.is_over
    invariant not steps.known.may_hold_more and identical(steps.known.memory, memory)
    invariant steps.known.holds_just(held)
    invariant every n: Position {
      held.has(n) == ((old held).has(n) and not rejected[..at].has(n))
    }

    invariant every n in rejected[..at] {
      Folders.set_aside_held(message: Message {
        sender,
        position: n,
        file_type: (old held)[n],
      }) returned _
    }

    steps.revoke_receipt(inbox, position)
    Log.line("rejected {Message { sender: steps.sender, position }.name()}")
    steps.set_aside_held(inbox, position, held[position])
    held.swap_remove(position)
  }

  steps.remove_order(inbox, order)
}
