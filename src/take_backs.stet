// Carries out an operator's order to take something back.
//
// The order stays in held/ until all of it is done, and each turn finishes it before anything else.
// So any step here may be repeated, and none can be meant for something that has arrived since.
import ./folders { Folders }
import ./memory { Memory }
import ./names { Message, Position, TakeBack }
import ./steps { Steps }

pub fn finish(
  inbox: Folders,
  edit steps: Steps,
  edit memory: Memory,
  edit held: Set<Position>,
  order: TakeBack,
) {
  is_any_staged = held.any(position => inbox.is_staged(Message { sender: steps.sender, position }))

  // Even a rejection is saved. A sender that has records gets a turn in every pass, so its request
  // is withdrawn even if nothing else is left of it.
  memory = memory.after_take_back(order, is_any_staged)
  steps.save_memory(inbox, memory)

  if order is :reopen(position) and not memory.is_too_late_for(order) {
    notice = Message { sender: steps.sender, position, is_end_notice: true }
    inbox.revoke_receipt(notice)
    Log.line("reopened {notice.name()}")
  }

  // The file is moved last, since it's the only record that a refusal is owed.
  for position in memory.rejected_by(held, order) {
    message = Message { sender: steps.sender, position }
    inbox.revoke_receipt(message)
    Log.line("rejected {message.name()}")
    inbox.set_aside_held(message)
    held.swap_remove(position)
  }

  inbox.remove_order(steps.sender, order)
}
