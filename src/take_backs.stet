// Carries out an operator's order to take something back.
//
// The order stays in held/ until all of it is done, and each turn finishes it before anything else.
// So any step here may be repeated, and none can be meant for something that has arrived since.
import ./folders { Folders }
import ./memory { Memory }
import ./names { Message, Position, TakeBack }
import ./steps { Steps }

pub fn finish(
  inbox: Folders,
  edit steps: Steps,
  edit memory: Memory,
  edit held: Set<Position>,
  order: TakeBack,
) {
  rejected = memory.rejected_by(held, order)

  // A sender that has records gets a turn in every pass, so its request is withdrawn even if
  // nothing else is left of it.
  memory = memory.after_take_back()
  steps.save_memory(inbox, memory)

  // The file is moved last, since it's the only record that a refusal is owed.
  for position in rejected {
    message = Message { sender: steps.sender, position }
    inbox.revoke_receipt(message)
    Log.line("rejected {message.name()}")
    inbox.set_aside_held(message)
    held.swap_remove(position)
  }

  inbox.remove_order(steps.sender, order)
}
