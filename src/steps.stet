// Ties the code to src/protocol.stet. A turn takes each of those steps through a method here, which
// has its caller prove that the step is allowed, and notes what the turn knows afterwards.
import io
import ./folders { Folders, Spooled }
import ./memory { Held, Memory }
import ./names { FileType, Message, Position, Sender, TakeBack }
import ./protocol { Knowledge, Step }

// It's unique because a copy wouldn't know of the steps that the original went on to take.
pub unique type Steps { pub readonly sender: Sender, pub readonly known: ProofOnly<Knowledge> }

pub fn Steps.begin(sender: Sender, memory: Memory, held: Held, pending: TakeBack?) -> Steps {
  claim result.known.holds_just(held)

  spec known = Knowledge.at_start(memory, SpecSet.of(held.keys()), SpecMap.of(held), pending)
  Steps { sender, known: proof_only(known) }
}

fn Steps.message(self, position: Position, file_type: FileType = :untyped) -> Message {
  Message { sender: @sender, position, file_type }
}

pub fn Steps.store(
  edit self,
  inbox: Folders,
  spooled: Spooled,
  position: Position,
  file_type: FileType,
) {
  spec step = Step.store(position, file_type)
  proved require @known.allows(step)
  claim succeeds == Folders.store(message: (old self).message(position, file_type)) returned _

  // The copy of a file that changed is given up before it gets its name.
  claim if Folders.store failed io.Error { reason: :changed, .. } {
    identical(@known, old @known)
  } else {
    identical(@known, (old @known).after(step, succeeds))
  }

  inbox.store(spooled, @message(position, file_type)) catch e {
    if e.reason is not :changed { @known = proof_only(@known.after(step, false)) }
    fail e
  }

  @known = proof_only(@known.after(step, true))
}

// This teaches the turn nothing.
pub fn Steps.write_receipt(self, inbox: Folders, position: Position) {
  proved require @known.allows(:write_receipt(position))
  claim succeeds == Folders.write_receipt(message: @message(position)) returned _

  inbox.write_receipt(@message(position))
}

pub fn Steps.stage(edit self, inbox: Folders, held: Held, positions: [Position]) {
  spec step = Step.stage(SpecSet.of(positions))
  proved require @known.allows(step) and @known.holds_just(held)
  claim succeeds == Folders.stage returned _
  claim before Folders.stage(_, messages) {
    every message in messages { (old @known).holds_as(message.position, message.file_type) }
  }

  claim identical(@known, (old @known).after(step, succeeds))

  inbox.stage(positions.map(position => @message(position, held[position]))) catch e {
    @known = proof_only(@known.after(step, false))
    fail e
  }

  @known = proof_only(@known.after(step, true))
}

pub fn Steps.save_memory(edit self, inbox: Folders, memory: Memory) {
  spec step = Step.save_memory(memory)
  proved require @known.allows(step)
  claim succeeds == Folders.save_memory(_, old @sender, memory) returned _
  claim if succeeds {
    last Folders.save_memory(_, sender, saved) returned _
      and sender == @sender
      and identical(saved, memory)
  }

  claim identical(@known, (old @known).after(step, succeeds))

  inbox.save_memory(@sender, memory) catch e {
    @known = proof_only(@known.after(step, false))
    fail e
  }

  @known = proof_only(@known.after(step, true))
}

pub fn Steps.publish(edit self, inbox: Folders, position: Position, file_type: FileType) {
  spec step = Step.publish(position)
  proved require @known.allows(step) and @known.holds_as(position, file_type)
  claim succeeds == Folders.publish(message: (old self).message(position, file_type)) returned _
  claim if succeeds {
    last Folders.publish(_, shown) returned _ and shown == @message(position, file_type)
  }

  claim identical(@known, (old @known).after(step, succeeds))

  inbox.publish(@message(position, file_type))
  @known = proof_only(@known.after(step, true))
}

pub fn Steps.remove_held(edit self, inbox: Folders, position: Position, file_type: FileType) {
  spec step = Step.remove_held(position)
  proved require @known.allows(step) and @known.holds_as(position, file_type)
  claim succeeds == Folders.remove_held(message: (old self).message(position, file_type)) returned _
  claim identical(@known, (old @known).after(step, succeeds))

  inbox.remove_held(@message(position, file_type))
  @known = proof_only(@known.after(step, true))
}

// No step can follow this one.
pub fn Steps.place_order(take self, inbox: Folders, order: TakeBack) {
  proved require @known.allows(:place_order(order))
  claim succeeds == Folders.place_order(_, old @sender, order) returned _

  inbox.place_order(@sender, order)
}

pub fn Steps.revoke_receipt(edit self, inbox: Folders, position: Position) {
  spec step = Step.revoke_receipt(position)
  proved require @known.allows(step)
  claim succeeds == Folders.revoke_receipt(message: (old self).message(position)) returned _
  claim identical(@known, (old @known).after(step, succeeds))

  inbox.revoke_receipt(@message(position))
  @known = proof_only(@known.after(step, true))
}

pub fn Steps.set_aside_held(edit self, inbox: Folders, position: Position, file_type: FileType) {
  spec step = Step.set_aside_held(position)
  proved require @known.allows(step) and @known.holds_as(position, file_type)
  claim succeeds
    == Folders.set_aside_held(message: (old self).message(position, file_type)) returned _
  claim identical(@known, (old @known).after(step, succeeds))

  inbox.set_aside_held(@message(position, file_type)) catch e {
    @known = proof_only(@known.after(step, false))
    fail e
  }

  @known = proof_only(@known.after(step, true))
}

pub fn Steps.remove_order(edit self, inbox: Folders, order: TakeBack) {
  spec step = Step.remove_order
  proved require @known.pending == order and @known.allows(step)
  claim succeeds == Folders.remove_order(_, old @sender, order) returned _
  claim identical(@known, (old @known).after(step, succeeds))

  inbox.remove_order(@sender, order) catch e {
    @known = proof_only(@known.after(step, false))
    fail e
  }

  @known = proof_only(@known.after(step, true))
}
