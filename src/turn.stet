// One sender's turn: its arrivals are stored and answered, and whatever is then due is released.
//
// There's no separate recovery. A turn may stop after any step, and the next one finds what's left
// to do in the folders.
part arrival_rules

import io
import ./arrivals { InSpool }
import ./fingerprints { Fingerprint }
import ./folders { Folders, Loaded, Spooled }
import ./memory { Held, Memory }
import ./names { FileType, Message, Position, Sender, Series, TakeBack }
import ./ranges { Ranges, Span }
import ./replies { Refusal }
import ./steps { Steps }
import ./take_backs

pub data NotMissing { sender: Sender, span: Span }

pub NotMissing is Shown {
  fn text(self) -> LogLine { "{@sender} isn't missing all of {names.span_text(@span)}" }
}

pub type CannotTakeBack =
  | released(Sender, Span)
  | not_held(Sender, Span)
  | later_series_released(Sender, Series)
  | not_ended(Sender, Series)

pub CannotTakeBack is Shown {
  fn text(self) -> LogLine {
    match self {
      :released(sender, span) => {
        "it's too late, since {sender} has a released message in {names.span_text(span)}"
      }
      :not_held(sender, span) => "{sender} has no held message in {names.span_text(span)}"
      :later_series_released(sender, series) => {
        "it's too late, since {sender} has a released message after series {series}"
      }
      :not_ended(sender, series) => "{sender} has no end notice for series {series}"
    }
  }
}

pub unique type Turn { sender: Sender, pub readonly memory: Memory, held: Held, steps: Steps }
  // What it goes by is what its steps have shown it.
  claim @steps.sender == @sender and identical(@steps.known.memory, @memory)
  claim @steps.known.holds_just(@held)
  claim @steps.known.is_ordinary()

// No failed store has left it in doubt which messages are on the disk.
pub spec fn Turn.knows_what_is_held(self) -> Bool { not @steps.known.may_hold_more }

pub spec fn Turn.is_finished(self) -> Bool { @steps.known.is_finished() }

// Repairs or names the sender's records, if they need it, and finishes the order that's `pending`.
pub fn Turn.begin(inbox: Folders, sender: Sender, take held: Held, pending: TakeBack?) -> Turn {
  claim if succeeds { result.knows_what_is_held() }
  claim if succeeds {
    result.sender == sender
      and last Folders.load_memory(_, owner) returned loaded
      and owner == sender
      and (not loaded.needs_saving or Folders.save_memory(_, sender, loaded.memory) returned _)
      and if pending is some(order) {
        result.memory.is_after(loaded.memory, order) and take_backs.finish(order: order) returned _
      } else {
        identical(result.memory, loaded.memory) and identical(result.held, old held)
      }
  }

  claim before take_backs.finish(_, _, _, _, order) { pending == order }
  claim before Folders.save_memory(_, saved_for, saved) {
    last Folders.load_memory(_, owner) returned loaded
      and owner == sender
      and saved_for == sender
      and (identical(saved, loaded.memory)
        or pending is some(order) and saved.is_after(loaded.memory, order))
  }

  Loaded { memory: recovered, needs_saving, to_repair } = inbox.load_memory(sender)
  var memory = recovered
  var steps = Steps.begin(sender, memory, held, pending)
  if needs_saving { steps.save_memory(inbox, memory) }
  for place in to_repair { Log.line("repaired the record of {sender} in {place.name}/") }
  if pending is some(order) {
    take_backs.finish(inbox, edit steps, edit memory, edit held, order)
  }

  Turn { sender, memory, held, steps }
}

fn Turn.held_message(self, position: Position) -> Message {
  Message { sender: @sender, position, file_type: @held[position] }
}

pub fn Turn.awaits(self, position: Position) -> Bool {
  claim result == not @memory.accounts_for(@held, position)

  @memory.judge(@held, position) is :new
}

pub fn Turn.gaps(self) -> Ranges {
  claim every n: Int { result.covers(n) == @memory.is_missing(@held, n) }

  @memory.gaps(@held)
}

// How an arrival's text compares with the first one of its number.
type Comparison = same | different | unknown

// That's known by its fingerprint, or else by its held file. A released message is still held if
// its release was cut short.
fn Turn.compare(self, inbox: Folders, spooled: Spooled, position: Position) -> Comparison {
  claim if succeeds {
    if @memory.fingerprints.get(position) is some(kept) {
      last fingerprints.of_spooled(hashed) returned found
        and hashed.name == spooled.name
        and result == if found == kept { :same } else { :different }
    } else if @held.has(position) {
      last Folders.matches_held(_, compared, message) returned is_same
        and compared.name == spooled.name
        and message == @held_message(position)
        and result == if is_same { :same } else { :different }
    } else {
      result is :unknown
    }
  }

  is_same = if @memory.fingerprints.get(position) is some(kept) {
    fingerprints.of_spooled(spooled) == kept
  } else if @held.has(position) {
    inbox.matches_held(spooled, @held_message(position))
  } else {
    return :unknown
  }

  if is_same { :same } else { :different }
}

// Deals with a file in the spool. It's removed last, since it's the only record that a receipt is
// owed. If another file has taken its place, that's left for the next pass.
//
// src/arrival_rules.stet has the rules that these claims name.
pub fn Turn.receive(
  edit self,
  inbox: Folders,
  spooled: Spooled,
  position: Position,
  file_type: FileType,
  edit left: InSpool,
) {
  proved require @knows_what_is_held()
  spec arrived = Message { sender: old @sender, position }

  // These say when each step may be taken.
  claim before Folders.store(_, _, stored) {
    stored == Message { ..arrived, file_type } and not (old self).has_stored(position)
  }

  claim before Folders.write_receipt(_, answered) {
    answered == arrived and (old self).may_give_receipt(spooled.name, position)
  }

  claim before Folders.write_refusal(_, _, _) { (old self).may_refuse(position) }
  claim before Folders.save_memory(_, sender, saved) {
    sender == old @sender and (old self).may_save_reuse(position, saved)
  }

  claim before Folders.remove_from_spool(_, name) { name == spooled.name and may_remove(name) }
  claim before Folders.set_aside(_, name) { name == spooled.name and may_set_aside(name, arrived) }

  // These say how it ends.
  claim if succeeds { has_replied_to(arrived) }
  claim if succeeds and not (old @memory).accounts_for(old @held, position) {
    @held.has(position) and Folders.write_receipt returned _
  }

  claim keeps_what_stays(left, old left)

  // The turn's next arrival relies on these.
  claim if succeeds or fails io.Error { reason: :changed, .. } { @knows_what_is_held() }
  claim @memory.forgets_nothing_of(old @memory) and @memory.differs_only_in_reuse(old @memory)
  claim every each, _ in @held {
    (old @held).has(each) or each == position and Folders.store returned _
  }

  if @take_in(inbox, spooled, position, file_type) is some(refusal) {
    return refuse(inbox, spooled, Message { sender: @sender, position }, refusal, edit left)
  }

  @steps.write_receipt(inbox, position)
  take_out_of_spool(inbox, spooled, position, :remove, edit left)
}

// Stores a message that's new. Returns why it's refused, or none if it's owed a receipt.
fn Turn.take_in(
  edit self,
  inbox: Folders,
  spooled: Spooled,
  position: Position,
  file_type: FileType,
) -> Refusal? {
  proved require @knows_what_is_held()

  message = Message { sender: @sender, position }
  match @memory.judge(@held, position) {
    :new => {
      @steps.store(inbox, spooled, position, file_type)
      @held[position] = file_type
      Log.line("stored {message.name()}")
      return none
    }
    :waived => return :waived
    :unused => return :unused
    :already_held => if @compare(inbox, spooled, position) is :different { return :differs }
    :already_released => match @compare(inbox, spooled, position) {
      :same => {}
      :unknown => if @memory.is_series_reused(position) { return :reused }
      :different => {
        // The file is the only evidence of the reuse, until that's saved.
        if not @memory.is_series_reused(position) {
          @memory.record_reuse(position)
          @steps.save_memory(inbox, @memory)
        }

        return :reused
      }
    }
  }

  Log.line("dropped a repeat of {message.name()}")
  none
}

// Like `receive`, for an end notice. That's stored in the memory, and is never released.
pub fn Turn.receive_end_notice(
  edit self,
  inbox: Folders,
  spooled: Spooled,
  position: Position,
  edit left: InSpool,
) {
  proved require @knows_what_is_held()
  spec arrived = Message { sender: old @sender, position, is_end_notice: true }
  claim before Folders.write_receipt(_, answered) {
    answered == arrived
      and last Folders.save_memory(_, sender, saved) returned _
      and sender == answered.sender
      and saved.unused.covers(position)
  }

  claim before Folders.remove_from_spool(_, name) { name == spooled.name and may_remove(name) }
  claim before Folders.set_aside(_, name) { name == spooled.name and may_set_aside(name, arrived) }
  claim if succeeds { has_replied_to(arrived) }
  claim keeps_what_stays(left, old left)
  claim @knows_what_is_held()
  claim @memory.forgets_nothing_of(old @memory)
  claim before Folders.save_memory(_, _, saved) { saved.forgets_nothing_of(old @memory) }

  // It gives up on nothing but the rest of its own series.
  claim every n: Int {
    @memory.skips(n) == (old @memory).skips(n) or names.rest_of_series(position).has(n)
  }

  claim before Folders.save_memory(_, _, saved) {
    every n: Int {
      saved.unused.covers(n)
        == ((old @memory).unused.covers(n) or names.rest_of_series(position).has(n))
    }
  }

  notice = Message { sender: @sender, position, is_end_notice: true }

  // A sender may have taken the name for that of a last message, whose text mustn't be dropped.
  if not spooled.is_empty() {
    return refuse(inbox, spooled, notice, :notice_has_text, edit left)
  }

  if not @memory.end_series(@held, position) {
    return refuse(inbox, spooled, notice, :wrong_end, edit left)
  }

  @steps.save_memory(inbox, @memory)
  Log.line("stored {notice.name()}")

  inbox.write_receipt(notice)
  take_out_of_spool(inbox, spooled, position, :remove, edit left)
}

type Disposal = remove | set_aside

// A file that has changed stays, since its reply was about another text.
fn take_out_of_spool(
  inbox: Folders,
  spooled: Spooled,
  position: Position,
  disposal: Disposal,
  edit left: InSpool,
) {
  if not inbox.still_has(spooled) { return }
  match disposal {
    :remove => inbox.remove_from_spool(spooled.name)
    :set_aside => inbox.set_aside(spooled.name)
  }

  left.files.swap_remove((spooled.name, position))
}

// The file is moved last, since it's the only record that a refusal is owed.
fn refuse(
  inbox: Folders,
  spooled: Spooled,
  message: Message,
  refusal: Refusal,
  edit left: InSpool,
) {
  inbox.write_refusal(message, refusal)
  take_out_of_spool(inbox, spooled, message.position, :set_aside, edit left)
  Log.line("refused {message.name()}: {refusal.reason}")
}

pub fn Turn.waive(edit self, inbox: Folders, span: Span) {
  proved require @knows_what_is_held()
  claim if succeeds { Folders.save_memory returned _ }
  claim before Folders.save_memory(_, _, saved) { saved.forgets_nothing_of(old @memory) }
  claim if every n in span.start..span.end { (old @memory).is_missing(old @held, n) } {
    Folders.save_memory called
  }

  claim before Folders.save_memory(_, _, _) {
    every n in span.start..span.end {
      (old @memory).is_missing(old @held, n) or (old @memory).waived.covers(n)
    }
  }

  claim before Folders.save_memory(_, sender, saved) {
    sender == old @sender and saved.unused == (old @memory).unused and every n: Int {
      saved.waived.covers(n) == ((old @memory).waived.covers(n) or span.has(n))
    }
  }

  if not @memory.waive(@held, span) { fail NotMissing { sender: @sender, span } }
  @steps.save_memory(inbox, @memory)
  Log.line("waived {@sender} {names.span_text(span)}")
}

// This ends the turn. The next one carries out the order.
pub fn Turn.reject(take self, inbox: Folders, span: Span) {
  // It's ordered just if something in the range is held, and nothing there is released.
  spec is_possible = (any n, _ in old @held { span.has(n) })
    and every n in span.start..span.end { not (old @memory).released.covers(n) }
  claim Folders.place_order called == is_possible
  claim succeeds == Folders.place_order(_, old @sender, :reject(span)) returned _
  claim before Folders.place_order(_, sender, placed) {
    sender == old @sender and placed == :reject(span)
  }

  order = TakeBack.reject(span)
  if @memory.is_too_late_for(order) { fail CannotTakeBack.released(@sender, span) }
  if not @held.any((position, _) => span.has(position)) {
    fail CannotTakeBack.not_held(@sender, span)
  }

  (take @steps).place_order(inbox, order)
}

// Like `reject`, for a series' end notice.
pub fn Turn.reopen(take self, inbox: Folders, series: Series) {
  claim succeeds == Folders.place_order returned _
  claim before Folders.place_order(_, sender, placed) {
    sender == old @sender and (old @memory).end_of(series) is some(end) and placed == :reopen(end)
  }

  claim if (old @memory).end_of(series) is some(end) and every n: Int {
    if (old @memory).released.covers(n) { n < end }
  } {
    Folders.place_order called
  }

  // Nothing of a later series has been released.
  claim before Folders.place_order(_, _, _) {
    every n: Position {
      if (old @memory).released.covers(n) { names.series_of(n) <= series }
    }
  }

  notice = @memory.end_of(series) else fail CannotTakeBack.not_ended(@sender, series)
  order = TakeBack.reopen(notice)
  if @memory.is_too_late_for(order) { fail CannotTakeBack.later_series_released(@sender, series) }
  (take @steps).place_order(inbox, order)
}

// Reads these held messages.
fn Turn.take_fingerprints(
  self,
  inbox: Folders,
  positions: [Position],
) -> Map<Position, Fingerprint> {
  claim if succeeds {
    every n: Position { result.has(n) == positions.has(n) }
  }

  var taken = Map<Position, Fingerprint>()
  for position in positions {
    taken[position] = fingerprints.of_held(inbox, @held_message(position))
  }

  taken
}

spec fn was_published(message: Message) -> Bool { Folders.publish(message: message) returned _ }

// Saving the memory is what commits a release. The collector can't see the message until both
// records list it, and it's never staged again while either does.
//
// The files that are `left` in the spool are for a later pass to judge by a fingerprint.
pub fn Turn.release(edit self, inbox: Folders, left: InSpool) {
  claim before Folders.stage(_, messages) {
    every message in messages { not (old @memory).released.covers(message.position) }
  }

  claim before Folders.publish(_, message) {
    last Folders.save_memory(_, sender, saved) returned _
      and sender == message.sender
      and saved.released.covers(message.position)
  }

  claim before Folders.save_memory(_, _, saved) { saved.forgets_nothing_of(old @memory) }
  claim before Folders.save_memory(_, sender, saved) {
    sender == old @sender
      and saved.waived == (old @memory).waived
      and saved.unused == (old @memory).unused
  }

  claim before Folders.publish(_, message) {
    (old @memory).has_no_gap_before(old @held, message.position)
  }

  claim before Folders.publish(_, message) {
    every Folders.publish(_, earlier) returned _ { earlier.position <= message.position }
  }

  // A message that the memory lists is never staged again, so without its hidden name it'd be lost.
  claim before Folders.save_memory(_, _, saved) {
    every n: Position {
      if saved.released.covers(n) and not (old @memory).released.covers(n) {
        any Folders.stage(_, messages) returned _ { messages.has((old self).held_message(n)) }
      }
    }
  }

  // Every message that's due is released.
  claim if succeeds { @is_finished() }
  claim every position, file_type in old @held {
    if succeeds and (old @memory).has_no_gap_before(old @held, position) {
      was_published(Message { sender: old @sender, position, file_type })
    }
  }

  claim every position, file_type in old @held {
    @held.has(position) or was_published(Message { sender: old @sender, position, file_type })
  }

  claim before Folders.remove_held(_, message) { last Folders.publish(message: message) returned _ }

  // A file that's left can always be judged, by the held text or else by its fingerprint.
  claim before Folders.remove_held(_, message) {
    last Folders.save_memory(_, _, saved) returned _
      and (saved.fingerprints.has(message.position) or not left.has(message.position))
  }

  claim every n: Int {
    if @memory.released.covers(n) { (old @memory).released.covers(n) or (old @held).has(n) }
  }

  due = @memory.due(@held)
  prove every n: Position {
    due.has(n) == (@held.has(n) and not @steps.known.has_gap_before(n))
  }

  if due.is_empty() { return }

  uncommitted = due.filter(position => not @memory.released.has(position))
  taken = @take_fingerprints(inbox, @memory.needing_fingerprints(due, left))
  @steps.stage(inbox, @held, uncommitted)
  @memory.record_release(due)
  @memory.record_fingerprints(taken)
  prove every n in due { @memory.fingerprints.has(n) or not left.has(n) }
  prove every n in due { @memory.is_settled_before(n) }
  prove @steps.known.allows_releases(@memory)
  prove @steps.known.allows_skips(@memory)
  @steps.save_memory(inbox, @memory)
  spec committed = @memory

  for at, position in due {
    invariant @steps.known.is_saved and identical(@memory, committed)
    invariant @steps.known.holds_just(@held)
    invariant every n: Position {
      @held.has(n) == ((old @held).has(n) and not due[..at].has(n))
    }

    invariant every n, file_type in old @held {
      @held.get(n) == file_type
        or was_published(Message { sender: old @sender, position: n, file_type })
    }

    message = @held_message(position)
    prove every n: Position {
      if n < position { not @held.has(n) }
    }

    @steps.publish(inbox, position, message.file_type)
    @steps.remove_held(inbox, position, message.file_type)
    @held.swap_remove(position)
    Log.line("released {message.name()}")
  }

  inbox.sync(:held)
}
