// Decides when to ask a sender for its missing messages.
//
// None of this is saved. A request follows from the gaps, so a new process just asks again.
import ./folders { Folders }
import ./names { Sender }
import ./ranges { Ranges }

// Gaps can come back after a take-back, whose command has changed the request meanwhile.
data Request { gaps: Ranges, take_backs: Size, written: MonotonicTime }

pub type Requests { remind_after: Duration, latest: Map<Sender, Request> = Map() }

pub fn Requests.new(remind_after: Duration) -> Requests { Requests { remind_after } }

// Removes the sender's unsent request, and forgets what it was asked for.
pub fn Requests.withdraw(edit self, inbox: Folders, sender: Sender) {
  @latest.swap_remove(sender)
  inbox.withdraw_request(sender)
}

pub fn Requests.update(edit self, inbox: Folders, sender: Sender, gaps: Ranges, take_backs: Size) {
  // Gaps are asked for, unless this process has already asked for just those since the last
  // take-back, and no other request is waiting to be sent.
  claim if succeeds and not gaps.spans.is_empty() {
    Folders.write_request(_, sender, gaps) returned _
      or (old @latest).get(sender) is some(last)
        and last.gaps == gaps
        and last.take_backs == take_backs
        and Folders.has_stale_request(_, sender, gaps) returned false
  }

  claim if succeeds and gaps.spans.is_empty() { Folders.withdraw_request(_, sender) returned _ }

  // A request is only remembered once it has been written.
  claim every asked, request in @latest {
    (old @latest).get(asked) == request or Folders.write_request(_, asked, request.gaps) returned _
  }

  claim if gaps.spans.is_empty() { not @latest.has(sender) }

  if gaps.spans.is_empty() { return @withdraw(inbox, sender) }

  now = Clock.monotonic()
  if @latest.get(sender) is some(last)
      and last.gaps == gaps
      and last.take_backs == take_backs
      and now - last.written < @remind_after
      and not inbox.has_stale_request(sender, gaps) {
    return
  }

  inbox.write_request(sender, gaps)
  @latest[sender] = Request { gaps, take_backs, written: now }
}
