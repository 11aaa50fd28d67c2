# Notes

## Open questions
- **Should a lost memory/ folder wait for `init`?** Here it doesn't. It counts as one missing record
  for each sender, so a pass remakes it, so long as mirror/ is there.
- **Is a brief exception to rule 7 acceptable?** Linux can't check a name and remove it in one step.
  So a text that replaces a true repeat in the spool, in the instant between those two calls, is
  removed unread. A sender avoids that by not reusing a name until it has left the spool.

## Rules that must always hold
1. No message is released twice, even if the collector has already removed it, or one of its
   sender's two records is lost, damaged or rolled back.
2. A receipt is written only for a message that's durably stored, so a message with a receipt is
   never lost.
3. Each sender's messages are released in its order. None passes a gap, until that gap is filled or
   explicitly waived, which only the `waive` command does.
4. A gap holds back only its own sender, and nothing is held that has no gap before it.
5. Whenever the receiver is killed, its next run finishes the releases, receipts, refusals and
   requests that it owed.
6. No message is shown to the collector until both records list it, whatever is killed or loses
   power, even during a repair.
7. A text that doesn't match its number's fingerprint never gets a receipt, is never released and is
   never thrown away.

## Other rules
- A sender's name is 1 to 200 of `a-z`, `0-9`, `-` and `_`, and doesn't begin with `-`. A series
  goes up to 999,999 and a number to 999,999,999,999. Leading zeros make no difference.
- A sender declares a restart by a new series, which waits for the old one's end. That's a gap until
  the sender says where it ended, or an operator waives it.
- Every sender starts at 1.1. For one that joins later, or skips a series, waive the gap.
- A file with any other name, or anything that isn't a regular file, is moved to refused/ with no
  reply. A name that's taken there gets `~2`, `~3` and so on. Nothing empties that folder.
- After a power cut, a refused file may be kept twice.
- A message that comes after its waiver is refused and kept, since releasing it would break the
  order.
- So is one that's past its series' end, or that differs from the held one of that number. An end
  notice is refused if it isn't empty, or if it contradicts a message or an earlier notice.
- A stray number or a wrong end notice can't be undone, for now. A stray a.1.2000 is held for good,
  and gets the true end notice refused. A wrong end notice gets the rest of its series refused.
- The collector must leave hidden names alone. If it removes one after a kill, that message is
  logged as released and never shown, though it has a receipt.
- Copies get the receiver's umask, whatever the permissions were in the spool.
- A repeat gets another receipt, unless its series is reused and it has no fingerprint.
- The first ten releases of a series are counted with those that have no fingerprint, and without
  waived numbers. A different text under a number that's only held doesn't make its series reused.
- A refusal doesn't take back an unsent receipt for an earlier text of that number.
- A pass takes a sender's arrivals in the order of their numbers, so one with no fingerprint gets a
  receipt if only a higher number shows the reuse.
- A file that's still open for writing is left for later. Linux only tells that to the file's owner
  or to root.
- A file that replaces one that's being dealt with is left for the next pass. That can be missed
  once the first one's reply is there, since Linux can't check a name and remove it in one step.
- Only what's missing can be waived, so not a number beyond the sender's latest. A waiver first
  takes in the spool. It can be repeated, but not taken back.
- An awaited message that's stuck in the spool isn't given up. A waiver that covers it fails, and an
  end notice that it would contradict waits. To waive it, move it out of the spool first.
- `run` and `waive` write a request for every sender that has a gap. `watch` does so when it starts,
  when the gaps change, and for a reminder, which may be 10 seconds late. An unsent request is
  removed once the gaps are closed.
- A file that can't be read or stored stays in the spool, and `watch` tries it again within 10
  seconds. If it can't be stored, its sender's later files wait too.
- A record that can't be read, as for its permissions or a disk error, isn't taken for a damaged
  one, since it may be the better of the two. Its sender waits. Remove it, and it's repaired.
- If each record has something that the other lacks, both are kept. So restoring a copy can bring
  back a waiver or an end notice that a kill had cut short.
- A repair is also logged after a kill between saving the two records, and for each sender on the
  first pass over an inbox that has no mirror/ yet.
- A held message has no checksum, so one that's damaged on the disk is released as it is.
- A pass remakes memory/ or mirror/ if the other is there. Otherwise only `init` makes folders.
  Without one of them the other commands fail, and a `watch` that's running keeps trying, unless it
  has lost the spool.
- Senders take turns one at a time, so a long backlog from one delays the others while it's stored.
- What's stored, released, refused, waived or repaired is logged on standard error. After a kill, a
  release may be logged twice.
