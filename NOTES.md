# Notes

## Rules that must always hold
1. Each sender's messages are released in its order, whatever is taken back, and none is released
   twice, even if the collector has already removed it.
2. No message passes a gap, until that gap is filled or explicitly waived, which only the `waive`
   command does. A gap holds back only its own sender, and nothing is held that has no gap before
   it.
3. A receipt is written only for a message that's durably stored, so a message with a receipt is
   held or has been released, unless `reject` took it back.
4. A text that doesn't match its number's fingerprint, or the text that's held under that number
   when it's found, never gets a receipt, is never released and is never thrown away, whatever fails
   or is killed. The one accepted limit is a text that replaces a true repeat in the spool, in the
   instant between checking that repeat and removing it.
5. A message reaches the collector with the type that it came with, or with none if it had none,
   through any kill or power cut.
6. Whenever the receiver is killed, its next run finishes the releases, receipts, refusals,
   requests and take-backs that it owed.
7. No message is shown to the collector until both records list it, whatever is killed or loses
   power, even during a repair.
8. One spoiled record does no harm, whether it's lost, damaged, rolled back or replaced by one that
   names another sender. No message is lost or released twice, no end that was taken back returns,
   and none that was accepted since is lost.
9. Only `reject` and `reopen` take anything back, and only what they name, which is never a release,
   a waiver, a fingerprint or a reused series. Its text is kept, its sender is told, and it only
   returns if it arrives again, through any kill, power cut or one spoiled record. While it still
   stands, no refusal says that it was taken back.
10. A command run by the wrong user changes nothing.

## Other rules
### Names
- A sender's name is 1 to 200 of `a-z`, `0-9`, `-` and `_`, and doesn't begin with `-`. A series
  goes up to 999,999 and a number to 999,999,999,999. Leading zeros make no difference.
- Anything in the spool that isn't a regular file is treated like a file with a wrong name, so it's
  moved to refused/ with no reply.
- The log leaves out a message's type. To change a held message's type, reject it first.

### Arrivals
- A pass takes a sender's arrivals in the order of their numbers, and several files for one number
  in the order of their names. So one with no fingerprint gets a receipt if only a higher number
  shows the reuse.
- A file that's still open for writing is left for later, and so is one that replaces a file that's
  being dealt with.
- A file that can't be read or stored stays in the spool, and `watch` tries it again within 10
  seconds. If it can't be stored, its sender's later files wait too.
- A message is refused if it comes after its waiver, is past its series' end, or differs from the
  held one of that number. An end notice is refused if it isn't empty, or if it contradicts a
  message or an earlier notice.
- A refusal doesn't make a pass fail. A refused file is moved, so it keeps its own permissions.
  After a power cut, it may be kept twice.

### Fingerprints
- The first ten releases of a series are counted with those that an earlier build released with no
  fingerprint, and without waived numbers.
- A fingerprint that's taken for a file left in the spool is kept for good, and also judges whatever
  comes under that number later. If the spool can't be synced, every file found there counts as
  left.
- A different text under a number that's only held doesn't make its series reused. In a reused
  series, numbers that haven't been released are treated as usual.
- A message whose release was cut short is still held. Until it leaves held/, an arrival is judged
  by that text, as if by a fingerprint.

### Replies
- A repeat that isn't refused gets another receipt, and is dropped.
- Refusing an arrival doesn't withdraw an unsent receipt for an earlier text of that number.
- A new receipt doesn't withdraw the unsent refusal of a take-back, so both may be in the outbox. A
  later refusal under the same name replaces it.
- `run`, `waive`, `reject` and `reopen` write a request for every sender that has a gap. `watch`
  does so when it starts, when the gaps aren't those that it last asked for, after a take-back, when
  an unsent request lists other gaps, and for a reminder, which may be 10 seconds late. It can't
  tell that another command's request was sent, so it may repeat that once.
- After a pass that succeeds, an unsent request lists exactly its sender's gaps. It's removed if
  there are none.

### Gaps and waivers
- Every sender starts at 1.1. For one that joins later, or skips a series, waive the gap.
- Only what's missing can be waived, so not a number beyond the sender's latest. A waiver first
  takes in the spool, and can be repeated.
- An awaited message that's stuck in the spool isn't given up. A waiver that covers it fails, and an
  end notice that it would contradict waits. To waive it, move it out of the spool first.

### Take-backs
- A release makes a take-back too late from when it's committed, even if the collector hasn't seen
  it.
- `reject` takes back all that's held in its range or none of it, even if it's killed. It leaves an
  end notice in that range alone. `reopen` keeps nothing in refused/, since a notice has no text.
- Numbers that were waived stay waived when their series is reopened, so nothing waits for them.
- If a take-back can't be finished, as on a full disk, it still counts. Its sender waits, and passes
  fail, until it can be.
- A `reject` or `reopen` that fails may still repair its sender's records, and finish a take-back
  that was cut short.

### Records
- Until a spoiled record is repaired, `status` shows what the two remember between them.
- An inbox from a build that had no mirror/, or no names in its records, is protected after its
  first pass.
- A record that can't be read, as for its permissions or a disk error, isn't taken for a damaged
  one, since it may be the better of the two. Its sender waits. If its owner or permissions are
  wrong, mend those. Otherwise remove it, and it's repaired, but never remove both.
- If each record has something that the other lacks, both are kept. So restoring a copy can bring
  back a waiver or an end notice that a kill had cut short. But a record from before a take-back
  has no say about ends, and none at all if that take-back found a release in progress.
- Restoring a copy that lists a release which a kill had cut short makes a take-back too late after
  all, if that was killed before it had saved the records. It's dropped, and nobody is told.
- A repair is also logged after a kill between saving the two records, and for each sender on the
  first pass over an inbox that has no mirror/ yet. None is logged for adding a sender's name to
  its records. If that can't be saved, the sender waits.

### Folders and owners
- A pass remakes a lost memory/ or mirror/ without `init`, if the other is there. Otherwise only
  `init` makes folders. Without one of them the other commands fail, and a `watch` that's running
  keeps trying, unless it has lost the spool.
- A `watch` that's running exits with 1 at its next pass, if its inbox has changed hands.
- An inbox with no held/ has no owner, so whoever remakes that folder by `init` becomes the owner.
- A user who can't read the inbox's top folder is only told that access is denied, and not whose it
  is. A wrong command line exits with 2, whoever runs it.

### The log
- What's stored, released, refused, waived, rejected, reopened or repaired is logged on standard
  error. After a kill, a release or a take-back may be logged twice.
