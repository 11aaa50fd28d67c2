# Notes

## Open questions
- **How does a sender show that it has restarted its numbering?** SPEC.md doesn't say. Here each
  message names a *series*, which the sender raises by one at each restart. A sender that reuses a
  number *within* a series can't be told from one that resends, once the first message has been
  released, because only number ranges are remembered. It gets a receipt, and the second text is
  dropped. Catching that would take a checksum for every message, for ever.
- **When is a restarted sender's old series over?** Its last messages may still be on their way. So
  here its unseen end counts as a gap, until the sender says where it ended or an operator waives it.
- **What if a waived message arrives after all?** Releasing it would break the order, so here it's
  refused and kept for a person to look at.

## Rules that must always hold
1. No message is released twice, even if the collector has already removed it.
2. A receipt is written only for a message that's durably stored, so a message with a receipt is
   never lost.
3. Each sender's messages are released in its order. None passes a gap, until that gap is filled or
   explicitly waived.
4. A gap holds back only its own sender, and nothing is held that has no gap before it.
5. Whenever the receiver is killed, its next run finishes the releases, receipts and requests that
   it owed.
