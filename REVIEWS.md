# Reviews
Since these reviews, bugs 1 and 2 and gaps 3, 7 and 14 have been fixed, gap 12 has been made a rule,
and the advice in gap 15 has been changed.

## 2027-01-09, of 18cbebe
Tried on the built program:
- Odd names, links, pipes, sockets, an inbox inside the spool, the longest names and highest
  numbers, records cut short, closed or full output, and replacing the spool under `watch`.
- About 5,500 random histories of arrivals, waivers, take-backs and spoiled records, with kills and
  disk errors at system calls. Their numbers went up to 7, so every release had a fingerprint.
- Two watchers, repeated runs, three senders, a collector and a mailer at once, through 46 kills.
- A 1 GB message. On a RAM disk, 100,000 gaps, 20,000 senders and 10,000 series, each under 15 s.

None of that lost a text, or released one twice or out of order. Power cuts weren't tried.

### Bug 1: a refused text gets a receipt and is thrown away, after one failed pass
    inbox init box
    for n in $(seq 10); do echo $n > box/spool/tax.1.$n; done
    echo old > box/spool/tax.1.12
    inbox run box                 # holds 1.12
    rm box/outbox/*
    echo 11 > box/spool/tax.1.11
    echo new > box/spool/tax.1.12
    chattr +i box/refused         # as root, to make it unwritable. A full disk does the same
    inbox run box                 # exits with 1
    chattr -i box/refused
    inbox run box

**Right:** `new` ends up in refused/ and gets no receipt, as happens when nothing fails. It came
while 1.12 was held, and NOTES.md says that a text that differs from the held one is refused and
kept. README.md says that a refusal means "The file is kept in `refused/`".

**Seen:** the failing run writes `refused tax.1.12: a different message with this number is already
stored`, leaves `new` in the spool, and releases `old`. The next run logs `dropped a repeat of
tax.1.12`, writes `received tax.1.12` and exits with 0. `new` is in no folder. If it's outbox/ that
was unwritable, the text is lost in the same way, and its sender gets only the receipt.

### Bug 2 (small): `watch` leaves a request for a message that has arrived
    inbox init box
    echo 1 > box/spool/tax.1.1; echo 3 > box/spool/tax.1.3
    timeout 15 inbox watch box &
    until [ -e box/outbox/tax.request ]; do :; done
    echo 5 > box/spool/tax.1.5; inbox run box; echo 4 > box/spool/tax.1.4  # between two passes
    wait; cat box/outbox/tax.request

**Right:** just `missing tax 1.2`, as `status` says. NOTES.md has `watch` write a request when the
gaps change, and its own pass filled 1.4.

**Seen:** `missing tax 1.2` and `missing tax 1.4`, still there after later passes, though 1.4 is
held and has its receipt. The sender is asked for a needless resend.

### For the owner to decide
README.md or NOTES.md allows each of these. Each was seen, and could hurt a user. Worst first:
1. **Should more than ten messages have a fingerprint?** After tax.1.11.xml is released, a different
   text as tax.1.11.pdf gets a receipt and is thrown away. A sender could well name an attachment
   so, and before types that file was kept in refused/.
2. **Should a text that differs from a held one make its series reused?** With 1.2-1.15 held, a
   sender resets and sends new texts for 1.1-1.10. Nine are refused, and the new 1.1 is released
   ahead of the old ones. Its new 1.11-1.15 then get receipts and are thrown away.
3. **Should a record say whose it is?** With land at 1.14, and tax at 1.11 with 1.13 held, restore
   the wrong file: `cp box/memory/land box/memory/tax`. The next pass exits with 0 and "repairs" the
   good mirror from it. 1.13 is deleted and logged as released, but never shown. 1.12 gets a receipt
   and is thrown away.
4. **Should a held message have a checksum?** One that's cut short in held/ is released so, and a
   good resend of it is refused as different.
5. **Should a missing hidden name be reported?** If the collector removes one after a kill, the next
   run logs `released`, deletes the last copy from held/, and exits with 0.
6. **Should a reused series still release new numbers?** A sender at 1.12 resets and sends 1.1-1.14.
   The collector gets the new 13 and 14 straight after the old 12.
7. **Should a message that's been delivered be refused?** In a reused series, if 1.11's receipt
   can't be written, 1.11 is released and the next pass refuses it. A sender that sends it again in
   a new series, as it's told to, would have it collected twice.
8. **Should `reject` warn of a copy in the spool?** After a run is killed with tax.1.1 in both held/
   and spool/, `reject` takes it back, stores it again, releases it and exits with 0.
9. **Should a receipt withdraw an unsent refusal?** After README.md's wrong end notice, the outbox
   has both land.1.2.refusal and land.1.2.receipt, and neither text says which stands.
10. **Is the limit on replacing a file acceptable?** A text that's renamed over a spool file just as
    that's removed is lost. README.md says so of true repeats, but it's so for a first arrival too.
11. **Is it enough to document the loss of both records?** Resends are released again, unwarned.
12. **Is the same text under another type a repeat?** (NOTES.md's open question.) A sender that adds
    `.xml` to its resend gets a receipt, and the collector has the file with no type.

One oddity needs a name that no real sender would use. A refused, untyped name that's padded with
zeros to 231 bytes is cut short, so tax.1.00…012 is kept as tax.1.00…01, which is another number.

## 2027-01-09, of 712d14a
**No new bug was found.** The code hasn't changed, so the two above still stand. This review tried,
on the built program, what that one left out:
- Power cuts, by replaying the program's system calls on a model disk that loses unsynced changes.
  About 4,200 histories had 25,000 cuts, with kills, waivers, take-backs, spoiled records and
  numbers past ten. In 1,200 of them, one of four older builds began the inbox. No text was lost, or
  released twice, out of order or with the wrong type. The model takes a reply as sent once it can
  be seen. It also assumes that a move between folders never loses both names, as on ext4. Without
  that, a cut can lose a rejected text.
- About 3,800 histories with differing texts and numbers up to 16. The build from before types and
  this one, with and without types, agreed on all but the endings. This one is no slower.
- Files that other users own, by `chown` and a receiver without root's overrides. No command really
  ran as another user.
- `watch` through a real overflow of events, a storm of writes, leases, a stop and a swapped inbox.
  It also took about 290,000 messages that were written straight to their names.
- Linked folders and replies, long names that aren't UTF-8, limits on file size and open files, ten
  years of daily series, and a `reject` of 100,000. On a RAM disk those last two took under 10 s.

**For whoever fixes bug 1:** the same text is lost with no failure, if `new` is still open for
writing during the pass that fills the gap. Both runs exit with 0, and there's no refusal.
README.md's limit allows that, since the text wasn't complete until 1.12 had been released.

### For the owner to decide
These add to the list above. Each was seen, and could hurt a user. Worst first:

13. **Should another user's file be taken while it may still be open?** NOTES.md says that Linux
    won't tell. So when such a sender writes straight to tax.1.11, half of it is released with a
    receipt, and the whole resend gets a receipt and is thrown away. Among the first ten, the resend
    is refused and makes the series reused. README.md's examples all write that way.
14. **Must every command be run by the same user?** Nothing says so, and a `sudo inbox waive` is
    natural. Its pass stores early arrivals as root's, with mode 644. The usual receiver can't link
    those where `fs.protected_hardlinks` is 1, so that sender is stuck even once its gap is filled.
    Every pass fails with `access is denied` for a hidden name that isn't there, until the file in
    held/ gets a `chown`. To see it as root:

        inbox init box; echo 2 > box/spool/tax.1.2; inbox run box
        chown 1234:1234 box/held/*; echo 1 > box/spool/tax.1.1
        setpriv --bounding-set=-dac_override,-fowner inbox run box

15. **Should NOTES.md say to remove a record that can't be read?** A wrong owner hits both records,
    as for a new sender after that `sudo` with `umask 077`. The error names only memory/tax, and
    once that's removed, mirror/tax. Remove that too, as advised, and a resend is released twice.
16. **Should senders be kept from each other?** README.md's `umask 007` lets the whole group read
    and write every folder. So a sender can read another's messages, send under its name, or change
    its receipts and records.
17. **Should `init` warn when it remakes held/?** With 1.3 held and that folder lost, `run` fails
    and `init` silently cures it. 1.3 has its receipt, but `status` shows no gap and nothing asks
    for it.
18. **Should an older build be locked out?** README.md only warns. With tax.1.2.xml held, a build
    from before types asks for 1.2. If another text comes, it's released, and this build then
    deletes the .xml and logs it as released. If 1.2 is waived, this build releases it after 1.3.
19. **Should a refusal withdraw an unsent receipt?** A new text as tax.1.1 is refused while the old
    one's receipt is in the outbox. Its sender gets both, and may take the receipt for the new text.
20. **Should one file be able to hold up every sender?** A sparse file of 4 GB took 15 s and 4 GB of
    the disk, and there's no limit on size. A file whose lease isn't given up, as by a hung file
    server, took 45 s. A stalled reader of the log holds the lock too, so even `status` hangs.
21. **Should a wrong name get a reply?** Its sender resends until there is one, so refused/ gets
    another copy each time, until the disk is full. Twenty names with 43,000 copies each, which is a
    month at one a minute, also added 1.6 s to a pass.

Two oddities last only until the next pass. After a kill, `status` can show one number as both
released and held. And if a link named tax.1.5 is in the spool, `run` sets it aside but leaves
tax.1.2.end there unanswered, and exits with 0.
