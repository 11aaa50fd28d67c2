# Reviews

## 2027-01-09, of 18cbebe
Tried on the built program:
- Odd names, links, pipes, sockets, an inbox inside the spool, the longest names and highest
  numbers, records cut short, closed or full output, and replacing the spool under `watch`.
- About 5,500 random histories of arrivals, waivers, take-backs and spoiled records, with kills and
  disk errors at system calls. Their numbers went up to 7, so every release had a fingerprint.
- Two watchers, repeated runs, three senders, a collector and a mailer at once, through 46 kills.
- A 1 GB message. On a RAM disk, 100,000 gaps, 20,000 senders and 10,000 series, each under 15 s.

None of that lost a text, or released one twice or out of order. Power cuts weren't tried.

### Bug 1: a refused text gets a receipt and is thrown away, after one failed pass
    inbox init box
    for n in $(seq 10); do echo $n > box/spool/tax.1.$n; done
    echo old > box/spool/tax.1.12
    inbox run box                 # holds 1.12
    rm box/outbox/*
    echo 11 > box/spool/tax.1.11
    echo new > box/spool/tax.1.12
    chattr +i box/refused         # as root, to make it unwritable. A full disk does the same
    inbox run box                 # exits with 1
    chattr -i box/refused
    inbox run box

**Right:** `new` ends up in refused/ and gets no receipt, as happens when nothing fails. It came
while 1.12 was held, and NOTES.md says that a text that differs from the held one is refused and
kept. README.md says that a refusal means "The file is kept in `refused/`".

**Seen:** the failing run writes `refused tax.1.12: a different message with this number is already
stored`, leaves `new` in the spool, and releases `old`. The next run logs `dropped a repeat of
tax.1.12`, writes `received tax.1.12` and exits with 0. `new` is in no folder. If it's outbox/ that
was unwritable, the text is lost in the same way, and its sender gets only the receipt.

### Bug 2 (small): `watch` leaves a request for a message that has arrived
    inbox init box
    echo 1 > box/spool/tax.1.1; echo 3 > box/spool/tax.1.3
    timeout 15 inbox watch box &
    until [ -e box/outbox/tax.request ]; do :; done
    echo 5 > box/spool/tax.1.5; inbox run box; echo 4 > box/spool/tax.1.4  # between two passes
    wait; cat box/outbox/tax.request

**Right:** just `missing tax 1.2`, as `status` says. NOTES.md has `watch` write a request when the
gaps change, and its own pass filled 1.4.

**Seen:** `missing tax 1.2` and `missing tax 1.4`, still there after later passes, though 1.4 is
held and has its receipt. The sender is asked for a needless resend.

### For the owner to decide
README.md or NOTES.md allows each of these. Each was seen, and could hurt a user. Worst first:
1. **Should more than ten messages have a fingerprint?** After tax.1.11.xml is released, a different
   text as tax.1.11.pdf gets a receipt and is thrown away. A sender could well name an attachment
   so, and before types that file was kept in refused/.
2. **Should a text that differs from a held one make its series reused?** With 1.2-1.15 held, a
   sender resets and sends new texts for 1.1-1.10. Nine are refused, and the new 1.1 is released
   ahead of the old ones. Its new 1.11-1.15 then get receipts and are thrown away.
3. **Should a record say whose it is?** With land at 1.14, and tax at 1.11 with 1.13 held, restore
   the wrong file: `cp box/memory/land box/memory/tax`. The next pass exits with 0 and "repairs" the
   good mirror from it. 1.13 is deleted and logged as released, but never shown. 1.12 gets a receipt
   and is thrown away.
4. **Should a held message have a checksum?** One that's cut short in held/ is released so, and a
   good resend of it is refused as different.
5. **Should a missing hidden name be reported?** If the collector removes one after a kill, the next
   run logs `released`, deletes the last copy from held/, and exits with 0.
6. **Should a reused series still release new numbers?** A sender at 1.12 resets and sends 1.1-1.14.
   The collector gets the new 13 and 14 straight after the old 12.
7. **Should a message that's been delivered be refused?** In a reused series, if 1.11's receipt
   can't be written, 1.11 is released and the next pass refuses it. A sender that sends it again in
   a new series, as it's told to, would have it collected twice.
8. **Should `reject` warn of a copy in the spool?** After a run is killed with tax.1.1 in both held/
   and spool/, `reject` takes it back, stores it again, releases it and exits with 0.
9. **Should a receipt withdraw an unsent refusal?** After README.md's wrong end notice, the outbox
   has both land.1.2.refusal and land.1.2.receipt, and neither text says which stands.
10. **Is the limit on replacing a file acceptable?** A text that's renamed over a spool file just as
    that's removed is lost. README.md says so of true repeats, but it's so for a first arrival too.
11. **Is it enough to document the loss of both records?** Resends are released again, unwarned.
12. **Is the same text under another type a repeat?** (NOTES.md's open question.) A sender that adds
    `.xml` to its resend gets a receipt, and the collector has the file with no type.

One oddity needs a name that no real sender would use. A refused, untyped name that's padded with
zeros to 231 bytes is cut short, so tax.1.00…012 is kept as tax.1.00…01, which is another number.
