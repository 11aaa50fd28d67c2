#!/bin/sh
# Runs a backlog and a long message through the built program, $PROGRAM. It runs in an empty folder.
set -eu
count=${COUNT:-4000}

# Every other message is missing at first, which makes the most gaps that there can be.
"$PROGRAM" init box
seq -f box/spool/a.1.%.0f 2 2 "$count" | xargs touch
"$PROGRAM" run box 2> log
test "$(wc -l < box/outbox/a.request)" = $((count / 2))
test -z "$(ls box/collection)"

seq -f box/spool/a.1.%.0f 1 2 "$count" | xargs touch
"$PROGRAM" run box 2> log
test "$(ls box/collection | wc -l)" = "$count"
test "$(ls box/outbox | wc -l)" = "$count"
test "$("$PROGRAM" status box)" = "released a 1.1-1.$count"
test "$(wc -c < box/memory/a)" -lt 300

# The long one is stored, and then compared with a repeat, before it's released.
head -c "${BYTES:-50000000}" /dev/urandom > long
for _ in 1 2; do
  cp long box/spool/b.1.2
  "$PROGRAM" run box 2> log
done

touch box/spool/b.1.1
"$PROGRAM" run box 2> log
cmp long box/collection/b.000001.000000000002
test -z "$(ls box/refused)"

# One command takes back a whole backlog, and another an end that all of it waits behind.
seq -f box/spool/c.2.%.0f 2 2 "$count" | xargs touch
touch box/spool/c.1.2.end
"$PROGRAM" run box 2> log
"$PROGRAM" reopen box c 1 2> log
"$PROGRAM" reject box c 1.1-999999.end 2> log
test "$(grep -c rejected log)" = $((count / 2))
test "$(ls box/refused | wc -l)" = $((count / 2))
test "$(ls box/outbox | grep -c '^c\.')" = $((count / 2 + 1))
test -z "$(ls -A box/held)"
