#!/bin/sh
# Hands an inbox over and back as README.md says to, with the built program, $PROGRAM. It runs in an
# empty folder.
set -eu
. "$(dirname "$0")/readme.sh"
touch probe
chown 1234 probe || { echo "skipped, since only root can give files away"; exit 0; }
recipe=$(commands_under "Whose inbox it is")
snapshot() { find box -printf '%p %U %i %s %C@\n' | sort; }

inbox init box
touch box/spool/a.1.2 box/spool/a.1.3.end
inbox run box
touch box/spool/a.1.1

eval "$recipe"
before=$(snapshot)
for command in "init box" "run box" "watch box" "waive box a 1.1" "reject box a 1.2" \
    "reopen box a 1"; do
  status=0
  timeout 20 "$PROGRAM" $command 2> log || status=$?
  test $status = 1
  test "$(cat log)" = 'inbox: "box" belongs to user 1234, so run this as that user'
done

inbox status box | grep -qx 'held a 1.2'
test "$(snapshot)" = "$before"

eval "$(echo "$recipe" | sed "s/1234/$(id -u)/")"
inbox run box
test "$(ls box/collection | wc -l)" = 2
