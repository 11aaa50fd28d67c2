#!/bin/sh
# Tries `watch` in the built program, $PROGRAM, with real events. It runs in an empty folder.
set -eu

# Waits for a test to pass, for less time than a pass would take to come by itself.
wait_for() {
  for _ in $(seq 80); do
    if "$@"; then return; fi
    sleep 0.1
  done
  echo "still not true: $*"
  exit 1
}

is_released() { test -e "box/collection/a.000001.00000000000$1"; }

"$PROGRAM" init box
timeout 100 "$PROGRAM" watch box &
watcher=$!
trap 'kill $watcher 2> /dev/null || true' EXIT

echo renamed > box/spool/.new
mv box/spool/.new box/spool/a.1.1
wait_for is_released 1

echo linked > box/spool/.new
ln box/spool/.new box/spool/a.1.2
rm box/spool/.new
wait_for is_released 2

exec 3> box/spool/a.1.3
printf 'in ' >&3
echo other > box/spool/b.1.1
wait_for test -e box/outbox/b.1.1.receipt
echo place >&3
exec 3>&-
wait_for is_released 3
test "$(cat box/collection/a.* | xargs)" = "renamed linked in place"

# With no spool it can't work, and says so by exiting.
wait_for rmdir box/spool
status=0
wait $watcher || status=$?
test $status = 1
