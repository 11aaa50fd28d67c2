#!/bin/sh
# Runs the collector's commands as README.md gives them. It runs in an empty folder.
set -eu
. "$(dirname "$0")/readme.sh"
recipe=$(commands_under "The collector")
sender=$(printf '%0200d' 0)
count=$(($(getconf ARG_MAX) / 200))
test "$count" -lt 40000 || count=40000  # Linux allows no command line over 6 MB.

# There are more names than fit on one command line, and one that isn't the collector's to take.
inbox init box
seq -f "box/collection/$sender.000001.%012.0f" "$count" | xargs touch
touch box/collection/.a.000001.000000000001

# The second time there's nothing to collect.
for _ in 1 2; do
  sh -ec "$recipe"
  test "$(ls -A taken | wc -l)" = "$count"
  test "$(ls -A box/collection)" = .a.000001.000000000001
done
