#!/bin/sh
# Runs README.md's first example with the built program, $PROGRAM. It runs in an empty folder.
set -eu
. "$(dirname "$0")/readme.sh"

run_as_shown "A first run"
test "$(inbox status box | xargs)" = "released tax 1.1 waived tax 1.2 released tax 1.3"
test -z "$(ls -A box/spool)"
