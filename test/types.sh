#!/bin/sh
# Runs README.md's example of file types with the built program, $PROGRAM. It runs in an empty
# folder.
set -eu
inbox() { "$PROGRAM" "$@"; }
recipe=$(sed -n '/^## File types/,/^## /s/^    //p' "$(dirname "$0")/../README.md")

# It prints what its comments say.
test "$(eval "$recipe" | xargs)" = "$(echo "$recipe" | sed -n 's/.*# //p' | xargs)"
test "$(cat box/collection/* | xargs)" = "<return/> second"
