#!/bin/sh
# Runs README.md's example of file types with the built program, $PROGRAM. It runs in an empty
# folder.
set -eu
. "$(dirname "$0")/readme.sh"

run_as_shown "File types"
test "$(cat box/collection/* | xargs)" = "<return/> second"
