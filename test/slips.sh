#!/bin/sh
# Takes back both slips as README.md does, with the built program, $PROGRAM. It runs in an empty
# folder.
set -eu
. "$(dirname "$0")/readme.sh"
recipe=$(commands_under "Taking back a slip")
eval "$recipe"

test "$(cat box/collection/* | xargs)" = "first second first second"
test "$(ls box/refused)" = tax.1.4000000
test "$(cat box/refused/tax.1.4000000)" = slip
test "$(cat box/outbox/*.refusal | grep -c 'an operator took it back')" = 2
test "$(inbox status box | xargs)" = \
  "released land 1.1-1.2 released tax 1.1 unused tax 1.2-1.end released tax 2.1"
