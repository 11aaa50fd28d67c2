#!/bin/sh
# Takes the built program, $PROGRAM, through an exchange on a real disk. It runs in an empty folder.
set -eu

send() {
  for name; do
    echo "$name" > box/spool/.new
    mv box/spool/.new "box/spool/$name"
  done
}

same() { [ "$1" = "$2" ] || { echo "got '$1', but expected '$2'"; exit 1; }; }

# Empties the collection, and checks what was in it.
collect() {
  same "$(find box/collection -type f ! -name '.*' | sort | xargs -r cat | xargs)" "$1"
  rm -f box/collection/*
}

"$PROGRAM" init box
send a.1.1 a.1.3 b.1.1
"$PROGRAM" run box
collect "a.1.1 b.1.1"

send a.1.1 a.1.2
"$PROGRAM" run box
collect "a.1.2 a.1.3"
same "$(cat box/outbox/a.1.2.receipt)" "received a.1.2"
