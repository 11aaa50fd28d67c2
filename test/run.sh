#!/bin/sh
# Takes the built program, $PROGRAM, through an exchange on a real disk. It runs in an empty folder.
set -eu

send() {
  for name; do
    echo "$name" > box/spool/.new
    mv box/spool/.new "box/spool/$name"
  done
}

same() { [ "$1" = "$2" ] || { echo "got '$1', but expected '$2'"; exit 1; }; }

# Empties the collection, and checks what was in it.
collect() {
  same "$(find box/collection -type f ! -name '.*' | sort | xargs -r cat | xargs)" "$1"
  rm -f box/collection/*
}

"$PROGRAM" init box
send a.1.1 a.1.3 b.1.1
"$PROGRAM" run box
collect "a.1.1 b.1.1"

send a.1.1 a.1.2
"$PROGRAM" run box
collect "a.1.2 a.1.3"
same "$(cat box/outbox/a.1.2.receipt)" "received a.1.2"

# Nothing but a regular file is read, and no name is too odd to be set aside.
echo secret > secret
ln -s "$PWD/secret" box/spool/c.1.1
mkfifo box/spool/c.1.2
mkdir box/spool/c.1.3
python3 -c 'import socket; socket.socket(socket.AF_UNIX).bind("box/spool/c.1.4")'
touch "box/spool/$(printf 'odd\377\nname')" "box/spool/$(printf '%0255d' 0)"
"$PROGRAM" run box
collect ""
same "$(ls -A box/spool)" ""
same "$(ls -Aq box/refused | wc -l)" 6

# A file is left alone while its writer has it open, even one with a wrong name.
exec 3> box/spool/d.1.1 4> box/spool/d.part
printf half >&3
"$PROGRAM" run box 3>&- 4>&-
collect ""
test ! -e box/outbox/d.1.1.receipt
test -e box/spool/d.part
echo way >&3
exec 3>&- 4>&-
"$PROGRAM" run box
collect halfway

# Nor is it waived meanwhile.
send f.1.2
exec 3> box/spool/f.1.1
if "$PROGRAM" waive box f 1.1 3>&-; then exit 1; fi
echo f.1.1 >&3
exec 3>&-
"$PROGRAM" run box
collect "f.1.1 f.1.2"

# The longest name that a message can have fits in every folder.
long=$(printf '%0200d' 0)
send "$long.1.1" "$long.999999.999999999999"
"$PROGRAM" run box
collect "$long.1.1"

# So does the longest order to take back.
send "$long.999999.999999999998"
"$PROGRAM" run box
"$PROGRAM" reject box "$long" 999999.999999999997-999999.999999999998
test -e "box/refused/$long.999999.999999999998"

# And the longest name that has a type.
for _ in 1 2; do
  send "$long.999999.999999999998.asice"
  "$PROGRAM" run box
  "$PROGRAM" reject box "$long" 999999.999999999998
done

mv "box/refused/$long.999999.999999999998.asice~2" "box/spool/$long.999999.999999999998.asice"
"$PROGRAM" waive box "$long" 1.2-999999.999999999997
test -e "box/collection/$long.999999.999999999998.asice"

# A reader that doesn't read holds up nobody but its own `status`.
seq -f box/held/e.000001.%012.0f 2 2 20000 | xargs touch
"$PROGRAM" status box | { read -r _; timeout 20 flock box true; }
