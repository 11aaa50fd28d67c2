#!/bin/sh
# Keeps an inbox private as README.md says to. It runs in an empty folder.
set -eu
recipe=$(sed -n '/^## Keeping it private/,/^## /s/^    //p' "$(dirname "$0")/../README.md")
inbox() { "$PROGRAM" "$@"; }
umask 022

(eval "$recipe")
touch box/spool/a.1.1 box/spool/a.1.3
rmdir box/mirror
(umask 077; inbox run box)

test "$(find box -type f | wc -l)" = 7  # two copies, two records and three replies
test -z "$(find box -perm /077)"
