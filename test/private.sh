#!/bin/sh
# Keeps an inbox private as README.md says to. It runs in an empty folder.
set -eu
. "$(dirname "$0")/readme.sh"
recipe=$(commands_under "Keeping it private")
umask 022

(eval "$recipe")
touch box/spool/a.1.1 box/spool/a.1.3
rmdir box/mirror
(umask 077; inbox run box)

test "$(find box -type f | wc -l)" = 7  # two copies, two records and three replies
test -z "$(find box -perm /077)"
