# Scripts source this to run README.md's commands with the built program, $PROGRAM.
readme=$(dirname "$0")/../README.md

inbox() { "$PROGRAM" "$@"; }

# Prints the commands under this heading, as far as the next. Fails if there are none.
commands_under() {
  sed -n "/^##* $1\$/,/^#/s/^    //p" "$readme" | grep .
}

# Runs the commands under this heading, and checks that they print just what their comments say.
run_as_shown() {
  commands=$(commands_under "$1")
  eval "$commands" > printed
  test "$(xargs < printed)" = "$(echo "$commands" | sed -n 's/.*# //p' | xargs)"
}
