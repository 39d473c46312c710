#!/bin/sh
# Runs the built program, $PROGRAM, in an empty folder.
set -eu

# Runs the program with the remaining arguments, and checks that it prints the first.
expect_output() {
  text=$1
  shift
  "$PROGRAM" "$@" > out
  grep -qF -- "$text" out || { echo "$*: expected '$text', but got:"; cat out; exit 1; }
}

expect_output usage --help
expect_output '240h00: 290 of 290 cells delivered' --hours 240
expect_output '72h00: 0 of 290 cells delivered' --loss 100 --echoes 0
