#!/bin/sh
# Runs the built program, $PROGRAM, in an empty folder.
set -eu
. "$(dirname "$0")/expect.sh"

expect_output usage --help
expect_output '240h00: 290 of 290 cells delivered' --hours 240
expect_output '72h00: 0 of 290 cells delivered' --loss 100 --echoes 0
