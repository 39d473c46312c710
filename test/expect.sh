# Helpers for the scripts here. This has no #! line, so it isn't run by itself.

fail() {
  echo "$arguments: $1, and printed:"
  cat out
  exit 1
}

# expect_output_within SECONDS TEXT ARGUMENTS...
# Runs $PROGRAM, which has to succeed in that time and print the text. 0 seconds is no limit.
expect_output_within() {
  seconds=$1
  text=$2
  shift 2
  arguments=$*
  timeout "$seconds" "$PROGRAM" "$@" > out || fail "it exited with $? (124 is a timeout)"
  grep -qF -- "$text" out || fail "it was expected to print '$text'"
}

# expect_output TEXT ARGUMENTS...
expect_output() {
  expect_output_within 0 "$@"
}

# Checks that a whole line of the last run's output matches this regular expression.
expect_line() {
  grep -qxE -- "$1" out || fail "it was expected to print a line like '$1'"
}
