# What the scripts share. Each starts in an empty folder, with the built program's path in $PROGRAM.

# Runs the scenario in this file, and leaves its report in `out`.
run() {
  scenario=$1
  timeout 30 "$PROGRAM" "$scenario" > out || fail 'the run failed, or took over 30 s'
}

# These take an extended regular expression.
expect_ending() { tail -n 1 out | grep -Eq -- "$1" || fail "the last line should have '$1'"; }
expect_line() { grep -Eq -- "$1" out || fail "some line should have '$1'"; }

fail() {
  echo "$scenario: $1"
  tail -n 4 out
  exit 1
}
