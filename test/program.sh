# How the shell scripts run the built program, $PROGRAM, and report a difference.

fail() {
  echo "$1"
  exit 1
}

# expect_exit CODE ARGUMENT...
# Runs the program, and saves what it prints in the files out and err.
expect_exit() {
  expected_code=$1
  shift
  code=0
  "$PROGRAM" "$@" > out 2> err || code=$?
  [ "$code" = "$expected_code" ] || fail "$*: expected exit code $expected_code, but got $code: $(cat err)"
}

# expect_no_report CODE ARGUMENT...
expect_no_report() {
  expect_exit "$@"
  shift
  [ ! -s out ] || fail "$*: expected no report, but got: $(cat out)"
}

# expect_line FILE PATTERN
expect_line() {
  grep -qE -- "$2" "$1" || fail "expected '$2' in $1, but got: $(cat "$1")"
}
