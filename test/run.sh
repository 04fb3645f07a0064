#!/bin/sh
# Tests the output and exit codes of the built program, $PROGRAM. It runs in an empty folder.
set -eu

# Runs a command, saves what it prints in the files out and err, and checks its exit code.
expect_exit() {
  expected_code=$1
  shift
  code=0
  "$@" > out 2> err || code=$?
  if [ "$code" != "$expected_code" ]; then
    echo "$*: expected exit code $expected_code, but got $code: $(cat err)"
    exit 1
  fi
}

expect_text() {
  grep -qF -- "$2" "$1" || { echo "expected '$2' in $1, but got: $(cat "$1")"; exit 1; }
}

printf 'table chest\n3 give coins\n1 give sword\n' > chest.loot
expect_exit 0 "$PROGRAM" chest.loot
expect_text out '25%'

expect_exit 2 "$PROGRAM" missing
expect_text err 'no such file or folder'

expect_exit 0 "$PROGRAM" --help
expect_text out usage

# These tables fit the allowance, but Go needs many gigabytes to solve them.
printf 'random 0..18446744073709551615 modulo\ntable t\nafter 19999 misses give sword\n1 give sword\n999 give coins\n' > long.loot
expect_exit 4 env STET_FOREIGN_MB=1000 "$PROGRAM" long.loot
expect_text err 'loot-odds: the solver gave no exact answer'
[ ! -s out ]
