#!/bin/sh
# Runs the built program, $PROGRAM, on large games of each kind. slow/ has the longest counter.
set -eu

expect_line() {
  grep -qE -- "$1" out || { echo "expected '$1' in: $(cat out)"; exit 1; }
}

expect_refusal() {
  code=0
  "$PROGRAM" "$1" > out || code=$?
  [ "$code" = 3 ] && [ ! -s out ] || { echo "$1: expected a refusal, but got $code"; exit 1; }
}

"$PROGRAM" "$(dirname "$0")/../examples/banner.loot" > out
expect_line '^Solved 11,970 states'
expect_line '^phoenix within 180: guaranteed'

# In a deck of 14, the longest wait is from the top of one deck to the bottom of the next.
{ printf 'table t\navoid all\n'; seq 14 | sed 's/.*/& give r&/'; } > deck
"$PROGRAM" deck > out
expect_line '^Solved 16,383 states'
expect_line '^r1 +~0.952381% +~7.14286%$'
expect_line '^r1 .* 27$'

# Two guarantees that get in each other's way make a dense system with long numbers.
printf 'table t\nafter 99 misses give a\nafter 49 misses give b\n1 give a\n2 give b\n97 give c\n' > two
"$PROGRAM" two > out
expect_line '^b .* 51$'

printf 'table t\n1 give coins\nafter 20000 misses give sword\n' > counter
expect_refusal counter

# There are 2^99 ways through these tables.
for n in $(seq 99); do printf 'table t%d\n1 roll t%d\n1 roll t%d\n' $n $((n + 1)) $((n + 1)); done > ladder
printf 'table t100\n1 give coins\n' >> ladder
expect_refusal ladder
