#!/bin/sh
# Runs the built program, $PROGRAM, on one climb that fills the default allowance. This takes half a
# minute and over a gigabyte.
set -eu

report=$("$PROGRAM" - <<END
table t
  ceiling 20000
  after 1 miss raise sword by 1
  1 give sword
  20000 give coins
promise sword within 20000
END
)

echo "$report" | grep -q '^Solved 20,000 states'
echo "$report" | grep -q '^sword  *~176.913 '
echo "$report" | grep -q '^sword in t: peaks at 100% after 19999 misses'
echo "$report" | grep -q '^sword within 20000: guaranteed'
