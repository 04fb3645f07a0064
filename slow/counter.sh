#!/bin/sh
# Runs the built program, $PROGRAM, on one counter that fills the default allowance. Its exact
# answers have about 80,000 digits, so this takes half a minute and a few gigabytes.
set -eu

report=$("$PROGRAM" - <<END
random 0..32767 modulo
table t
  after 19999 misses give sword
  1 give sword
  999 give coins
promise sword within 20000
END
)

echo "$report" | grep -q '^Solved 20,000 states'
echo "$report" | grep -q '^sword  *~992.970 '
echo "$report" | grep -q '^sword within 20000: guaranteed'
