#!/bin/sh
# Runs the built program, $PROGRAM, on large games of each kind. slow/ has the longest counter and climb.
set -eu
. "$(dirname "$0")/program.sh"

expect_exit 0 "$(dirname "$0")/../examples/banner.loot"
expect_line out '^Solved 11,970 states'
expect_line out '^phoenix within 180: guaranteed'

# The same banner, where both ranks climb before their guarantees.
sed 's/^table wish/&\
after 73 misses raise five_star by 60\
after 7 misses of four_star or five_star raise four_star by 500/; /^shown/d' \
  "$(dirname "$0")/../examples/banner.loot" > soft
expect_exit 0 soft
expect_line out '^Solved 11,970 states'
expect_line out '^five_star in wish: peaks at .* after 88 misses'
expect_line out '^phoenix within 180: guaranteed'

# With no ceiling, each state of a climb has its own total. The peak is 2,000 in 1,002,000.
printf 'table t\n1 give mount\n1000000 give coins\nafter 1 miss raise mount by 1 up to 2000\n' > climb
expect_exit 0 climb
expect_line out '^mount in t: peaks at ~0.199601% after 1999 misses'

printf 'table t\n1 give mount\n99 give coins\nafter 1 miss raise mount by 1%04999d\n' 0 > endless
expect_no_report 3 endless

# In a deck of 14, the longest wait is from the top of one deck to the bottom of the next.
{ printf 'table t\navoid all\n'; seq 14 | sed 's/.*/& give r&/'; } > deck
expect_exit 0 deck
expect_line out '^Solved 16,383 states'
expect_line out '^r1 +~0.952381% +~7.14286%$'
expect_line out '^r1 .* 27$'

# Two guarantees that get in each other's way make a dense system with long numbers.
printf 'table t\nafter 99 misses give a\nafter 49 misses give b\n1 give a\n2 give b\n97 give c\n' > two
expect_exit 0 two
expect_line out '^b .* 51$'

{ printf 'table t\n1 give coins\n'; seq 8000 | sed 's/.*/0 give r&/'; seq 8000 | sed 's/^/retired r/'; } > seasons
expect_exit 0 seasons
expect_line out "^r8000: it's retired"

printf 'table t\n1 give coins\nafter 20000 misses give sword\n' > counter
expect_no_report 3 counter

# There are 2^99 ways through these tables.
for n in $(seq 99); do printf 'table t%d\n1 roll t%d\n1 roll t%d\n' $n $((n + 1)) $((n + 1)); done > ladder
printf 'table t100\n1 give coins\n' >> ladder
expect_no_report 3 ladder
