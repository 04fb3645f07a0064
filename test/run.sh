#!/bin/sh
# Tests the output and exit codes of the built program, $PROGRAM. It runs in an empty folder.
set -eu
. "$(dirname "$0")/program.sh"

printf 'table chest\n3 give coins\n1 give sword\n' > chest.loot
expect_exit 0 chest.loot
expect_line out '25%'

expect_exit 2 missing
expect_line err 'no such file or folder'

expect_exit 0 --help
expect_line out usage

# These tables fit the allowance, but Go needs many gigabytes to solve them.
printf 'random 0..18446744073709551615 modulo\ntable t\nafter 19999 misses give sword\n1 give sword\n999 give coins\n' > long.loot
(export STET_FOREIGN_MB=1000; expect_no_report 4 long.loot)
expect_line err 'loot-odds: the solver gave no exact answer'
