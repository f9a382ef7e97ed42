#!/bin/sh
# The report shows the last rows and error messages whole, even if they're long.
set -e
. "$(dirname "$0")/helpers.sh"

shows_lines() { [ "$(grep -c '^    | ' err)" = "$1" ] || fail "expected $1 lines"; }

run 1 -q 'seq -f %0200g 6' 'cat >/dev/null; exit 1'
shows_lines 5
says "| $(printf %0200d 2)"

run 1 -q "for i in \$(seq 6); do printf 'row %d %01994d\n' \$i 0; done" 'cat >/dev/null; exit 1'
shows_lines 5
says "| row 2 $(printf %01994d 0)"

run 1 -q "for i in \$(seq 12); do printf 'error %d %0600d\n' \$i 0; done >&2; exit 1"
shows_lines 10
says "| error 3 $(printf %0600d 0)"

# A stalled stage's are as they were at the stall.
run 124 -q --stall 0.5 'seq -f %02000g 99' 'cat >&2; sleep 20'
shows_lines 15
says "| $(printf %02000d 90)"
never_says '| ...'

# Binary data is shown in hex.
printf 'row\n' > row
run 5 -q 'cat; head -c 12 /dev/zero' 'cat >/dev/null; exit 5' < row
prints ''
says '00000000  72 6f 77 0a 00 00 00 00 00 00 00 00 00 00 00 00  row.............'
