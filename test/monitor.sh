#!/bin/sh
# Runs the example's fifty million instructions through outages, which has to take only seconds.
set -eu

"$PROGRAM" asm "$(dirname "$0")/../examples/monitor.s" -o monitor.bin
timeout 10 "$PROGRAM" run monitor.bin --show 14 > out
cat out
grep -q 'useful work  *50,682,441$' out
grep -q '^\[0\]  *58,000$' out
grep -q 'final memory matches' out

# A rewritten image that has been through a file gives the same sums, even on far shorter charges.
"$PROGRAM" rewrite monitor.bin -o safe.bin --budget 40
timeout 20 "$PROGRAM" run safe.bin --as-is --charge 1..60 --show 14 > short
[ "$(grep '^\[' out)" = "$(grep '^\[' short)" ]

# On one core there's no scout, and the report is the same.
STET_CORES=1 timeout 10 "$PROGRAM" run monitor.bin --show 14 | cmp - out
