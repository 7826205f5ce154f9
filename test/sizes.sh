#!/bin/sh
# Runs the built program, $PROGRAM, at the sizes that the spec names. The limits are far above
# what four cores need, since other scripts run beside this one.
set -eu

timeout 20 "$PROGRAM" 'Happy birthday mum' --cells 50000 > report
grep -q '^Every cell is within 0.01% ' report

# A line of the log reads "1,000,000 cells: 4 steps, 5 passes, 6.00 s". That time includes the
# solver's other work, so a pass takes less than its part of it.
"$PROGRAM" 'Happy birthday mum' --cells 1000000 > report 2> log
cat log
grep -q '^Every cell is within 0.01% ' report
awk '$1 == "1,000,000" && $7 / $5 < 20 { quick = 1 } END { exit !quick }' log

# One long word puts all the points nearly in a line, which is the solver's hardest case.
"$PROGRAM" "$(printf '%05000d' 0)" > report
grep -q '^Every cell is within 0.01% ' report

# This random message once failed to converge, since its last level began with a cell that had four
# billionths of its share.
"$PROGRAM" --cells 26447 -- "$(cat "$(dirname "$0")/thin_start.txt")" > report
grep -q '^Every cell is within 0.01% ' report

# Two of these cells start across a gap from their node, and take hundreds of rounds to find their
# neighbors.
"$PROGRAM" 'WWW..' --cells 803133 --pixels 64 > report
grep -q '^Every cell is within 0.01% ' report

# The last level's guess has cells that are far too thin. Blending it until they weren't left it too
# far off to converge.
"$PROGRAM" "H$(printf '%0100000d' 0 | tr 0 -)" --cells 1000000 --pixels 64 > report
grep -q '^Every cell is within 0.01% ' report

# The largest pictures.
"$PROGRAM" 'Happy birthday mum' --pixels 4096 > report
grep -q '^Every cell is within 0.01% ' report
