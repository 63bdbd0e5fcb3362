#!/bin/sh
# Runs the built program, $PROGRAM, with its own copy of Python. It starts in an empty folder.
set -eu

"$PROGRAM" > first
"$PROGRAM" > second
cmp first second
grep -q '^Kettle in Germany (EUR): differs for 7 days, 2027-01-20 to 2027-01-26$' first

# The old module breaks each of the three rules, and the new side breaks none.
test "$(tail -n 3 first | grep -cE ' [1-9][0-9,]* +0$')" = 3

# The longest report there is: the new side changes its price whenever it can.
"$PROGRAM" --drift 0 --confirm 1 --rest 1 > busy
test "$(wc -l < busy)" -gt "$(wc -l < first)"

# The largest numbers that the options take.
"$PROGRAM" --seed 9223372036854775807 --confirm 9223372036854775807 --rest 9223372036854775807 > still
test "$(grep -c 'new followed' still)" = 0

code=0
"$PROGRAM" --country xx 2> err || code=$?
test "$code" = 2
grep -q -- --country err
