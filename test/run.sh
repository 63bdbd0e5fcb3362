#!/bin/sh
# Runs the built program, $PROGRAM, with its own copy of Python. It starts in an empty folder.
set -eu

"$PROGRAM" > first
"$PROGRAM" > second
cmp first second
grep -q '^Kettle in Germany (EUR): differs for 7 days, 2027-01-20 to 2027-01-26$' first

# The old module breaks each of the three rules, and the new side breaks none.
test "$(tail -n 3 first | grep -cE ' [1-9][0-9,]* +0$')" = 3

# The longest report there is: the new side changes its price whenever it can.
"$PROGRAM" --drift 0 --confirm 1 --rest 1 > busy
test "$(wc -l < busy)" -gt "$(wc -l < first)"

# The largest numbers that the options take.
"$PROGRAM" --seed 9223372036854775807 --confirm 9223372036854775807 --rest 9223372036854775807 > still
test "$(grep -c 'new followed' still)" = 0

code=0
"$PROGRAM" --country xx 2> err || code=$?
test "$code" = 2
grep -q -- --country err

# A file may be a link to somewhere else, but a broken link isn't an absent promotions.csv.
mkdir shop
printf 'date,currency,rate\n2027-03-01,EUR,1\n' > shared-rates.csv
printf 'date,item,country,dollars\n2027-03-01,mug,de,10\n' > shop/prices.csv
ln -s ../shared-rates.csv shop/rates.csv
"$PROGRAM" --data shop --publish | grep -qx '2027-03-01,mug,de,EUR,9.99,'

ln -s ../gone.csv shop/promotions.csv
code=0
"$PROGRAM" --data shop --publish > out 2> err || code=$?
test "$code" = 2
test ! -s out
grep -q promotions.csv err
