#!/bin/sh
# Runs the built program, $PROGRAM, on large files. It starts in an empty folder.
set -eu

# make_shop FOLDER FIRST_YEAR LAST_YEAR ITEMS writes daily rates that swing by a few percent. Each
# item gets a new price every month, and a promotion of its own in each country.
make_shop() {
  mkdir "$1"
  awk -v folder="$1" -v first="$2" -v last="$3" -v items="$4" 'BEGIN {
    rates = folder "/rates.csv"; prices = folder "/prices.csv"; sales = folder "/promotions.csv"
    print "date,currency,rate" > rates
    print "date,item,country,dollars" > prices
    print "first,last,item,country,percent" > sales
    split("EUR CHF JPY BRL KWD", codes); split("0.92 0.88 150 5.4 0.307", usual)
    split("de fi ch jp br kw", countries)
    for (year = first; year <= last; year++) for (m = 1; m <= 12; m++) {
      month = sprintf("%d-%02d", year, m)
      for (day = 1; day <= 28; day++) for (c = 1; c <= 5; c++)
        printf "%s-%02d,%s,%.6f\n", month, day, codes[c], usual[c] * (1 + sin(++n / 50) / 20) > rates
      for (i = 1; i <= items; i++) {
        printf "%s-01,item%d,*,%d.50\n", month, i, 7 * i + m > prices
        for (c = 1; c <= 6; c++)
          printf "%s-20,%s-2%d,item%d,%s,%d\n", month, month, c, i, countries[c], 5 * m > sales
      }
    }
  }'
}

# A year of 500 items in six countries has to take less than a minute.
make_shop wide 2027 2027 500
timeout 60 "$PROGRAM" --data wide > report
grep -q ' of 1,086,000 daily prices differ.$' report
test "$(tail -n 3 report | grep -c ' 0$')" = 3
timeout 60 "$PROGRAM" --data wide --publish --on 2027-12-31 > list
test "$(wc -l < list)" -eq 3001

# Brazil's rate rises 18% overnight, and all 500 items follow it that day.
mkdir shock
printf 'date,currency,rate\n2027-01-01,BRL,5\n2027-01-02,BRL,5.9\n' > shock/rates.csv
cp wide/prices.csv shock
"$PROGRAM" --data shock --country br --jump 10 --publish > list
test "$(grep -c '^2027-01-02,' list)" -eq 500

# Every date that's allowed.
make_shop long 2000 2099 1
"$PROGRAM" --data long --on 2099-12-31 > report
grep -q ' of 219,150 daily prices differ.$' report
test "$(tail -n 3 report | grep -c ' 0$')" = 3

# The smallest jump there is still breaks none of the three rules.
"$PROGRAM" --data long --on 2099-12-31 --drift 0 --jump 0.01 > report
grep -q 'new followed a jump$' report
test "$(tail -n 3 report | grep -c ' 0$')" = 3

# 720,000 promotion lines, none of which has started, take seconds and leave the list as it was.
make_shop many 2027 2027 10000
timeout 60 "$PROGRAM" --data many --publish --on 2027-01-07 > list
test "$(wc -l < list)" -eq 60001
rm many/promotions.csv
"$PROGRAM" --data many --publish --on 2027-01-07 | cmp - list
