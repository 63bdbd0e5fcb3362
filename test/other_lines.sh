#!/bin/sh
# Checks that, beyond being read, one item's lines don't slow the built program's pricing of the
# others. It starts in an empty folder.
set -eu

mkdir plain
echo date,currency,rate > plain/rates.csv
for code in BRL CHF EUR JPY KWD; do echo "2027-03-01,$code,2"; done >> plain/rates.csv
echo date,item,country,dollars > plain/prices.csv
seq 3000 | sed 's/.*/2027-03-01,item&,*,&/' >> plain/prices.csv
echo first,last,item,country,percent > plain/promotions.csv
seq 3000 | sed 's/.*/2027-03-03,2027-03-05,item&,*,20/' >> plain/promotions.csv

# One more item has 400,000 prices and promotions, for one country or for all. Its promotions come
# before, during and after the run, but it launches later, so it needs no pricing of its own.
cp -r plain crowded
awk 'BEGIN {
  split("de fi ch jp br kw *", countries)
  for (year = 2000; year <= 2099; year++) for (m = 1; m <= 12; m++) for (d = 1; d <= 28; d++) {
    date = sprintf("%d-%02d-%02d", year, m, d)
    for (c = 1; c <= 7; c++) {
      print date "," date ",sofa," countries[c] ",50" >> "crowded/promotions.csv"
      if (year > 2027) print date ",sofa," countries[c] ",800" >> "crowded/prices.csv"
    }
  }
}'

# milliseconds OUTPUT OPTION... runs four days, and prints how long they took.
milliseconds() {
  output=$1
  shift
  start=$(date +%s%3N)
  "$PROGRAM" --on 2027-03-04 "$@" > "$output" || return
  echo $(($(date +%s%3N) - start))
}

for mode in "" --publish; do
  pricing=$(milliseconds expected --data plain $mode)
  reading=$(milliseconds /dev/null --data crowded --item item1 $mode)
  both=$(milliseconds actual --data crowded $mode)
  echo "pricing took $pricing ms, reading $reading ms, and both $both ms"
  cmp expected actual
  test "$both" -le $((5 * (pricing + reading)))  # The factor allows for a busy machine.
done
