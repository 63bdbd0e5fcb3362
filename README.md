# Prices That Hold Still

A marketplace's sellers set their prices in dollars, and its shoppers in six countries pay in their own
currencies. An older Python module converts those prices, and changes one whenever the result moves by 1%,
so the shelf twitches with every exchange rate.

This command keeps Python's conversion, but makes its own, steadier decision about when to change a price.
It gives the same days to the old module and to its new rules, and reports where their prices differ and
why. It can also list the new prices for you to publish.

## An example
Run `stet build`, which needs Python 3.11 or later and a C compiler. It writes the program tmp/main, and a
folder main.foreign that has to stay beside it.

Then write three files. These describe a $100 lamp in Brazil, with 20% off for three days.

```sh
mkdir -p tmp/shop
cat > tmp/shop/rates.csv <<END
date,currency,rate
2027-03-01,BRL,5
2027-03-08,BRL,5.2
2027-03-18,BRL,5.2
2027-03-21,BRL,5.4
2027-03-23,BRL,5.2
END
cat > tmp/shop/prices.csv <<END
date,item,country,dollars
2027-03-01,lamp,br,100
END
cat > tmp/shop/promotions.csv <<END
first,last,item,country,percent
2027-03-20,2027-03-22,lamp,br,20
END
```

`tmp/main --data tmp/shop` prints the report:

```text
lamp in Brazil (BRL): differs for 7 days, 2027-03-08 to 2027-03-14
  date        converted   drift     old     new     why
  2027-03-01     500.00          499.90  =  499.90  launched at $100.00
  2027-03-08     520.00  +4.00%  519.90  ≠  499.90  old followed the rate; new held (drift hasn't lasted)
  2027-03-15     520.00  +4.00%  519.90  =  519.90  old held; new followed a lasting drift

lamp in Brazil (BRL): differs for 3 days, 2027-03-20 to 2027-03-22
  date        converted   drift                  old     new                  why
  2027-03-01     500.00                       499.90  =  499.90               launched at $100.00
  2027-03-08     520.00  +4.00%               519.90  ≠  499.90               old followed the rate; new held (drift hasn't lasted)
  2027-03-15     520.00  +4.00%               519.90  =  519.90               old held; new followed a lasting drift
  2027-03-20     520.00   0.00%  415.90 (was 519.90)  ≠  415.90 (was 499.90)  20% off begins; new 30-day low is 499.90
  2027-03-21     540.00  +3.84%  431.90 (was 539.90)  ≠  415.90 (was 499.90)  old followed the rate; new held (promotion)
  2027-03-23     520.00   0.00%               519.90  =  519.90               promotion ends

10 of 23 daily prices differ.
                                                   old  new
  price changes                                      4    3
    from rates alone                                 2    1
    from rates alone, during a promotion             1    0
  daily prices with an ending that isn't allowed     0    0
  daily prices whose "was" had never been offered    2    0
```

On 8 March, the rate takes the lamp's converted price 4% above where it was set. That gap is the *drift*.
The old module follows it at once, and the new rules wait until 15 March. The sale then comes off 519.90,
which is the *regular price*. Beside a sale price, shoppers see a former price, or *"was"*. The new rules
show 499.90 there, because it's the *30-day low*: the least that the lamp cost in the 30 days before the sale.

`tmp/main --data tmp/shop --publish` prints the changes to make on your shelf:

```text
date,item,country,currency,price,was
2027-03-01,lamp,br,BRL,499.90,
2027-03-15,lamp,br,BRL,519.90,
2027-03-20,lamp,br,BRL,415.90,499.90
2027-03-23,lamp,br,BRL,519.90,
```

Without `--data`, the command runs on a made-up 2027, with four items in all six countries.

## The pricing rules
These rules give the new price of each item in each country. The old module isn't bound by them.

1. **Endings.** Every price is a whole, positive number of the currency's smallest unit, with an ending that
   its country allows. Those are .49 or .99 in Germany, .50 or .90 in Finland and Switzerland, 80 in Japan,
   .90 in Brazil, and .250, .500, .750 or .950 in Kuwait.
2. **The regular price** is the price before any discount. It's Python's conversion of the day's dollar price
   at the *held rate*, taken to the nearest ending, or to the lower one in a tie. The held rate starts as the
   rate on the item's launch day, and only rules 3 to 5 replace it.
3. **A seller's change** of dollar price applies at once. It takes that day's rate, unless there's a discount
   that day, or that rate would move the regular price the opposite way. Then it keeps the held rate. So a cut
   never raises that day's regular price, and a rise never lowers it. Nor does a cut raise a sale price, if
   the discount stays the same.
4. **Drift** is the gap between the conversions at the day's rate and at the held rate. The price follows it,
   by taking the day's rate, when all of these are true:
   - The day has no discount and no new dollar price. It may be the first day after a promotion.
   - The drift has *lasted*: it has been at least `--drift`, on one side, for `--confirm` days in a row at
     this dollar price.
   - The price has *rested*: `--rest` days have passed since the launch or the regular price's last change,
     even a seller's change in a promotion. A discount that starts, changes or ends restarts nothing.
   - The day's rate gives another regular price. Until it does, the drift goes on adding up.
5. **A jump** is a drift of at least `--jump`, up or down, whether it came overnight or built up. It's followed
   in the same way, but it needn't have lasted, and the price needn't have rested. Without `--jump`, no drift
   is a jump.
6. **A promotion** is an unbroken run of discounted days. Its sale price is the regular price less the discount,
   rounded down to an ending, however much that deepens the discount. If no ending is that low, it's the
   lowest of all. While the seller changes nothing, neither the sale price nor its "was" changes, whatever
   the rate does.
7. **The "was"** is the promotion's 30-day low, and is shown exactly when that's above the day's price. The low
   is the item's lowest price in that country in the 30 days before the promotion's first day, counting earlier
   sale prices. Only days since the launch count. So there's no "was" outside a promotion, or in one that has
   run since the launch.

## Options
| Option | Meaning | Default |
|-|-|-|
| `--data FOLDER` | Run on your own files. | the made-up year |
| `--publish` | Print only the new prices' changes, as CSV. | off |
| `--item NAME` | Choose a name from prices.csv, or without `--data` notebook, kettle, headphones or bicycle. | all |
| `--country NAME` | Choose de, fi, ch, jp, br or kw. | all |
| `--on DATE` | Stop on this day, and list only what differs then. | every day is listed |
| `--seed N` | Pick the made-up year's exchange rates. It's refused with `--data`. | 1 |
| `--drift PERCENT` | Set the drift that can earn a change. | 3 |
| `--confirm DAYS` | Set how long a drift has to last. | 5 |
| `--rest DAYS` | Set how long a regular price rests. | 14 |
| `--jump PERCENT` | Set the drift that's a jump: above `--drift` and at most 100, with up to two decimals. | off |

The command exits with 0 whether or not prices differ, with 2 for a bad option, refused files or a missing
main.foreign, with 101 if it panics or can't write its output, with 102 if memory runs out, and with 141
if its reader closes the pipe.

## Your own files
`--data FOLDER` reads three CSV files there. Each has its header, and then lines in any order. Quoted
fields, CRLF, a byte-order mark and empty lines are accepted. Dates look like 2027-03-01, in the years
2000 to 2099. A country is one of the six codes, or `*` for all.

- **rates.csv** has `date,currency,rate`. The currency is BRL, CHF, EUR, JPY or KWD. The rate is what a
  dollar buys: above 0 and at most 1000, with up to six decimals. It stands until that currency's next
  rate, but for at most 10 days after its date.
- **prices.csv** has `date,item,country,dollars`. A name is 1 to 40 ASCII letters, digits, `-` or `_`, and
  case matters. Dollars run from 0.01 to 1000000, with up to two decimals. An item launches in a country
  on the earliest line that covers it there, and each day has the price of the latest such line so far.
  On one date, a named country beats `*`.
- **promotions.csv**, which may be absent, has `first,last,item,country,percent`. Both days are included.
  The item is one in prices.csv, or `*`, and the percent is whole, from 1 to 99. Where lines overlap, the
  deepest discount applies.

The run ends on `--on`, or else on the latest date in rates.csv. Within each country, items go in ASCII
order. It prints no prices, and says why on standard error, if:
- a file can't be read, or rates.csv or prices.csv has no data;
- any header or line is bad, which it names like `rates.csv:3`. That includes a promotion that ends before
  it starts, a second rate for a date and currency, and a second price for a date, item and country;
- a chosen item is on sale in a chosen country on a day with no rate. It names the earliest such day.

A year of 500 items in six countries takes about 8 seconds and 200 MB, or 20 seconds and 400 MB if every
price changes daily. Both grow with the number of daily prices, which are all kept in memory. A week of
10,000 items takes about 5 seconds, even with 720,000 lines of promotions.

## Reading the report
The report has a table for each run of days on which the two sides differ, in the price or in the "was". Its
rows show every change within the run, by either side or by the seller. It ends on the day that the sides
agree again, or on the last day.

From before the run, a table has the old price's last change, the last day on which the new price took the
day's rate, and all that the seller has done since. If the run has a day of a promotion whose 30-day low is
below the price on the day before that promotion, the table also has the last day before the promotion on
which the new price became that low.

The totals cover the chosen items and countries up to the last day. Their last three lines count how often
each side broke one of the three rules in SPEC.md.

## Publishing
`--publish` prints a line for each launch, and for each day on which a new price or its "was" changes.
Lines go by date, and then in the report's order. With `--on`, it prints only each item's latest line in
each country, which gives that day's price list.

**Warning: you can rewrite the past.** Each run works out the whole past from today's files and options. It
doesn't know what you really published, so it can't warn you. The rules hold on your real shelf only if you
keep your pricing options (`--drift`, `--confirm`, `--rest` and `--jump`), and leave the rates, prices and
discounts of published days as they were.

Here are three ways to trip on that, for a $100 lamp in Brazil with 20% off on 11 to 20 February:
- **Deleting a finished promotion.** At a rate of 5, after 30% off on 1 to 3 February, the second sale rightly
  has no "was". Delete the finished sale's line, and it publishes "was 499.90", though shoppers had just
  paid 349.90.
- **Adding a late rate.** With `--jump 10` and a rate of 5, the sale is published as 399.90, was 499.90. Then
  add a rate of 4.4 for 10 February, and it becomes 351.90, was 439.90. Your shelf never showed 439.90.
- **Turning on `--jump`.** If the rate falls from 5.9 to 5 on 9 February, the sale is published as 471.90,
  was 589.90. Then add `--jump 10`, and it becomes 399.90, was 499.90. Your shelf never showed 499.90.

## Known limits
These follow from the rules above, but can surprise you. Unless it says otherwise, each example is a
$100 lamp in Brazil, launched at a rate of 5 for 499.90.

- **Frequent small cuts can hold an old rate.** If the rate rises to 5.9 and the seller cuts a cent every day,
  each cut keeps the rate of 5, even with `--jump`. One long promotion holds an old rate too.
- **A seller's tiny change can lock in a one-day spike.** A rise to $100.01, on the one day that the rate is
  5.9, gives 589.90 for 14 days.
- **With `--jump`, a mistyped rate is published at once,** with no warning. Typing 0.5 for 5 publishes 49.90
  for that day, which then counts toward a 30-day low.
- **The move back from a jump up may be too small to be a jump.** With `--jump 10`, one day at 5.5 gives
  549.90. The return to 5 is only 9.09%, so that price stands for 14 days.
- **A file that's cut short in its last number can pass,** since a last line needs no line end. If prices.csv
  stops after the 1 of 100, the lamp is priced at $1.
- **"From rates alone" can count against the old module a seller's change that it followed late.** It ignores
  a rise of less than 1%. If a tiny move of the rate then takes the gap past 1%, the rate gets all the blame.
- **With regular promotions and a steady rate, the report grows much faster than the days.** The held rate is
  never replaced, so each table repeats every promotion since the launch. One $20 item in six countries, with
  10% off on two days a week, gives about 1 MB for a year and 14 MB for four.

## What's proved
`stet prove --thorough` proves the following for any settings, any days and any answers from Python, unless
the program panics. No index, division or arithmetic on a price can cause that. It does panic if Python raises
an exception or fails a check, and it isn't proved that its own calls of `panic` are never reached.

**The new prices** of every item and country that's listed or counted keep all seven pricing rules above, which
include the three in SPEC.md. What rule 3 promises about cuts and rises relies on a check at every change of
dollar price. It panics if Python, at the same rate, converts fewer dollars to more, or more to less.

**Each day's reason** for changing or holding the new price is true.
- If the seller changed nothing and the price held, it's the first of these that applies: a promotion, a small
  drift, a drift that hasn't lasted, too recent a change, and rounding to the same price. If the drift is a
  jump, only the first and the last can apply.
- It's a jump only if the drift reached `--jump` and the regular price changed. It's never a lasting drift if
  the drift reached `--jump`.

**The report** leaves nothing out.
- Each chosen item is run once in each chosen country, with your settings, on its own days up to `--on`.
  The converted amounts and the old prices are Python's answers for those days, that item and that country.
- Every day on which the two sides differ is in a run of such days that's printed. A run has no other days,
  and is never split. With `--on`, the runs that are printed are exactly those that differ on that day.
- A table has the rows from within its run and from before it that "Reading the report" describes. Neither
  price moves between its own starting row and the run's end without a row.

**Your files** are applied as described, once their lines have been read.
- An item has every day from its launch to the last day, each with the right rate, dollar price and discount.
- Those three never depend on the order of the lines, or on a line that starts later.
- A missing rate gets a refusal exactly when a chosen item needs it, and for the earliest such day.
  No prices are printed after a refusal.

**The published list** matches the report.
- If you apply the lines in order, each item shows the report's new price and "was" in each country, on
  every day from its launch. The lines go by date, and each is a launch or a real change.
- With `--on`, each item has just its latest line in each country where it has launched.

The proofs stop before the text. They cover which days get a row, and which changes are published. Writing
those out as a table or as CSV, correctly and with none lost or out of order, is only tested.

## What's only tested
`stet test --thorough --scripts` checks these on examples and on random inputs:
- The Python converts and reprices as described, and the made-up year has the days that it should.
- The options and their defaults are read correctly.
- Your files' bad lines are refused, and the others are read as written, in any order.
- Neither side's pricing looks at a later day's rate, dollar price or discount.
- Countries and items come in order, in the report and among one date's published lines.
- Each country has the right currency, with the right number of decimals.
- The totals and the text are right. That includes amounts, headings, refusals, a table's closing row, the
  words for each reason, the note that names a 30-day low, the printed drift, and whether a difference is put
  down to the drift or to rounding.
- Large runs finish within a minute, and one item's lines don't slow another's pricing.
- `--on` shows the same prices and earlier rows as the whole year does.

The new prices are also compared with a separate, plain model, with and without jumps, for two made-up
years and for random sellers who often change their prices and discounts.

At run time, Python's answers are checked to be whole numbers in range. Python runs in a sandbox, without your
files or the network.

## Where things are
The command starts in src/main.stet. The daily decision is in src/repricing.stet, and the rules that it's proved
to keep are in src/repricing/rules.stet. The old module is legacy/repricing.py, and the made-up year is
src/year.stet.

Each module's tests are beside it, and share the helpers in src/samples.tests. The tests of the whole command
are in src/command/, by subject, and the scripts in test/ run the built program. NOTES.md has the rules that
must always hold, and the finer ones that this page leaves out.
