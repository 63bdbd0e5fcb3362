# Prices That Hold Still

A marketplace's older Python module converts dollar prices, and reprices whenever the result moves
by 1%. This command shadows it. It keeps Python's conversion, makes its own decision to reprice,
feeds both sides a made-up 2027 (four items in six countries) or your own prices and rates, and lists
each run of days on which their prices differ, with the changes that led there. It can also list the
new prices to publish.

## Running it
`stet build` writes tmp/main. The build needs Python 3.11 or later and a C compiler, and the program
needs the folder main.foreign beside it. With no options, it lists the whole year.

    $ tmp/main --item headphones --country br --on 2027-11-20
    Headphones in Brazil (BRL): differs for 6 days, 2027-11-15 to 2027-11-20
      date        converted   drift                  old     new                  why
      2027-09-26     779.01  -5.41%               778.90  =  778.90               old held; new followed a lasting drift
      2027-11-05     824.23  +5.80%               823.90  =  823.90               old followed the rate; new followed a lasting drift
      2027-11-15     819.81  -0.53%  655.90 (was 819.90)  ≠  658.90 (was 778.90)  20% off begins; new ignored the drift; new 30-day low is 778.90
      2027-11-16     809.59  -1.77%  647.90 (was 809.90)  ≠  658.90 (was 778.90)  old followed the rate; new held (promotion)
      2027-11-17     801.14  -2.80%  640.90 (was 800.90)  ≠  658.90 (was 778.90)  old followed the rate; new held (promotion)
      2027-11-18     892.95  +8.33%  713.90 (was 892.90)  ≠  658.90 (was 778.90)  old followed the rate; new held (promotion)
      2027-11-20     895.20  +8.61%  713.90 (was 892.90)  ≠  658.90 (was 778.90)  old held; new held (promotion)

    226 of 265 daily prices differ.
                                                       old  new
      price changes                                     61    8
        from rates alone                                60    7
        from rates alone, during a promotion             3    0
      daily prices with an ending that isn't allowed     0    0
      daily prices whose "was" had never been offered    4    0

A table goes back to the changes that set the prices which last agreed. If a promotion's 30-day low is
below the price on the day before it, the table also has the day that set the low. It ends on the day
that the prices agree again, or on the last day. The totals cover the chosen items and countries up to
that last day.

| Option | Meaning | Default |
|-|-|-|
| `--data FOLDER` | run on your own files | the made-up year |
| `--publish` | print only the new prices' changes, as CSV | |
| `--item NAME` | a name from prices.csv, or without `--data` notebook, kettle, headphones or bicycle | all |
| `--country NAME` | de, fi, ch, jp, br or kw | all |
| `--on DATE` | stop on this day, and list only what differs then | |
| `--seed N` | picks the made-up year's exchange rates, so it's refused with `--data` | 1 |
| `--drift PERCENT` | the drift that can earn a change | 3 |
| `--confirm DAYS` | the days in a row that it has to last, on one side | 5 |
| `--rest DAYS` | the days that a regular price holds after its launch or a change | 14 |
| `--jump PERCENT` | the drift that's followed at once: above `--drift` and at most 100, with up to two decimals | off |

It exits with 0 whether or not prices differ, with 2 for a bad option, refused files or a missing
main.foreign, with 101 if it panics or can't write its output, with 102 if memory runs out, and with 141
if its reader closes the pipe.

## Your own files
`--data FOLDER` reads three CSV files there. Each has its header, and then lines in any order. Quoted
fields, CRLF, a byte-order mark and empty lines are accepted. Dates look like 2027-03-01, in the years
2000 to 2099. A country is one of the six codes, or `*` for all.

- **rates.csv** has `date,currency,rate`. The currency is BRL, CHF, EUR, JPY or KWD. The rate is what a
  dollar buys: above 0 and at most 1000, with up to six decimals. It stands until that currency's next
  rate, but for at most 10 days after its date.
- **prices.csv** has `date,item,country,dollars`. A name is 1 to 40 ASCII letters, digits, `-` or `_`, and
  case matters. Dollars run from 0.01 to 1000000, with up to two decimals. An item launches in a country
  on the earliest line that covers it there, and each day has the price of the latest such line so far.
  On one date, a named country beats `*`.
- **promotions.csv**, which may be absent, has `first,last,item,country,percent`. Both days are included.
  The item is one in prices.csv, or `*`, and the percent is whole, from 1 to 99. Where lines overlap, the
  deepest discount applies. Lines that touch or overlap make one promotion.

The run ends on `--on`, or else on the latest date in rates.csv. Within each country, items go in ASCII
order. It prints no prices, and says why on standard error, if:
- a file can't be read, or rates.csv or prices.csv has no data;
- any header or line is bad, which it names like `rates.csv:3`. That includes a promotion that ends before
  it starts, a second rate for a date and currency, and a second price for a date, item and country;
- a chosen item is on sale in a chosen country on a day with no rate. It names the earliest such day.

A year of 500 items in six countries takes about 8 seconds and 200 MB, or 20 seconds and 400 MB if every
price changes daily. Both grow with the number of daily prices, which are all kept in memory. A week of
10,000 items takes about 5 seconds, even with 720,000 lines of promotions.

## Publishing
`--publish` prints a line for each launch, and for each day on which a new price or its "was" changes.
Lines go by date, and then in the report's order. With `--on`, it prints only each item's latest line in
each country, which gives that day's price list.

    $ tmp/main --item headphones --country br --publish --on 2027-11-25
    date,item,country,currency,price,was
    2027-11-15,headphones,br,BRL,658.90,778.90

**Warning: you can rewrite the past.** Each run works out the whole past from today's files and options. It
doesn't know what you really published, so it can't warn you. The rules hold on your real shelf only if you
keep your pricing options (`--drift`, `--confirm`, `--rest` and `--jump`), and leave the rates, prices and
discounts of published days as they were.

Here are three ways to trip on that, for a $100 lamp in Brazil with 20% off on 11 to 20 February:
- **Deleting a finished promotion.** At a rate of 5, after 30% off on 1 to 3 February, the second sale rightly
  has no "was". Delete the finished sale's line, and it publishes "was 499.90", though shoppers had just
  paid 349.90.
- **Adding a late rate.** With `--jump 10` and a rate of 5, the sale is published as 399.90, was 499.90. Then
  add a rate of 4.4 for 10 February, and it becomes 351.90, was 439.90. Your shelf never showed 439.90.
- **Turning on `--jump`.** If the rate falls from 5.9 to 5 on 9 February, the sale is published as 471.90,
  was 589.90. Then add `--jump 10`, and it becomes 399.90, was 499.90. Your shelf never showed 499.90.

## The new rules
- **Drift** is the gap between today's conversion and the one that the price was set from. The price
  follows it once it's large enough, has lasted, and the price has rested.
- **The rest** runs from the launch, or from the last change of the regular price (the one before any
  discount), even a seller's change in a promotion. A discount that starts, changes or ends restarts nothing.
- **A jump** is a drift of at least `--jump`, up or down, whether it came overnight or built up. It needn't
  have lasted, and the price needn't have rested. The price goes to the ending nearest that day's
  conversion, later drift is measured from that conversion, and the rest starts again. If that ending is
  the regular price already, the drift goes on adding up. A jump still waits during a promotion, and on a
  day when it would turn a seller's cut into a rise, or a rise into a cut.
- **A seller's change** doesn't wait. It's converted at that day's rate, unless a cut would then raise
  the regular price, or a rise would lower it. In that case it keeps the rate that was last used, and the
  drift waits its turn.
- **Endings.** A price is the nearest allowed one: .49 or .99 in Germany, .50 or .90 in Finland and
  Switzerland, 80 in Japan, .90 in Brazil, and .250, .500, .750 or .950 in Kuwait.
- **A promotion** freezes the rate. Its discount comes off the regular price, and is rounded down to
  an ending. An unbroken run of discounted days is one promotion. On the first day after it, a jump or an
  earned drift is followed as on any other day, straight from the sale price.
- **The "was"** is the promotion's 30-day low, if that's above today's price. That's the lowest price
  in the 30 days before its first day, or in those since the launch, counting earlier sale prices.

The rules are in src/repricing.stet, the year in src/year.stet, and the old module in legacy/repricing.py.

## What's proved
These hold for any settings, any days and any answers from Python, unless the program panics. No index,
division or arithmetic on a price can cause that. It does panic if Python raises an exception or fails
a check, and it isn't proved that its own calls of `panic` are never reached.

**The spec's three rules,** for the new prices of every item and country that's listed or counted:
- Every price is a whole, positive number of the smallest unit, with one of its country's endings above.
- While a promotion runs and the seller changes nothing, neither the price nor the "was" changes.
- A "was" price is higher than today's, and was that item's price in that country on an earlier day.

**The new rules:**
- A "was" could really have been paid in that country in the 30 days before the promotion, and none of
  those days had a lower price. It's shown exactly when that low is above today's price, and never
  outside a promotion, or in one that has run since the launch.
- The regular price is Python's conversion of the day's dollar price, at the rate that was last used,
  taken to the nearest ending. A tie goes to the lower one.
- A sale price is the highest allowed one that gives the discount, or the lowest of all if none does.
- A seller's cut never raises that day's regular price, and a rise never lowers it. Nor does a cut raise
  a sale price, if the discount stays the same. Both rely on a check at every change of dollar price,
  which panics if Python, at the same rate, converts fewer dollars to more or more to less.
- A seller's change keeps the last rate exactly when there's a promotion, or the day's rate would move
  the regular price the wrong way.
- On a day with a discount, even a promotion's first, the regular price changes only if the dollar price does.
- On a day with no discount and no new dollar price, even the first after a promotion, the price goes to the
  ending nearest that day's conversion in two cases, and otherwise is yesterday's regular price:
  - the drift is large enough and has lasted, and the regular price has rested;
  - the drift is a jump, whatever `--confirm` and `--rest` are. Without `--jump`, no drift is a jump.

  That doesn't mean that a price always catches up. One long promotion, or frequent cuts, can keep it at
  an old rate all year, even after a jump.
- Each day's reason is true. If the seller changed nothing and the price held, it's the first of these that
  applies: a promotion, a small drift, a drift that hasn't lasted, too recent a change, and rounding to the
  same price. If the drift is a jump, only the first and the last can apply.
- The reason is a jump only if the drift reached `--jump` and the regular price changed. It's never a
  lasting drift if the drift reached `--jump`.

**The listing:**
- Each chosen item is run once in each chosen country, with your settings, on its own days up to `--on`.
  The converted amounts and the old prices are Python's answers for those days, that item and that country.
- Every day on which the two sides differ is in a run of such days that's printed. A run has no other days,
  and is never split. With `--on`, the runs that are printed are exactly those that differ on that day.
- A run's table has a row for every change within it, by either side or by the seller. From before it,
  it has the old price's last change, the last day that the new one was set from the rate, and all that
  the seller has done since. Neither price moves between its own starting row and the run's end
  without a row.
- If a run has a day of a promotion whose low is below the price on the day before that promotion, its
  table has a row for the last day before the promotion on which the new price became the low.

**Your files,** once their lines have been read:
- An item has every day from its launch to the last day, each with the rate, the dollar price and the
  discount that are described above.
- Those three never depend on the order of the lines, or on a line that starts later.
- A missing rate gets a refusal exactly when a chosen item needs it, and for the earliest such day.
  No prices are printed after a refusal.

**Publishing:**
- If you apply the lines in order, each item shows the report's new price and "was" in each country, on
  every day from its launch. The lines go by date, and each is a launch or a real change.
- With `--on`, each item has just its latest line in each country where it has launched.

The proofs stop before the text. They cover which days get a row, and which changes are published. Writing
those out as a table or as CSV, correctly and with none lost or out of order, is only tested.

## What's only tested
- All of the Python, including conversion, and the made-up year.
- Reading the options, and their defaults.
- Reading your files: which lines are refused, and that the others are read as written, in any order.
- That neither side's pricing looks at a later day's rate, dollar price or discount.
- The order of countries and items, in the report and among one date's published lines.
- Which currency each country uses, and how many decimals it has.
- The text, including amounts, headings, refusals, the words for each reason, the note that names a 30-day
  low, the printed drift, and whether a difference is put down to the drift or to rounding.
- The totals.
- The time that a run takes, and that one item's lines don't slow another's pricing.
- That `--on` shows the same prices and earlier rows as the whole year does.

The new prices are also compared with a separate, plain model, with and without jumps, for two made-up
years and for random sellers who often change their prices and discounts.

At run time, Python's answers are checked to be whole numbers in range, and the totals count each
side's breaches of the spec's three rules. Python runs in a sandbox, without your files or the network.
