# Prices That Hold Still

A marketplace's older Python module converts dollar prices, and reprices whenever the result moves
by 1%. This command shadows it. It keeps Python's conversion, makes its own decision to reprice,
feeds both sides a made-up 2027 (four items in six countries), and lists each run of days on which
their prices differ, with the changes that led there.

## Running it
`stet build` writes tmp/main. The build needs Python 3.11 or later and a C compiler, and the program
needs the folder main.foreign beside it. With no options, it lists the whole year.

    $ tmp/main --item headphones --country br --on 2027-11-20
    Headphones in Brazil (BRL): differs for 6 days, 2027-11-15 to 2027-11-20
      date        converted   drift                  old     new                  why
      2027-11-05     824.23  +5.80%               823.90  =  823.90               old followed the rate; new followed a lasting drift
      2027-11-15     819.81  -0.53%  655.90 (was 819.90)  ≠  658.90 (was 823.90)  20% off begins; new ignored the drift
      2027-11-16     809.59  -1.77%  647.90 (was 809.90)  ≠  658.90 (was 823.90)  old followed the rate; new held (promotion)
      2027-11-17     801.14  -2.80%  640.90 (was 800.90)  ≠  658.90 (was 823.90)  old followed the rate; new held (promotion)
      2027-11-18     892.95  +8.33%  713.90 (was 892.90)  ≠  658.90 (was 823.90)  old followed the rate; new held (promotion)
      2027-11-20     895.20  +8.61%  713.90 (was 892.90)  ≠  658.90 (was 823.90)  old held; new held (promotion)

    226 of 265 daily prices differ.
                                                       old  new
      price changes                                     61    8
        from rates alone                                60    7
        from rates alone, during a promotion             3    0
      daily prices with an ending that isn't allowed     0    0
      daily prices whose "was" had never been offered    4    0

A table starts with the changes that set the prices which last agreed. It ends on the day that they
agree again, or on the last day. The totals cover the chosen items and countries up to that last day.

| Option | Meaning | Default |
|-|-|-|
| `--item NAME` | notebook, kettle, headphones or bicycle | all |
| `--country NAME` | de, fi, ch, jp, br or kw | all |
| `--on DATE` | stop on this day, and list only what differs then | |
| `--seed N` | picks the year's exchange rates | 1 |
| `--drift PERCENT` | the drift that can earn a change | 3 |
| `--confirm DAYS` | the days in a row that it has to last, on one side | 5 |
| `--rest DAYS` | the days that a price holds after any change | 14 |

It exits with 0 whether or not prices differ, and with 2 for a bad option.

## The new rules
- **Drift** is the gap between today's conversion and the one that the price was set from. The price
  follows it once it's large enough, has lasted, and the price has rested. A seller's change doesn't wait.
- **Endings.** A price is the nearest allowed one: .49 or .99 in Germany, .50 or .90 in Finland and
  Switzerland, 80 in Japan, .90 in Brazil, and .250, .500, .750 or .950 in Kuwait.
- **A promotion** freezes the rate. Its discount comes off the regular price, and is rounded down to
  an ending. The "was" price is the last one offered outside a promotion, if that's higher.

The rules are in src/repricing.stet, the year in src/year.stet, and the old module in legacy/repricing.py.

## What's proved
These hold for the new prices, for any settings and any converted amounts:
- Every price is a whole, positive number of the smallest unit, with one of the endings given for it.
- While a promotion runs and the seller changes nothing, neither the price nor the "was" changes. A
  seller's cut during one never raises the price.
- A promotion gives at least its discount off the regular price, unless no allowed price is that low.
- A "was" price is higher than today's, and was the price on an earlier day with no promotion.
- On a day with no promotion and no change by the seller, the price goes to the nearest ending if the
  drift was large enough, lasted, and the price had rested. Otherwise it holds.

For the listing, it's proved that the runs hold every day on which the two sides differ and no other,
and that a run's causes include every change of either price within it.

## What's only tested
All of the Python, including conversion; each country's endings; the made-up year; giving each side
the right item's and country's days; that a "was" is shown when it should be; which changes from
before a run are listed; the options, the wording and the totals. A year of new prices is compared
with a separate, plain model.

At run time, Python's answers are checked to be whole numbers in range, and the totals count each
side's breaches of the spec's three rules. Python runs in a sandbox, without your files or the network.
