# Reviews

## 2027-01-07, of a5e1cc6
One bug, of speed. I saw no wrong price, wrong report or panic.

### Bug: a large catalog with its own promotions takes minutes, even for a few days
**Input.** Use `make_shop` from test/large.sh for 10,000 items, each with a promotion a month in each
country, and ask for the price list of the seventh day:

    make_shop shop 2027 2027 10000
    tmp/main --data shop --publish --on 2027-01-07

**Right answer.** The list, in seconds. README.md says that the time grows with the number of daily prices,
and gives 8 seconds for about 1,090,000. This run has 420,000, and none of its promotions has started.

**What it did.** It printed the right list after **201 seconds**. With only the header in promotions.csv, it
prints the same bytes in 3.6 seconds. With `--item item1`, it reads the same files and ends in 0.3 seconds.

One sale is enough to show it. Launch N items in all countries on 1 March, give each a line in each country
for 20% off from 3 to 5 March, and run `--publish --on 2027-03-04`. A single `*,*` line gives the same list.

| Items | A line for each item and country | One `*,*` line |
|-|-|-|
| 5,000 | 2.8 s | 0.9 s |
| 10,000 | 8.9 s | 1.8 s |
| 20,000 | 30 s | 4.1 s |
| 50,000 | 306 s | 11 s |

### For the owner to decide
These follow the rules as written, but could cost you or a shopper money. Each is a $100 item in Brazil,
launched on 1 January at a rate of 5, so at 499.90. In the first three, the rate is 5.9 from 3 January.

1. **Regular promotions can keep a price at an old rate for good.** With 10% off every weekend, and no
   `--jump`, the regular price is still 499.90 on 31 December, where the rate gives 589.90. Each start and
   end restarts the rest. Should the rest count only changes of the regular price?
2. **A jump waits on the first day after a promotion,** which is NOTES.md's open question. It can cost far
   more than the one day given there. With `--jump 10`, and 10% off on six days of each week, the 18% jump is
   never followed all year. The `--jump` ticket makes no exception for that day.
3. **Small, frequent cuts hold the old rate too.** With `--jump 10` and a cut of a cent each day of January, the
   jump waits until 1 February. With no `--jump` and a cut of a cent every fourth day, the drift never
   "lasts", and the price ends the year at 495.90.
4. **A jump up is followed, but the same move back may not be.** With `--jump 10`, a rate of 5.5 for just
   21 January gives 549.90. The return to 5 is only -9.09%, so shoppers pay 549.90 for 14 days.
5. **With `--jump`, one mistyped rate goes straight to the shelf,** with no warning. `0.5` for `5` on 21 January
   publishes 49.90 for that day. It's then the 30-day low, so a sale on 10 February shows no "was".
6. **A seller's tiny change locks in a one-day spike.** With no `--jump`, a rate of 5.9 for just 21 January,
   and a rise to $100.01 that day, the price is 589.90 for 14 days.
7. **A file that's cut short can pass.** If prices.csv stops at `8` of `899.00`, with no line end, the item
   is published at $8's price. Should a last line need its line end?

### What I tried
- 1,200 random shops against a separate model: published lines, runs, each row's amounts, drift and new-side
  reason, totals, and refusals for a missing rate. They had exact thresholds, jumps, the smallest and largest
  amounts, overlapping promotions, seller's changes, shuffled and quoted lines, and `--on`. All agreed.
- The edges of `--jump`, and odd dates, numbers, quotes, byte-order marks and line ends.
- Files that are empty, doubled, folders, pipes or looping links, a linked folder, and a full disk for output.
- A century of one item (2 seconds), and a year of 500 items with `--jump 5` (10 seconds, 200 MB).

## 2027-01-08, of 43efa98
A second review of the same code, which looked where the first didn't. One small bug, in a row's reason. I saw
no wrong price, lost data or panic. The bug of speed above is still open.

### Bug: a difference that's only rounding gets no reason, or seems to be the rate's
It shows when a seller reprices on the day that a promotion starts or ends, and the old price holds.

**Input.** The rate never moves. Run `tmp/main --data shop --on 2027-03-02` with these lines under the headers:

    rates.csv       2027-03-01,JPY,150
    prices.csv      2027-03-01,pen,jp,3.20
                    2027-03-02,pen,jp,3.30
    promotions.csv  2027-03-02,2027-03-05,pen,jp,10

**Right answer.** The row for 2 March says "rounded differently". NOTES.md says that when a promotion starts
or ends, a difference is put down to rounding unless that day's rate would give another regular price. Here it
gives 480, as before. Without the $3.30 line, the row has the same two prices and does say it.

**What it did.** It leaves rounding out, so a reader would blame the frozen rate:

    2027-03-02  495  480  ≠  380 (was 480)  seller's price is now $3.30; 10% off begins; old held; new kept the promotion's rate

At a promotion's end, nothing explains the difference. With a rate of 1 for EUR, launch a mug in Germany on
1 March at $10.40, with 2% off on 1 and 2 March, and $10.45 from the 3rd. `--on 2027-03-03` gives:

    2027-03-03  10.45  9.99  ≠  10.49  seller's price is now $10.45; promotion ends; old held

### For the owner to decide
These go on from the list above. In 8 to 10, every run works out the whole past afresh from today's files and
options, and knows nothing of what you really published. So the list can break the spec's rules on your real
shelf, with no warning, and README.md doesn't say so. Should it, or should a run be checked against the last
list? Each is a $100 item in Brazil, launched on 1 January, with 20% off from 11 to 20 February.

8. **Turning on `--jump` can publish a "was" that was never offered, and move a price in a promotion.** The rate
   is 5.9, and 5 from 9 February. `--publish --on 2027-02-12` gives 471.90, was 589.90. Add `--jump 10` the next
   day, and it gives 399.90, was 499.90, dated 11 February. Your shelf never showed 499.90.
9. **A rate that arrives late does the same.** With `--jump 10` and a rate of 5 through 9 February, the list for
   the 11th has 399.90, was 499.90. Then add a rate of 4.4 for the 10th. The list for the 12th has 351.90, was
   439.90, which was never on the shelf.
10. **Deleting a finished promotion brings back a misleading "was".** At a rate of 5, with 30% off from 1 to
    3 February too, the later sale rightly shows no "was". Tidy that line away, and it says "was 499.90", though
    shoppers paid 349.90 eight days before it began.
11. **"From rates alone" can count a seller's change against the old module.** In a 10% sale, a rise from $100
    to $100.95 is under its 1%, so it holds at 449.90. The next day the rate goes from 5 to 5.006, and it moves
    to 454.90. That's "old followed the rate", and a change "from rates alone, during a promotion". With that
    rate alone, it doesn't move.
12. **With regular promotions, the report grows much faster than the days.** The rate goes unused (see 1), so
    each table repeats every promotion since it last was. One $20 item in six countries, with 10% off two days
    a week, gives 0.5 MB for a year, 7 MB for four and 112 MB for 16. A year of 500 such items gives 178 MB.

### What I tried
- 600 random shops (85,000 rows), for what the first review's model left out: the old price and "was" against
  the Python module called directly, the words about the seller, the old side, rounding and the 30-day low, and
  the columns' alignment. The bug above was the only disagreement.
- Items named like options or keywords (`--help`, `-`, `none`, `007`), and folders with spaces, `*`, `..`, a line
  break or bytes that aren't UTF-8, or inside another shop's folder.
- A stray decimal.py or repricing.py, PYTHONPATH, an empty environment, another locale, closed standard streams,
  a moved or linked program, and eight runs at once.
- Killing Python mid-run (exit 101, no prices), pausing the run, emptying its files mid-run, a slow reader, and
  giving it its own output as prices.csv (refused).
- 200,000 items for a day (23 seconds), a century of daily seller's changes (6 seconds), `--confirm 30000`, and
  a year of 500 items repriced daily in one long promotion (16 seconds).

## Since these reviews
Both bugs are fixed. The owner changed the rules for questions 1 and 2, had README.md warn of 8 to 10, and left
the others as built.
