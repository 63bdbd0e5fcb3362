# Reviews

## 2027-01-07, of a5e1cc6
One bug, of speed. I saw no wrong price, wrong report or panic.

### Bug: a large catalog with its own promotions takes minutes, even for a few days
**Input.** Use `make_shop` from test/large.sh for 10,000 items, each with a promotion a month in each
country, and ask for the price list of the seventh day:

    make_shop shop 2027 2027 10000
    tmp/main --data shop --publish --on 2027-01-07

**Right answer.** The list, in seconds. README.md says that the time grows with the number of daily prices,
and gives 8 seconds for about 1,090,000. This run has 420,000, and none of its promotions has started.

**What it did.** It printed the right list after **201 seconds**. With only the header in promotions.csv, it
prints the same bytes in 3.6 seconds. With `--item item1`, it reads the same files and ends in 0.3 seconds.

One sale is enough to show it. Launch N items in all countries on 1 March, give each a line in each country
for 20% off from 3 to 5 March, and run `--publish --on 2027-03-04`. A single `*,*` line gives the same list.

| Items | A line for each item and country | One `*,*` line |
|-|-|-|
| 5,000 | 2.8 s | 0.9 s |
| 10,000 | 8.9 s | 1.8 s |
| 20,000 | 30 s | 4.1 s |
| 50,000 | 306 s | 11 s |

### For the owner to decide
These follow the rules as written, but could cost you or a shopper money. Each is a $100 item in Brazil,
launched on 1 January at a rate of 5, so at 499.90. In the first three, the rate is 5.9 from 3 January.

1. **Regular promotions can keep a price at an old rate for good.** With 10% off every weekend, and no
   `--jump`, the regular price is still 499.90 on 31 December, where the rate gives 589.90. Each start and
   end restarts the rest. Should the rest count only changes of the regular price?
2. **A jump waits on the first day after a promotion,** which is NOTES.md's open question. It can cost far
   more than the one day given there. With `--jump 10`, and 10% off on six days of each week, the 18% jump is
   never followed all year. The `--jump` ticket makes no exception for that day.
3. **Small, frequent cuts hold the old rate too.** With `--jump 10` and a cut of a cent each day of January, the
   jump waits until 1 February. With no `--jump` and a cut of a cent every fourth day, the drift never
   "lasts", and the price ends the year at 495.90.
4. **A jump up is followed, but the same move back may not be.** With `--jump 10`, a rate of 5.5 for just
   21 January gives 549.90. The return to 5 is only -9.09%, so shoppers pay 549.90 for 14 days.
5. **With `--jump`, one mistyped rate goes straight to the shelf,** with no warning. `0.5` for `5` on 21 January
   publishes 49.90 for that day. It's then the 30-day low, so a sale on 10 February shows no "was".
6. **A seller's tiny change locks in a one-day spike.** With no `--jump`, a rate of 5.9 for just 21 January,
   and a rise to $100.01 that day, the price is 589.90 for 14 days.
7. **A file that's cut short can pass.** If prices.csv stops at `8` of `899.00`, with no line end, the item
   is published at $8's price. Should a last line need its line end?

### What I tried
- 1,200 random shops against a separate model: published lines, runs, each row's amounts, drift and new-side
  reason, totals, and refusals for a missing rate. They had exact thresholds, jumps, the smallest and largest
  amounts, overlapping promotions, seller's changes, shuffled and quoted lines, and `--on`. All agreed.
- The edges of `--jump`, and odd dates, numbers, quotes, byte-order marks and line ends.
- Files that are empty, doubled, folders, pipes or looping links, a linked folder, and a full disk for output.
- A century of one item (2 seconds), and a year of 500 items with `--jump 5` (10 seconds, 200 MB).
