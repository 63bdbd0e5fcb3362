# Notes

## Open questions
None.

## Rules that must always hold
These are about one run's prices. README.md says, under Publishing, when they hold on the real shelf too.

1. Every price is a whole, positive number of the currency's smallest unit, with an ending that its
   country allows.
2. During a promotion, exchange rates alone never change my price, even if they jump.
3. A "was" is a price that I could really have paid for that item in my country in the 30 days before
   the promotion, and I couldn't have paid less on any of them. It's higher than today's.
4. Prices hold still: a rate alone changes a regular price only when the drift is large enough, has lasted
   long enough, and the regular price has rested, or else when the drift reaches `--jump`.
5. Prices don't get stuck: a drift that has earned a change gets it, and neither `--confirm` nor `--rest`
   ever holds back a jump. On a day with no discount and no new dollar price, past promotions never hold
   back a jump or an earned drift.
6. The report leaves out no day on which the two prices differ, and no change that led to it.
7. The reason that the report gives for changing or holding a new price is the true one. It says "new
   followed a jump" only if the drift really reached `--jump` and the regular price changed.
8. A seller's cut never raises that day's regular price, and a seller's rise never lowers it, in a
   promotion or out of one, even if the rate jumps.
9. A day's prices never depend on the order of my files' lines, or on a rate, price or promotion that
   starts later.
10. If I apply the published lines in order, my shelf shows exactly the report's new price and "was" on
    every day.
11. My files get either a refusal or prices that keep all of these rules, never a crash.
12. Without `--jump`, no drift is a jump, however large.

## Other rules
The owner has settled these:
- The spec's three rules bind only the new prices. The old module doesn't change: its prices are shown
  as it gave them, and the days on which it broke a rule are counted.
- A seller may reprice in a promotion, at the frozen rate.
- A sale price is rounded down, however much that deepens the discount.
- Apart from a 30-day low's row, causes go back only to the changes that set the prices which last
  agreed. So a row can say "changed too recently" of a change that its table doesn't show.
- A row needn't name rounding that a low hides.
- If the regular price follows the rate on the first day after a promotion, the row's reason begins "promotion
  ends", and ends "new followed a jump" or "new followed a lasting drift". That day uses the rate and restarts
  the rest, even if the price equals yesterday's sale price. The totals don't count it as "from rates alone".
- Questions 3 to 7, 11 and 12 in REVIEWS.md stay as built.

A promotion's 30-day low:
- It's the lowest new price in the 30 days before the promotion's first day, and it's shown as the
  "was" exactly when it's above today's price. An earlier promotion's sale prices count.
- Only days since the launch count, so a promotion in which the item was launched has no low.
- An unbroken run of discounted days is one promotion with one low, even if the discount or the dollar
  price changes.
- A low that's below the price on the day before the promotion is explained, even if no "was" is shown.
  The first day's reason ends by naming it. Each table whose run includes a day of the promotion has a
  row for the last day before the promotion on which the new price changed to it or was launched at it.

Jumps:
- A jump is followed only on a day with no discount and no new dollar price, as a lasting drift is.
  One that had to wait isn't remembered: it's measured afresh on the first such day.
- A seller's change that takes the day's rate is reported as the seller's, however far the rate has moved.
- Any move from a converted amount of zero is a jump.
- `--jump` is read as `--drift` is, by its value. So `10.000` and `1e1` are 10, and `10.001` is refused.

The files of `--data`:
- A number is digits, perhaps with a point and more digits. So `.5`, `5.`, `+5`, `1e3` and `1,000` are
  refused, and so is a decimal too many, even a zero. Leading zeros are accepted.
- Nothing is trimmed, and case matters in headers and codes. A line of spaces or commas isn't empty.
- Empty lines may come before the header. A promotions.csv may have only its header, but not less.
- Only the first fault is named, going through rates.csv, prices.csv and promotions.csv in that order.
- An item is on sale, and so needs a rate, on every day from its launch, even in a promotion.
- A line that repeats the dollar price which already stands isn't a seller's change.
- A promotion may cover days or countries in which its item isn't on sale, and does nothing there.

The rest:
- A price differs if either the price or its "was" does.
- When a discount starts, changes or ends, the report blames the drift only if that day's rate would give
  another regular price. Otherwise it puts a difference down to rounding, unless the prices agree
  and the low isn't the regular price, since the two sides' "was" then mean different things. It names
  rounding by that test whether or not the seller also reprices, the old price holds, or the new one
  follows the rate, and before the new side's notes.
- When only the dollar price changes, rounding is named by that test only if the old price changed too.
- An amount halfway between two endings goes to the lower one.
- A drift exactly at the threshold counts. The drift that's printed is rounded toward zero, and
  is left blank on the day of a new dollar price, or if the price was set from an amount of zero.
- A seller's change that leaves the regular price as it was doesn't restart the rest.
- Days during a promotion or a rest count toward a drift's lasting. Days before the seller's latest
  change of dollar price don't.
- A drift that rounds to the same price changes nothing, and goes on adding up.
- A seller's change that keeps the last rate isn't a use of the rate, so tables go back past it.
- The old module has one ending for each currency, so it gives Finland the German .99 all year.
