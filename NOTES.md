# Notes

## Open questions
None.

## Rules that must always hold
These are about one run's new prices. README.md says, under Publishing, when they hold on the real shelf too.

1. Every price is a whole, positive number of the currency's smallest unit, with an ending that its
   country allows.
2. During a promotion, exchange rates alone never change my price, even if they jump.
3. A "was" is a price that I could really have paid for that item in my country in the 30 days before
   the promotion, and I couldn't have paid less on any of them. It's higher than today's.
4. Prices hold still: a rate alone changes a regular price only when the drift is large enough, has lasted
   long enough, and the regular price has rested, or else when `--jump` is given and the drift reaches it.
5. Prices don't get stuck: on a day with no discount and no new dollar price, a jump or a drift that has
   earned a change gets it, whatever promotions came before. Neither `--confirm` nor `--rest` ever holds
   back a jump.
6. The report leaves out no day on which the two prices differ, and no change that led to it.
7. The reason that the report gives for changing or holding a new price is the true one. It says "new
   followed a jump" only if the drift really reached `--jump` and the regular price changed.
8. A seller's cut never raises that day's regular price, and a seller's rise never lowers it, in a
   promotion or out of one, even if the rate jumps.
9. A day's prices never depend on the order of my files' lines, or on a rate, price or promotion that
   starts later.
10. If I apply the published lines in order, my shelf shows exactly the report's new price and "was" on
    every day.
11. My files get either a refusal or prices that keep all of these rules, never a crash.

## Other rules
### Drift and waiting
- Days during a promotion or a rest count toward a drift's lasting.
- A jump that had to wait isn't remembered. It's measured afresh on the first day that it could be followed.
- With `--jump`, any move from a converted amount of zero is a jump.
- Following the rate on the first day after a promotion replaces the held rate and restarts the rest, even
  if the price equals yesterday's sale price.

### The report's rows and totals
- A row says "rounded differently" exactly when all of these are true:
  - A discount starts, changes or ends, or the item launches, or the dollar price and the old price both change.
  - That day's rate gives the new side's regular price.
  - The two prices differ, or else the new "was" is the regular price and the old "was" isn't that amount.
- When only the discount changes, a row says "new ignored the drift" exactly when that day's rate would
  give another regular price than the one on the shelf.
- A row gives what the seller did, then what the old side did, then rounding, then what the new side did. So
  one that begins "promotion ends" can end "new followed a jump" or "new followed a lasting drift".
- A seller's change that takes the day's rate is reported as the seller's, however far the rate has moved.
- If a promotion's 30-day low is below the price on the day before it, its first day's reason ends by naming
  the low. That happens, and the day that set the low has its row, even if no "was" is shown.
- A row can say "changed too recently" of a change that its table doesn't go back to.
- The printed drift is rounded toward zero. It's blank on the day of a launch or a new dollar price, or if the
  price was set from an amount of zero.
- A change on a day when the dollar price or the discount changes, even a promotion's end, isn't counted as
  "from rates alone".
- The old module has one ending for each currency, so it gives Finland the German .99, which is counted as
  an ending that isn't allowed.

### Reading the files and options
- A number in a file is digits, perhaps with a point and more digits. So `.5`, `5.`, `+5`, `1e3` and `1,000`
  are refused, and so is a decimal too many, even a zero. Leading zeros are accepted.
- `--drift` and `--jump` are read by their value. So `10.000` and `1e1` are 10, and `10.001` is refused.
- Nothing is trimmed, and case matters in headers and codes. A line of spaces or commas isn't empty.
- Empty lines may come before the header. A promotions.csv may have only its header, but not less.
- Only the first fault is named, going through rates.csv, prices.csv and promotions.csv in that order.
- An item is on sale, and so needs a rate, on every day from its launch, even in a promotion.
- A line that repeats the dollar price which already stands isn't a seller's change.
- A promotion may cover days or countries in which its item isn't on sale, and does nothing there.
