# Notes

## Open questions
- **Do the spec's three rules bind the old module too?** They're taken to bind the new prices. The
  old module is what's being replaced, so its prices are shown as it gave them, and the days on which
  it broke a rule are counted.
- **May a seller change a price during a promotion?** The spec freezes only rate movements, so yes.
  Python converts the new dollar price at the frozen rate. At that day's rate, a seller's cut could
  raise the price.
- **May rounding deepen a discount without limit?** A sale price is rounded down, so that shoppers
  get at least what was promised. On a cheap item that costs the seller a lot: 25% off a notebook in
  Kuwait takes 1.950 to 1.250, which is 36% off. The alternative is the nearest ending, 1.500.
- **Should a promotion's end restart the rest?** It does, so Brazil's devaluation of 18 November
  reaches the shelf on 15 December. The alternative is to count the rest from the regular price's
  last change.
- **How recent must a former price be?** The spec asks only that it was really offered. It's the
  last price that the shelf had outside a promotion, however briefly. With `--seed 10`, the kettle
  in Brazil rises on 14 November, and that one day's price is the sale's "was". Some countries ask
  for more, such as the lowest price of the last 30 days.
- **How far back do the changes that led to a difference go?** To the ones that set the prices which
  last agreed: the old side's last change, and the new side's last use of the rate. Older changes
  affected when those came, but aren't listed. So a table's first row can say "changed too recently"
  of a change that it doesn't show. The alternative is to list every change since the launch.

## Rules that must always hold
1. Every price is a whole, positive number of the currency's smallest unit, with an ending that its
   country allows.
2. During a promotion, exchange rates alone never change my price.
3. A "was" price is one that I could really have paid for that item in my country, and it's higher
   than today's.
4. Prices hold still: a rate changes one only when the drift is large enough, has lasted long
   enough, and the price has rested since its last change.
5. Prices don't get stuck: a drift that has earned a change gets it.
6. The report leaves out no day on which the two prices differ, and no change that led to it.
7. The reason that the report gives for changing or holding a new price is the true one.
8. A seller's cut never raises that day's regular price, and a seller's rise never lowers it, in a
   promotion or out of one.

## Other rules
- A price differs if either the price or its "was" does.
- When a promotion starts or ends, the report names the drift only if that day's rate would give
  another regular price. Otherwise it puts a difference down to rounding.
- An amount halfway between two endings goes to the lower one.
- A drift exactly at the threshold counts. The drift that's printed is rounded toward zero, and
  is left blank if the price was set from an amount of zero.
- A launch, and a promotion's start or end, restart the rest like any other change of price. So a
  promotion ends at the frozen regular price, and the rate has to wait its turn after that.
- Days during a promotion or a rest count toward a drift's lasting. Days before the seller's latest
  change of dollar price don't.
- A drift that rounds to the same price changes nothing, and goes on adding up.
- An item that's launched during a promotion has no "was" until it has been offered without one.
- The old module has one ending for each currency, so it gives Finland the German .99 all year.
