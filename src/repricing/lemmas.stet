// Facts that the proof of `Policy.shelves` needs.
part of repricing

proof fn nearest_keeps_order(endings: Endings, low: Amount, high: Amount) {
  require low <= high
  claim endings.nearest(low) <= endings.nearest(high)
}

proof fn sale_keeps_order(endings: Endings, low: Price, high: Price, percent_off: PercentOff) {
  require low <= high
  claim sale_price(endings, low, percent_off) <= sale_price(endings, high, percent_off)
}
