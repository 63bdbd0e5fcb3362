// Facts that the proof of `Policy.shelves` needs.
part of repricing

// Adding a day's shelf changes nothing that the rules say about the days before it.
proof fn past_is_settled(
  policy: Policy,
  endings: Endings,
  quotes: [Quote],
  before: [Shelf],
  after: [Shelf],
) {
  require before.size < after.size <= quotes.size
  require every day, shelf in before { after[day] == shelf }

  claim every day in 0..before.size {
    is_anchored(endings, quotes, after, day) == is_anchored(endings, quotes, before, day)
  }

  claim every day in 1..before.size + 1 {
    policy.has_rested(after, day) == policy.has_rested(before, day)
  }

  claim every day in 0..before.size {
    every set_on in 0..day + 1 {
      is_last_use_of_rate(after, set_on, day) == is_last_use_of_rate(before, set_on, day)
    }
  }
}

// Rounding to an ending never reverses the order of two amounts, before or after a discount.
proof fn prices_keep_order(endings: Endings, a: Amount, b: Amount, terms: Terms) {
  claim if a <= b { endings.nearest(a) <= endings.nearest(b) }
  claim if a >= b { endings.nearest(a) >= endings.nearest(b) }
  claim if a <= b and terms.percent_off is some(percent_off) {
    sale_price(endings, endings.nearest(a), percent_off)
      <= sale_price(endings, endings.nearest(b), percent_off)
  }
}
