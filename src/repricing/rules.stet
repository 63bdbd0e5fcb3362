// What the claims in repricing.stet mean. These state the rules without the daily decision's own
// code, so that a slip in either one is caught. The rules come first, in the order of the claims,
// and then the terms that they use.
part of repricing

spec fn is_priced_from_regular(endings: Endings, terms: Terms, shelf: Shelf) -> Bool {
  percent_off = terms.percent_off else return shelf.tag == Tag { price: shelf.regular }
  shelf.tag.price == sale_price(endings, shelf.regular, percent_off)
}

// Drift is measured from the amount that the price was set from. In a promotion, that never comes
// from the day's rate.
spec fn is_anchored(endings: Endings, quotes: [Quote], shelves: [Shelf], day: Int) -> Bool {
  shelf = shelves[day]
  quote = quotes[day]
  is_fresh = shelf.anchor == quote.converted and shelf.rate == quote.rate
  if day == 0 { return is_fresh }

  earlier = shelves[day - 1]
  if quote.terms.cents != quotes[day - 1].terms.cents {
    is_wrong_way = is_against_seller(quotes, day, earlier.regular, endings.nearest(quote.converted))
    if quote.terms.percent_off is none and not is_wrong_way {
      is_fresh
    } else {
      shelf.rate == earlier.rate
    }
  } else if is_ordinary(quotes, day) and is_regular_change(shelves, day) {
    is_fresh
  } else {
    shelf.anchor == earlier.anchor and shelf.rate == earlier.rate
  }
}

// The anchor is Python's conversion of the day's dollar price, at the rate that was last used. It's
// either the quote from the day that took that rate, or a later conversion.
spec fn is_converted_by_python(currency: Str, quotes: [Quote], shelves: [Shelf], day: Int) -> Bool {
  shelf = shelves[day]
  cents = quotes[day].terms.cents
  every set_on in 0..day + 1 {
    if is_last_use_of_rate(shelves, set_on, day) {
      quote = quotes[set_on]
      is_quoted = quote.terms.cents == cents and quote.converted == shelf.anchor
      shelf.rate == quote.rate
        and (is_quoted or legacy.was_converted(cents, quote.rate, currency, shelf.anchor))
    }
  }
}

// In a promotion, the tag changes only if the seller changes something.
spec fn promotion_freezes_tag(quotes: [Quote], shelves: [Shelf], day: Int) -> Bool {
  terms = quotes[day].terms
  if terms.percent_off is none or terms != quotes[day - 1].terms { return true }
  shelves[day].tag == shelves[day - 1].tag
}

// A rate can't slip in on the day that a promotion starts or changes, either.
spec fn promotion_freezes_regular(quotes: [Quote], shelves: [Shelf], day: Int) -> Bool {
  terms = quotes[day].terms
  if terms.percent_off is none or terms.cents != quotes[day - 1].terms.cents { return true }
  shelves[day].regular == shelves[day - 1].regular
}

// A promotion's low could have been paid in the 30 days before it, and no lower price could.
pub spec fn has_true_low(quotes: [Quote], shelves: [Shelf], today: Int) -> Bool {
  if quotes[today].terms.percent_off is none { return shelves[today].low is none }
  every start in 0..today + 1 {
    if is_promotion_start(quotes, start, today) {
      is_low_before(shelves[today].low, shelves, start)
    }
  }
}

// The former price is the low, exactly when that's above today's price.
pub spec fn shows_low(shelf: Shelf) -> Bool {
  if shelf.low is some(low) and low > shelf.tag.price {
    shelf.tag.former == low
  } else {
    shelf.tag.former is none
  }
}

// A cut never raises the regular price, and a rise never lowers it.
spec fn goes_sellers_way(quotes: [Quote], shelves: [Shelf], day: Int) -> Bool {
  not is_against_seller(quotes, day, shelves[day - 1].regular, shelves[day].regular)
}

// Whatever the rate does, a seller's cut at the same discount never makes shoppers pay more.
spec fn cut_never_raises_sale_price(quotes: [Quote], shelves: [Shelf], day: Int) -> Bool {
  not is_cut_in_promotion(quotes, day) or shelves[day].tag.price <= shelves[day - 1].tag.price
}

// On an ordinary day, the price follows the rate if the drift has earned that or is a jump, and
// otherwise holds.
spec fn Policy.moves_exactly_when_due(
  self,
  endings: Endings,
  quotes: [Quote],
  shelves: [Shelf],
  day: Int,
) -> Bool {
  if not is_ordinary(quotes, day) { return true }

  anchor = shelves[day - 1].anchor
  has_waited = @has_lasted(anchor, quotes, day) and @has_rested(shelves, day)
  if has_waited or @is_jump(anchor, quotes[day].converted) {
    shelves[day].tag.price == endings.nearest(quotes[day].converted)
  } else {
    shelves[day].tag.price == shelves[day - 1].regular
  }
}

// However long the waits are, no ordinary day's sale is at a price that's a jump out of date.
spec fn Policy.is_never_a_jump_behind(
  self,
  endings: Endings,
  quotes: [Quote],
  shelves: [Shelf],
  day: Int,
) -> Bool {
  if not is_ordinary(quotes, day) { return true }
  shelves[day].tag.price == endings.nearest(quotes[day].converted)
    or not @is_jump(shelves[day].anchor, quotes[day].converted)
}

// The rate alone never moves a regular price that hasn't rested, unless it has really jumped.
spec fn Policy.rests_unless_it_jumps(self, quotes: [Quote], shelves: [Shelf], day: Int) -> Bool {
  if quotes[day].terms.cents != quotes[day - 1].terms.cents { return true }
  not is_regular_change(shelves, day)
    or @has_rested(shelves, day)
    or @is_jump(shelves[day - 1].anchor, quotes[day].converted)
}

// What each reason tells a reader about the day. No two are ever true together.
spec fn Policy.is_true_reason(
  self,
  reason: Reason,
  endings: Endings,
  quotes: [Quote],
  shelves: [Shelf],
  day: Int,
) -> Bool {
  if day == 0 { return reason == :launched }

  terms = quotes[day].terms
  earlier = quotes[day - 1].terms
  anchor = shelves[day - 1].anchor
  is_large = @is_large((quotes[day].converted - anchor).abs(), anchor)
  is_jump = is_ordinary(quotes, day) and @is_jump(anchor, quotes[day].converted)
  has_to_wait = is_ordinary(quotes, day) and not is_jump
  has_lasted = has_to_wait and @has_lasted(anchor, quotes, day)
  fresh = endings.nearest(quotes[day].converted)
  is_same_price = fresh == shelves[day - 1].regular
  is_due = is_jump or (has_lasted and @has_rested(shelves, day))
  is_repriced = terms.cents != earlier.cents and terms.percent_off is none
  is_wrong_way = is_against_seller(quotes, day, shelves[day - 1].regular, fresh)
  match reason {
    :launched => false
    :new_dollar_price => is_repriced and not is_wrong_way
    :new_dollar_price_at_last_rate => is_repriced and is_wrong_way
    :new_dollar_price_in_promotion => terms.cents != earlier.cents and terms.percent_off is not none
    :promotion_changed =>
      terms.cents == earlier.cents and terms != earlier and (is_same_price or not is_due)
    :frozen => terms == earlier and terms.percent_off is not none
    :small_drift => terms == earlier and has_to_wait and not is_large
    :unconfirmed => terms == earlier and has_to_wait and is_large and not has_lasted
    :resting => terms == earlier and has_lasted and not @has_rested(shelves, day)
    :same_ending => terms == earlier and is_due and is_same_price
    :drift_earned => has_lasted and @has_rested(shelves, day) and not is_same_price
    :jumped => is_jump and not is_same_price
  }
}

// A reader who's told that the price held, or that it followed a drift, can believe it.
spec fn reason_tells_move_from_hold(quotes: [Quote], shelves: [Shelf], day: Int) -> Bool {
  if quotes[day].terms.cents != quotes[day - 1].terms.cents { return true }
  is_regular_change(shelves, day) == (shelves[day].reason is :drift_earned | :jumped)
}

spec fn is_cut_in_promotion(quotes: [Quote], day: Int) -> Bool {
  terms = quotes[day].terms
  earlier = quotes[day - 1].terms
  terms.percent_off is not none
    and terms.percent_off == earlier.percent_off
    and terms.cents < earlier.cents
}

// Would this move of the regular price be up on the day of a cut, or down on the day of a rise?
spec fn is_against_seller(quotes: [Quote], day: Int, from: Int, to: Int) -> Bool {
  sellers_move = quotes[day].terms.cents - quotes[day - 1].terms.cents
  (sellers_move < 0 and to > from) or (sellers_move > 0 and to < from)
}

// Is `start` the first day of an unbroken run of discounted days that includes `today`?
pub spec fn is_promotion_start(quotes: [Quote], start: Int, today: Int) -> Bool {
  (start == 0 or quotes[start - 1].terms.percent_off is none)
    and every day in start..today + 1 { quotes[day].terms.percent_off is not none }
}

spec fn is_low_before(low: Price?, shelves: [Shelf], start: Int) -> Bool {
  price = low else return start == 0
  first = max(start - 30, 0)
  was_paid = any day in first..start { shelves[day].tag.price == price }
  was_paid and every day in first..start { shelves[day].tag.price >= price }
}

// Has this day no discount and no new dollar price? It may be the first after a promotion.
spec fn is_ordinary(quotes: [Quote], day: Int) -> Bool {
  quotes[day].terms.percent_off is none and quotes[day].terms.cents == quotes[day - 1].terms.cents
}

spec fn Policy.has_lasted(self, anchor: Int, quotes: [Quote], day: Int) -> Bool {
  first = day + 1 - @confirm_days
  if first < 0 { return false }
  is_up = every at in first..day + 1 { @is_large(quotes[at].converted - anchor, anchor) }
  is_down = every at in first..day + 1 { @is_large(anchor - quotes[at].converted, anchor) }
  is_one_price = every at in first..day + 1 { quotes[at].terms.cents == quotes[day].terms.cents }
  is_one_price and (is_up or is_down)
}

spec fn Policy.is_large(self, gap: Int, anchor: Int) -> Bool {
  gap > 0 and gap * 10_000 >= anchor * @threshold.units
}

spec fn Policy.is_jump(self, anchor: Int, converted: Int) -> Bool {
  jump = @jump else return false
  converted != anchor and (converted - anchor).abs() * 10_000 >= anchor * jump.units
}

spec fn Policy.has_rested(self, shelves: [Shelf], day: Int) -> Bool {
  day >= @rest_days
    and every earlier in day - @rest_days + 1..day { not is_regular_change(shelves, earlier) }
}

// Was the regular price launched or changed on this day? A discount never does either.
spec fn is_regular_change(shelves: [Shelf], day: Int) -> Bool {
  day == 0 or shelves[day].regular != shelves[day - 1].regular
}

spec fn is_last_regular_change(day: Int, shelves: [Shelf]) -> Bool {
  0 <= day < shelves.size
    and is_regular_change(shelves, day)
    and every later in day + 1..shelves.size { not is_regular_change(shelves, later) }
}

pub spec fn is_last_use_of_rate(shelves: [Shelf], day: Int, today: Int) -> Bool {
  shelves[day].reason.uses_rate()
    and every later in day + 1..today + 1 { not shelves[later].reason.uses_rate() }
}
