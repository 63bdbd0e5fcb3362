// The new decision to reprice, for one item in one country. It leaves all conversion to Python, and
// counts days from the item's launch.
import ./endings { Endings }
import ./legacy { Legacy }
import ./money { Amount, Cents, PercentOff, Price, Rate, Tag }

part repricing/rules, repricing/lemmas

pub type Percent = Decimal(2)
pub type Threshold = Percent where 0 <= it <= 100
pub type WaitDays = Int where it >= 1

pub const default_threshold: Threshold = 3
pub const default_confirm_days = 5
pub const default_rest_days = 14

// A promotion's low is the lowest price in this many days before it.
pub const low_days = 30

pub data Policy {
  threshold: Threshold = default_threshold,       // How far the converted amount has to drift.
  confirm_days: WaitDays = default_confirm_days,  // For how many days in a row, on the same side.
  rest_days: WaitDays = default_rest_days,        // How long after the regular price last changed.
  jump: Threshold? = none,                        // How far it has to drift to skip both waits.
}

// What the seller has chosen.
pub data Terms { cents: Cents, percent_off: PercentOff? = none }

// One day's terms, and the seller's price converted at that day's rate.
pub data Quote { terms: Terms, rate: Rate, converted: Amount }

pub type Reason =
  | launched
  | new_dollar_price
  | new_dollar_price_at_last_rate  // The day's rate would have moved the price the wrong way.
  | new_dollar_price_in_promotion
  | promotion_changed  // A discount began, changed or ended, and the regular price held.
  | drift_earned
  | jumped
  | frozen
  | small_drift
  | unconfirmed
  | resting
  | same_ending

// Is the price before any discount set from this day's rate?
pub fn Reason.uses_rate(self) -> Bool {
  self is :launched | :new_dollar_price | :drift_earned | :jumped
}

pub fn Reason.is_new_dollar_price(self) -> Bool {
  self is :new_dollar_price | :new_dollar_price_at_last_rate | :new_dollar_price_in_promotion
}

// One day's price, why it was chosen, and what the next day's decision has to remember.
pub data Shelf {
  tag: Tag,
  reason: Reason,
  // The price before any discount.
  regular: Price,
  // The converted amount that `regular` was set from. Drift is measured from here and not from the
  // price, so that rounding to an ending never counts as drift.
  anchor: Amount,
  // The rate that `anchor` was converted at, which a promotion freezes.
  rate: Rate,
  // The low of today's promotion, even if it isn't shown. It's none outside a promotion, and in one
  // that has run since the launch.
  low: Price?,
  // The day that `regular` was launched or last changed, which the rest runs from.
  changed_on: Size,
}

type Drift = up | down | small

fn Drift.measure(anchor: Amount, converted: Amount, threshold: Threshold) -> Drift {
  is_large = (converted - anchor).abs() * 10_000 >= anchor * threshold.units
  if converted == anchor or not is_large {
    :small
  } else if converted > anchor {
    :up
  } else {
    :down
  }
}

// Has the drift been on the same side for long enough? Today's quote is the last. Days at another
// dollar price don't count, since their gap from the anchor isn't the rate's doing.
fn Policy.is_confirmed(self, anchor: Amount, quotes: [Quote], cents: Cents, drift: Drift) -> Bool {
  claim result
    == (quotes.size >= @confirm_days and every at in quotes.size - @confirm_days..quotes.size {
      quotes[at].terms.cents == cents
        and Drift.measure(anchor, quotes[at].converted, @threshold) == drift
    })

  quotes.size >= @confirm_days
    and quotes.last_items(@confirm_days).all(
      quote => quote.terms.cents == cents
        and Drift.measure(anchor, quote.converted, @threshold) == drift
    )
}

// Says whether today's drift is due to be followed, or else what it's waiting for.
fn Policy.drift_reason(self, yesterday: Shelf, quotes: [Quote]) -> Reason {
  require quotes.size >= 2

  claim (result is :resting | :drift_earned | :jumped)
    == (@has_lasted(yesterday.anchor, quotes, quotes.size - 1)
      or @is_jump(yesterday.anchor, quotes[quotes.size - 1].converted))

  today = quotes.size - 1
  quote = quotes[today]
  drift = Drift.measure(yesterday.anchor, quote.converted, @threshold)
  if @jump is some(jump) and Drift.measure(yesterday.anchor, quote.converted, jump) != :small {
    :jumped
  } else if drift == :small {
    :small_drift
  } else if not @is_confirmed(yesterday.anchor, quotes, quote.terms.cents, drift) {
    :unconfirmed
  } else if today - yesterday.changed_on < @rest_days {
    :resting
  } else {
    :drift_earned
  }
}

// Says which rate a new dollar price is converted at. `before` is the one that it replaces.
fn seller_reason(endings: Endings, yesterday: Shelf, before: Cents, quote: Quote) -> Reason {
  if quote.terms.percent_off is not none { return :new_dollar_price_in_promotion }

  is_cut = quote.terms.cents < before
  fresh = endings.nearest(quote.converted)
  is_wrong_way = if is_cut { fresh > yesterday.regular } else { fresh < yesterday.regular }
  if is_wrong_way { :new_dollar_price_at_last_rate } else { :new_dollar_price }
}

// Says why today's price changes or holds. The quotes run from the launch through today.
fn Policy.reason(self, endings: Endings, yesterday: Shelf, quotes: [Quote]) -> Reason {
  require quotes.size >= 2

  quote = quotes[quotes.size - 1]
  before = quotes[quotes.size - 2].terms
  if quote.terms.cents != before.cents {
    return seller_reason(endings, yesterday, before.cents, quote)
  }

  discount_changed = quote.terms.percent_off != before.percent_off
  if quote.terms.percent_off is not none {
    return if discount_changed { :promotion_changed } else { :frozen }
  }

  // With no discount, the rate may move the price, even on the first day after a promotion.
  drift_reason = @drift_reason(yesterday, quotes)
  is_due = drift_reason is :jumped | :drift_earned
  if is_due and endings.nearest(quote.converted) != yesterday.regular { return drift_reason }
  if discount_changed { return :promotion_changed }
  if is_due { :same_ending } else { drift_reason }
}

// A discount is rounded down to an ending, so that shoppers get at least what was promised.
fn sale_price(endings: Endings, regular: Price, percent_off: PercentOff) -> Price {
  // Shoppers get less only if there's no lower price to give them, and they never pay more.
  claim result * 100 <= regular * (100 - percent_off) or every other: Price {
    if endings.allows(other) { result <= other }
  }

  claim if endings.allows(regular) { result <= regular }

  // The seller gives up no more than it takes to reach an ending.
  claim every other: Price {
    if endings.allows(other) and other * 100 <= regular * (100 - percent_off) { other <= result }
  }

  endings.round_down(regular * (100 - percent_off) / 100)
}

// Converts the seller's price at the anchor's rate, as it goes `from` yesterday's `to` today's. At
// today's rate, a cut could raise the price, and a rise could lower it.
fn Shelf.at_held_rate(self, currency: Str, from: Cents, to: Cents) -> Amount {
  if to == from { return @anchor }

  amount = Legacy.convert(to, @rate, currency)
  if to < from and amount > @anchor { panic("at one rate, fewer dollars never convert to more") }
  if to > from and amount < @anchor { panic("at one rate, more dollars never convert to less") }
  amount
}

// Returns today's low, given the shelves through yesterday. It's found on a promotion's first day,
// and stands for as long as there's any discount.
fn next_low(shelves: [Shelf], yesterday: Terms, today: Terms) -> Price? {
  require shelves.size >= 1

  if today.percent_off is none { return none }
  if yesterday.percent_off is not none { return shelves[shelves.size - 1].low }
  lowest_recent_price(shelves)
}

fn lowest_recent_price(shelves: [Shelf]) -> Price? {
  claim is_low_before(result, shelves, shelves.size)

  shelves.last_items(low_days).map(shelf => shelf.tag.price).min()
}

fn tag_for(endings: Endings, terms: Terms, regular: Price, low: Price?) -> Tag {
  percent_off = terms.percent_off else return Tag { price: regular }
  price = sale_price(endings, regular, percent_off)
  Tag { price, former: if low is some(former) and former > price { former } else { none } }
}

fn launch(endings: Endings, quote: Quote) -> Shelf {
  regular = endings.nearest(quote.converted)
  Shelf {
    tag: tag_for(endings, quote.terms, regular, none),
    reason: :launched,
    regular,
    anchor: quote.converted,
    rate: quote.rate,
    low: none,
    changed_on: 0,
  }
}

// `held` is today's dollar price, converted at the rate of yesterday's shelf.
fn Policy.next_shelf(
  self,
  endings: Endings,
  yesterday: Shelf,
  quotes: [Quote],
  held: Amount,
  low: Price?,
) -> Shelf {
  require quotes.size >= 2

  today = quotes.size - 1
  quote = quotes[today]
  reason = @reason(endings, yesterday, quotes)
  (anchor, rate) = if reason.uses_rate() {
    (quote.converted, quote.rate)
  } else {
    (held, yesterday.rate)
  }

  regular = endings.nearest(anchor)
  tag = tag_for(endings, quote.terms, regular, low)
  changed_on = if regular == yesterday.regular { yesterday.changed_on } else { today }
  Shelf { tag, reason, regular, anchor, rate, low, changed_on }
}

// Returns the shelf on each day, given the quote for each day. repricing/rules.stet says what each
// claim means.
pub fn Policy.shelves(self, endings: Endings, currency: Str, quotes: [Quote]) -> List<Shelf> {
  claim result.size == quotes.size

  // Where a price comes from.
  claim every shelf in result { endings.allows(shelf.tag.price) }
  claim every day, shelf in result { is_priced_from_regular(endings, quotes[day].terms, shelf) }
  claim every shelf in result { shelf.regular == endings.nearest(shelf.anchor) }
  claim every day in 0..result.size { is_anchored(endings, quotes, result, day) }
  claim every day in 0..result.size { is_converted_by_python(currency, quotes, result, day) }

  // Promotions.
  claim every day in 1..result.size { promotion_freezes_tag(quotes, result, day) }
  claim every day in 1..result.size { promotion_freezes_regular(quotes, result, day) }
  claim every day in 0..result.size { has_true_low(quotes, result, day) }
  claim every shelf in result { shows_low(shelf) }

  // A seller's changes.
  claim every day in 1..result.size { goes_sellers_way(quotes, result, day) }
  claim every day in 1..result.size { cut_never_raises_sale_price(quotes, result, day) }

  // Drift.
  claim every day in 1..result.size { @moves_exactly_when_due(endings, quotes, result, day) }
  claim every day in 1..result.size { @is_never_a_jump_behind(endings, quotes, result, day) }
  claim every day in 1..result.size { @rests_unless_it_jumps(quotes, result, day) }

  // Reasons.
  claim every day, shelf in result { @is_true_reason(shelf.reason, endings, quotes, result, day) }
  claim every day in 1..result.size { reason_tells_move_from_hold(quotes, result, day) }

  var shelves = List<Shelf>()
  for today, quote in quotes {
    invariant shelves.size == today
    invariant if today > 0 {
      is_last_regular_change(shelves[today - 1].changed_on, shelves)
    }

    invariant every shelf in shelves { endings.allows(shelf.tag.price) and shows_low(shelf) }
    invariant every day, shelf in shelves {
      is_priced_from_regular(endings, quotes[day].terms, shelf)
    }

    invariant every shelf in shelves { shelf.regular == endings.nearest(shelf.anchor) }
    invariant every day in 0..today { is_anchored(endings, quotes, shelves, day) }
    invariant every day in 0..today { is_converted_by_python(currency, quotes, shelves, day) }
    invariant every day in 1..today { promotion_freezes_tag(quotes, shelves, day) }
    invariant every day in 0..today { has_true_low(quotes, shelves, day) }
    invariant every day in 1..today { @moves_exactly_when_due(endings, quotes, shelves, day) }
    invariant every day, shelf in shelves {
      @is_true_reason(shelf.reason, endings, quotes, shelves, day)
    }

    shelf = if today == 0 {
      launch(endings, quote)
    } else {
      yesterday = shelves[today - 1]
      held = yesterday.at_held_rate(currency, quotes[today - 1].terms.cents, quote.terms.cents)
      proof prices_keep_order(endings, held, yesterday.anchor, quote.terms)
      low = next_low(shelves, quotes[today - 1].terms, quote.terms)
      @next_shelf(endings, yesterday, quotes[..today + 1], held, low)
    }

    prove if today > 0 {
      @has_lasted(shelves[today - 1].anchor, quotes[..today + 1], today)
        == @has_lasted(shelves[today - 1].anchor, quotes, today)
    }

    spec before = shelves
    shelves.push(shelf)
    prove is_anchored(endings, quotes, shelves, today)
    proof past_is_settled(self, endings, quotes, before, shelves)
  }

  shelves
}
