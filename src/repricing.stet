// The new decision to reprice, for one item in one country. It takes amounts that Python has
// already converted, and counts days from the item's launch.
import ./endings { Endings }
import ./money { Amount, Cents, Price, Tag }

pub type Percent = Decimal(2)
pub type Threshold = Percent where 0 <= it <= 100
pub type WaitDays = Int where it >= 1

pub data Policy {
  threshold: Threshold = 3,    // How far the converted amount has to drift.
  confirm_days: WaitDays = 5,  // For how many days in a row, on the same side.
  rest_days: WaitDays = 14,    // How long after the price's last change.
}

// What the seller has chosen.
pub data Terms { cents: Cents }

// One day's terms, and the seller's price converted at that day's rate.
pub data Quote { terms: Terms, converted: Amount }

pub type Reason =
  | launched
  | new_dollar_price
  | drift_earned
  | small_drift
  | unconfirmed
  | resting
  | same_ending

// One day's price, why it was chosen, and what the next day's decision has to remember.
pub data Shelf {
  tag: Tag,
  reason: Reason,
  // The converted amount that the price was set from. Drift is measured from here and not from the
  // price, so that rounding to an ending never counts as drift.
  anchor: Amount,
  changed_on: Size,
}

type Drift = up | down | small

fn Policy.drift(self, anchor: Amount, converted: Amount) -> Drift {
  is_large = (converted - anchor).abs() * 10_000 >= anchor * @threshold.units
  if converted == anchor or not is_large {
    :small
  } else if converted > anchor {
    :up
  } else {
    :down
  }
}

// Has the drift been on the same side for long enough? Today's quote is the last.
fn Policy.is_confirmed(self, anchor: Amount, quotes: [Quote], drift: Drift) -> Bool {
  quotes.size >= @confirm_days
    and quotes.last_items(@confirm_days).all(quote => @drift(anchor, quote.converted) == drift)
}

// Says why today's price changes or holds. The quotes run from the launch through today.
fn Policy.reason(self, endings: Endings, yesterday: Shelf, quotes: [Quote]) -> Reason {
  require quotes.size >= 2

  today = quotes.size - 1
  quote = quotes[today]
  if quote.terms.cents != quotes[today - 1].terms.cents { return :new_dollar_price }

  drift = @drift(yesterday.anchor, quote.converted)
  if drift == :small { return :small_drift }
  if not @is_confirmed(yesterday.anchor, quotes, drift) { return :unconfirmed }
  if today - yesterday.changed_on < @rest_days { return :resting }
  if endings.nearest(quote.converted) == yesterday.tag.price { return :same_ending }
  :drift_earned
}

fn launch(endings: Endings, quote: Quote) -> Shelf {
  tag = Tag { price: endings.nearest(quote.converted) }
  Shelf { tag, reason: :launched, anchor: quote.converted, changed_on: 0 }
}

fn Policy.next_shelf(self, endings: Endings, yesterday: Shelf, quotes: [Quote]) -> Shelf {
  require quotes.size >= 2

  today = quotes.size - 1
  quote = quotes[today]
  var shelf = Shelf { ..yesterday, reason: @reason(endings, yesterday, quotes) }
  if shelf.reason is :new_dollar_price | :drift_earned {
    shelf.anchor = quote.converted
    shelf.tag = Tag { price: endings.nearest(quote.converted) }
  }

  if shelf.tag.price != yesterday.tag.price { shelf.changed_on = today }
  shelf
}

// Returns the shelf on each day, given the quote for each day.
pub fn Policy.shelves(self, endings: Endings, quotes: [Quote]) -> List<Shelf> {
  claim result.size == quotes.size
  claim every shelf in result { endings.allows(shelf.tag.price) }

  var shelves = List<Shelf>()
  for today, quote in quotes {
    shelf = if today == 0 {
      launch(endings, quote)
    } else {
      @next_shelf(endings, shelves[today - 1], quotes[..today + 1])
    }

    shelves.push(shelf)
  }

  shelves
}
