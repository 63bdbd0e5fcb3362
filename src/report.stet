// Writes each difference as a table of the changes that led to it.
import unicode
import ./differences { Difference }
import ./markets { Country }
import ./money { Currency, Tag }
import ./repricing { Percent, Reason, Terms }
import ./shadow { Day, History }

fn tag_text(currency: Currency, tag: Tag) -> Text {
  price = currency.format(tag.price)
  if tag.former is some(former) { "{price} (was {currency.format(former)})" } else { price }
}

// This is the drift that the day's decision saw. It's rounded toward zero, so that one which is
// just short of the threshold doesn't seem to have reached it.
fn drift_text(days: [Day], at: Size) -> Text {
  proved require at < days.size

  if at == 0 or days[at].shelf.reason.is_new_dollar_price() { return "" }

  anchor = days[at - 1].shelf.anchor
  if anchor == 0 { return "" }  // A move from nothing isn't any percentage.

  hundredths = (days[at].quote.converted - anchor) * 10_000 / anchor
  if hundredths > 0 { "+{Percent.units(hundredths)}%" } else { "{Percent.units(hundredths)}%" }
}

// Says what the seller did, given the terms of the day before unless this is the launch.
fn seller_notes(before: Terms?, terms: Terms) -> List<Text> {
  var notes = List<Text>()
  dollars = money.format_dollars(terms.cents)
  if before is none {
    notes.push("launched at {dollars}")
  } else if before?.cents != terms.cents {
    notes.push("seller's price is now {dollars}")
  }

  if before?.percent_off != terms.percent_off {
    notes.push(
      if terms.percent_off is some(percent) { "{percent}% off begins" } else { "promotion ends" }
    )
  }

  notes
}

// `is_current` is what `is_at_current_rate` says of the day.
table new_side_note(reason: Reason, is_current: Bool) -> Str? {
  :launched or :new_dollar_price | _     => none
  :new_dollar_price_at_last_rate | _     => "new kept its last rate"
  :new_dollar_price_in_promotion | _     => "new kept the promotion's rate"
  :promotion_changed             | true  => none
  :promotion_changed             | false => "new ignored the drift"
  :drift_earned                  | _     => "new followed a lasting drift"
  :jumped                        | _     => "new followed a jump"
  :frozen                        | _     => "new held (promotion)"
  :small_drift                   | _     => "new held (small drift)"
  :unconfirmed                   | _     => "new held (drift hasn't lasted)"
  :resting                       | _     => "new held (changed too recently)"
  :same_ending                   | _     => "new held (rounds to the same price)"
}

// Would this day's rate give the same regular price as the one on the new side's shelf?
fn is_at_current_rate(country: Country, day: Day) -> Bool {
  day.shelf.regular == country.endings().nearest(day.quote.converted)
}

// If both sides answered the seller with prices that are right for the day's rate, only rounding
// can make them show different numbers for the same thing.
fn is_rounding_to_blame(country: Country, days: [Day], at: Size) -> Bool {
  proved require at < days.size

  // The old module always reprices when the discount changes, even to the same tag.
  day = days[at]
  old_repriced = days.get(at - 1)?.quote.terms.percent_off != day.quote.terms.percent_off
    or (differences.seller_changed(days, at) and differences.old_changed(days, at))
  if not old_repriced or not is_at_current_rate(country, day) { return false }
  if day.old_tag.price != day.shelf.tag.price { return true }

  // The old "was" is its regular price, so it can only be compared with a new one that is too.
  day.shelf.tag.former == day.shelf.regular and day.old_tag.former != day.shelf.regular
}

fn old_side_note(days: [Day], at: Size) -> Str? {
  proved require at < days.size

  if not differences.old_changed(days, at) { return "old held" }
  if differences.seller_changed(days, at) { none } else { "old followed the rate" }
}

fn explanation(country: Country, days: [Day], at: Size) -> Text {
  proved require at < days.size

  day = days[at]
  var notes = seller_notes(days.get(at - 1)?.quote.terms, day.quote.terms)
  if old_side_note(days, at) is some(note) { notes.push(note) }
  if is_rounding_to_blame(country, days, at) { notes.push("rounded differently") }
  if new_side_note(day.shelf.reason, is_at_current_rate(country, day)) is some(note) {
    notes.push(note)
  }

  if differences.low_to_explain(days, at) is some(low) {
    notes.push("new {repricing.low_days}-day low is {country.currency.format(low)}")
  }

  notes.join("; ")
}

fn row(country: Country, days: [Day], at: Size) -> List<Text> {
  proved require at < days.size

  currency = country.currency
  day = days[at]
  [
    "  {day.date}",
    currency.format(day.quote.converted),
    drift_text(days, at),
    tag_text(currency, day.old_tag),
    if differences.differs(day) { "≠" } else { "=" },
    tag_text(currency, day.shelf.tag),
    explanation(country, days, at),
  ]
}

pub fn difference_text(history: History, difference: Difference) -> Text {
  proved require difference.first <= difference.last < history.days.size

  // Every cause has a row, written from this history in its country's currency.
  claim before unicode.format_table(rows, _) {
    every at in difference.causes(history.days) { rows.has(row(history.country, history.days, at)) }
  }

  days = history.days
  currency = history.country.currency
  length = (difference.last - difference.first + 1).with_noun("day", "days")
  heading = "{history.item.title} in {history.country.title} ({currency.code}): differs for {length}, {days[difference.first].date} to {days[difference.last].date}"

  // The table ends on the day that the two agree again, or else on the last day there is.
  var shown = difference.causes(days)
  shown.push_unique(min(difference.last + 1, days.size - 1))

  var rows: List<List<Text>> = [["  date", "converted", "drift", "old", "", "new", "why"]]
  for at in shown { rows.push(row(history.country, days, at)) }
  "{heading}\n{unicode.format_table(rows, [:left, :right, :right, :right, :left, :left])}"
}
