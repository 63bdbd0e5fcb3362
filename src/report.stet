// Writes each difference as a table of the changes that led to it.
import unicode
import ./differences { Difference }
import ./money { Currency, Tag }
import ./repricing { Percent, Reason, Terms }
import ./shadow { Day, History }

fn tag_text(currency: Currency, tag: Tag) -> Text {
  price = currency.format(tag.price)
  if tag.former is some(former) { "{price} (was {currency.format(former)})" } else { price }
}

// This is the drift that the day's decision saw. It's rounded toward zero, so that one which is
// just short of the threshold doesn't seem to have reached it.
fn drift_text(days: [Day], at: Size) -> Text {
  if at == 0 or days[at].shelf.reason is :new_dollar_price | :new_dollar_price_in_promotion {
    return ""
  }

  anchor = days[at - 1].shelf.anchor
  hundredths = (days[at].quote.converted - anchor) * 10_000 / anchor
  if hundredths > 0 { "+{Percent.units(hundredths)}%" } else { "{Percent.units(hundredths)}%" }
}

// Says what the seller did, given the terms of the day before unless this is the launch.
fn seller_notes(before: Terms?, terms: Terms) -> List<Text> {
  var notes = List<Text>()
  dollars = money.format_dollars(terms.cents)
  if before is none {
    notes.push("launched at {dollars}")
  } else if before?.cents != terms.cents {
    notes.push("seller's price is now {dollars}")
  }

  if before?.percent_off != terms.percent_off {
    notes.push(
      if terms.percent_off is some(percent) { "{percent}% off begins" } else { "promotion ends" }
    )
  }

  notes
}

table new_side_note(reason: Reason) -> Str? {
  :launched or :new_dollar_price => none
  :new_dollar_price_in_promotion => "new kept the promotion's rate"
  :promotion_changed             => "new ignored the drift"
  :drift_earned                  => "new followed a lasting drift"
  :frozen                        => "new held (promotion)"
  :small_drift                   => "new held (small drift)"
  :unconfirmed                   => "new held (drift hasn't lasted)"
  :resting                       => "new held (changed too recently)"
  :same_ending                   => "new held (rounds to the same price)"
}

fn explanation(days: [Day], at: Size) -> Text {
  day = days[at]
  var notes = seller_notes(if at == 0 { none } else { days[at - 1].quote.terms }, day.quote.terms)
  if not differences.old_changed(days, at) {
    notes.push("old held")
  } else if notes.is_empty() {
    notes.push("old followed the rate")
  } else if day.shelf.reason.uses_rate() and day.old_tag.price != day.shelf.tag.price {
    notes.push("rounded differently")
  }

  if new_side_note(day.shelf.reason) is some(note) { notes.push(note) }
  notes.join("; ")
}

fn row(currency: Currency, days: [Day], at: Size) -> List<Text> {
  day = days[at]
  [
    "  {day.date}",
    currency.format(day.quote.converted),
    drift_text(days, at),
    tag_text(currency, day.old_tag),
    if differences.differs(day) { "≠" } else { "=" },
    tag_text(currency, day.shelf.tag),
    explanation(days, at),
  ]
}

pub fn difference_text(history: History, difference: Difference) -> Text {
  // Every cause has a row, written from this history in its country's currency.
  claim before unicode.format_table(rows, _) {
    every at in difference.causes(history.days) {
      rows.has(row(history.country.currency, history.days, at))
    }
  }

  days = history.days
  currency = history.country.currency
  length = (difference.last - difference.first + 1).with_noun("day", "days")
  heading = "{history.item.title} in {history.country.title} ({currency.code}): differs for {length}, {days[difference.first].date} to {days[difference.last].date}"

  // The table ends on the day that the two agree again, or else on the last day there is.
  var shown = difference.causes(days)
  shown.push_unique(min(difference.last + 1, days.size - 1))

  var rows: List<List<Text>> = [["  date", "converted", "drift", "old", "", "new", "why"]]
  for at in shown { rows.push(row(currency, days, at)) }
  "{heading}\n{unicode.format_table(rows, [:left, :right, :right, :right, :left, :left])}"
}
