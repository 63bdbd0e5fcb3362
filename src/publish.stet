// Lists the changes that a shop has to make to its shelf, to show the new prices.
import time { Date }
import ./differences
import ./markets { Country }
import ./money { Tag }
import ./shadow { History }

// From this date, the item shows this tag in this country.
pub data Line { date: Date, item: Text, country: Country, tag: Tag }

// Returns a line for the launch, and for each day on which the new price or its "was" changes.
fn changes(history: History) -> List<Line> {
  var lines = List<Line>()
  for at, day in history.days {
    if differences.new_changed(history.days, at) {
      lines.push(Line {
        date: day.date,
        item: history.item.name,
        country: history.country,
        tag: day.shelf.tag,
      })
    }
  }

  lines
}

// The sort is stable, so the lines of one date keep the order of the histories.
fn by_date(lines: [Line]) -> List<Line> { lines.sorted_by(line => line.date.day_number()) }

pub fn all_changes(histories: [History]) -> List<Line> {
  by_date(histories.flat_map(history => changes(history)))
}

// Returns the price list for the day that the histories end on.
pub fn latest_changes(histories: [History]) -> List<Line> {
  by_date(histories.filter_map(history => changes(history).last()))
}

// No cell can hold a comma, a quote or a line break, so none needs quotes.
fn row(line: Line) -> Text {
  currency = line.country.currency
  price = currency.format_plain(line.tag.price)
  was = if line.tag.former is some(former) { currency.format_plain(former) } else { "" }
  "{line.date},{line.item},{line.country.name},{currency.code},{price},{was}"
}

pub fn text(lines: [Line]) -> Text {
  var csv = "date,item,country,currency,price,was"
  for line in lines { csv.add("\n{row(line)}") }
  csv
}
