// Counts how often each side changed a price, and how often it broke one of the spec's rules. Both
// are judged the same way, by the tags that they showed.
import unicode
import ./differences
import ./endings { Endings }
import ./money { Price, Tag }
import ./shadow { Day, History }

data Tally {
  changes: Int = 0,
  rate_changes: Int = 0,
  bad_endings: Int = 0,
  promotion_changes: Int = 0,
  false_formers: Int = 0,
}

fn Tally.add(edit self, endings: Endings, days: [Day], tag_of: fn(Day) -> Tag) {
  var offered = Set<Price>()
  for at, day in days {
    tag = tag_of(day)
    if not endings.allows(tag.price) { @bad_endings += 1 }
    if tag.former is some(former) and not offered.has(former) { @false_formers += 1 }
    offered.add(tag.price)

    if at == 0 or tag.price == tag_of(days[at - 1]).price { continue }
    @changes += 1
    if differences.seller_changed(days, at) { continue }
    @rate_changes += 1
    if day.quote.terms.percent_off is not none { @promotion_changes += 1 }
  }
}

fn row(label: Str, old_count: Int, new_count: Int) -> List<Text> {
  ["  {label}", old_count.with_commas(), new_count.with_commas()]
}

pub fn text(histories: [History]) -> Text {
  var old_side = Tally {}, new_side = Tally {}, total = 0, differing = 0
  for history in histories {
    endings = history.country.endings()
    old_side.add(endings, history.days, day => day.old_tag)
    new_side.add(endings, history.days, day => day.shelf.tag)
    for day in history.days {
      total += 1
      if differences.differs(day) { differing += 1 }
    }
  }

  rows: List<List<Text>> = [
    ["", "old", "new"],
    row("price changes", old_side.changes, new_side.changes),
    row("  from rates alone", old_side.rate_changes, new_side.rate_changes),
    row(
      "  from rates alone, during a promotion",
      old_side.promotion_changes,
      new_side.promotion_changes,
    ),
    row(
      "daily prices with an ending that isn't allowed",
      old_side.bad_endings,
      new_side.bad_endings,
    ),
    row(
      "daily prices whose \"was\" had never been offered",
      old_side.false_formers,
      new_side.false_formers,
    ),
  ]
  heading = "{differing.with_commas()} of {total.with_commas()} daily prices differ."
  "{heading}\n{unicode.format_table(rows, [:left, :right, :right])}"
}
