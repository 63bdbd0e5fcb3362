// Lists the changes that a shop has to make to its shelf, to show the new prices.
import time { Date }
import ./differences
import ./markets { Country }
import ./money { Tag }
import ./shadow { History }

// From this date, the item shows this tag in this country.
pub data Line { date: Date, item: Text, country: Country, tag: Tag }

// Returns a line for the launch, and for each day on which the new price or its "was" changes.
fn changes(history: History) -> List<Line> {
  claim every line in result { is_tag_change(history, line) }
  claim every at in 0..history.days.size {
    any line in result { is_in_force(history, line, at) }
  }

  claim if result.last() is some(line) { is_in_force(history, line, history.days.size - 1) }

  var lines = List<Line>()
  for at, day in history.days {
    invariant if lines.last() is some(line) { is_in_force(history, line, at - 1) } else { at == 0 }

    if differences.new_changed(history.days, at) {
      lines.push(Line {
        date: day.date,
        item: history.item.name,
        country: history.country,
        tag: day.shelf.tag,
      })
    }
  }

  lines
}

// The sort is stable, so the lines of one date keep the order of the histories.
fn by_date(lines: [Line]) -> List<Line> {
  claim is_by_date(result) and result.size == lines.size
  claim every line in lines { result.has(line) }
  claim every line in result { lines.has(line) }

  lines.sorted_by(line => line.date.day_number())
}

pub fn all_changes(histories: [History]) -> List<Line> {
  proved require are_apart(histories), every history in histories { history.is_in_order() }

  // **The shelf is the report.** A shop that applies the lines in order shows each day's new tag.
  claim every history in histories {
    every day in history.days { shown(result, history, day.date) == day.shelf.tag }
  }

  claim every line in result {
    any history in histories { is_tag_change(history, line) }
  }

  claim is_by_date(result)

  var found = List<Line>()
  for index, history in histories {
    invariant every line in found {
      any owner in histories { is_tag_change(owner, line) }
    }

    invariant every done in histories[..index] {
      every at in 0..done.days.size {
        any line in found { is_in_force(done, line, at) }
      }
    }

    found.append(changes(history))
  }

  lines = by_date(found)
  prove every history in histories {
    every at, day in history.days { shown(lines, history, day.date) == day.shelf.tag }
  } by {
    line_in_force_is_shown(lines, histories, history, at)
  }

  lines
}

// Returns the price list for the day that the histories end on.
pub fn latest_changes(histories: [History]) -> List<Line> {
  proved require are_apart(histories), every history in histories { history.is_in_order() }

  claim result.size == histories.count(history => not history.days.is_empty())
  claim every history in histories {
    if history.days.last() is some(day) { shown(result, history, day.date) == day.shelf.tag }
  }

  claim every line in result {
    any history in histories { is_in_force(history, line, history.days.size - 1) }
  }

  claim is_by_date(result)

  var latest = List<Line>()
  for at, history in histories {
    invariant every done in histories[..at] {
      done.days.is_empty() or any line in latest { is_in_force(done, line, done.days.size - 1) }
    }

    invariant latest.size == histories[..at].count(done => not done.days.is_empty())
    invariant every line in latest {
      any owner in histories { is_in_force(owner, line, owner.days.size - 1) }
    }

    if changes(history).last() is some(line) { latest.push(line) }
  }

  lines = by_date(latest)
  prove every history in histories {
    if history.days.last() is some(day) { shown(lines, history, day.date) == day.shelf.tag }
  } by {
    if not history.days.is_empty() {
      line_in_force_is_shown(lines, histories, history, history.days.size - 1)
    }
  }

  lines
}

// No cell can hold a comma, a quote or a line break, so none needs quotes.
fn row(line: Line) -> Text {
  currency = line.country.currency
  price = currency.format_plain(line.tag.price)
  was = if line.tag.former is some(former) { currency.format_plain(former) } else { "" }
  "{line.date},{line.item},{line.country.name},{currency.code},{price},{was}"
}

pub fn text(lines: [Line]) -> Text {
  var csv = "date,item,country,currency,price,was"
  for line in lines { csv.add("\n{row(line)}") }
  csv
}

spec fn is_by_date(lines: [Line]) -> Bool {
  every at, line in lines {
    every earlier in 0..at { lines[earlier].date.day_number() <= line.date.day_number() }
  }
}

spec fn Line.is_for(self, history: History) -> Bool {
  @item == history.item.name and @country == history.country
}

// What's on the shelf for this history's item and country, once the lines through `today` are
// applied.
spec fn shown(lines: [Line], history: History, today: Date) -> Tag? {
  at = try lines.find_last_where(
    line => line.is_for(history) and line.date.day_number() <= today.day_number()
  )
  lines[at].tag
}

pub spec fn are_apart(histories: [History]) -> Bool {
  every at, history in histories {
    every earlier in 0..at {
      histories[earlier].item.name != history.item.name
        or histories[earlier].country != history.country
    }
  }
}

spec fn is_tag_change_on(history: History, line: Line, at: Int) -> Bool {
  days = history.days
  line.is_for(history)
    and line.date == days[at].date
    and line.tag == days[at].shelf.tag
    and (at == 0 or line.tag != days[at - 1].shelf.tag)
}

spec fn is_tag_change(history: History, line: Line) -> Bool {
  any at in 0..history.days.size { is_tag_change_on(history, line, at) }
}

// Is this line the history's latest change as of the day `today`?
spec fn is_in_force(history: History, line: Line, today: Int) -> Bool {
  any at in 0..today + 1 {
    is_tag_change_on(history, line, at)
      and every later in at..today + 1 { history.days[later].shelf.tag == line.tag }
  }
}

proof fn line_in_force_is_shown(lines: [Line], histories: [History], history: History, at: Int) {
  require 0 <= at < history.days.size, history.is_in_order(), is_by_date(lines)
  require are_apart(histories), histories.has(history)
  require every line in lines {
    any owner in histories { is_tag_change(owner, line) }
  }

  require any line in lines { is_in_force(history, line, at) }

  claim shown(lines, history, history.days[at].date) == history.days[at].shelf.tag

  prove every line in lines {
    if line.is_for(history) { is_tag_change(history, line) }
  }
}
