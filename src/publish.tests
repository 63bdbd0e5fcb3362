import ./money { Cents, PercentOff }
import ./repricing { Policy }
import ./samples { history_of, input, year_history }
import ./shadow { Input }
import ./year { Item }

// The days begin on 1 January, and a dollar always buys one unit.
fn history_at_par(item: Item, country: Country, days: [(Cents, PercentOff?)]) -> History {
  var inputs = List<Input>()
  for at, (cents, percent_off) in days { inputs.push(input(at + 1, 1_000_000, cents, percent_off)) }
  history_of(inputs, Policy {}, item, country)
}

test "the header is printed even if nothing has launched" {
  histories = [history_at_par(:kettle, :de, [])]
  expect text(all_changes(histories)) == "date,item,country,currency,price,was"
  expect text(latest_changes(histories)) == "date,item,country,currency,price,was"
}

test "a change of the former price alone has a line, and a seller's that moves nothing has none" {
  history =
    history_at_par(:kettle, :de, [(200_000, none), (200_001, none), (200_001, 20), (160_000, none)])
  expect all_changes([history]).map(line => row(line)) == [
    "2027-01-01,kettle,de,EUR,1999.99,",
    "2027-01-03,kettle,de,EUR,1599.99,1999.99",
    "2027-01-04,kettle,de,EUR,1599.99,",
  ]
}

test "lines go by date, and then in the order of the histories" {
  histories = [
    history_at_par(:kettle, :de, [(1000, none), (1000, none), (2000, none)]),
    history_at_par(:bicycle, :de, [(1000, none), (3000, none), (3000, none)]),
    history_at_par(:bicycle, :ch, [(1000, none), (4000, none), (4000, none)]),
  ]
  latest: List<Text> = [
    "2027-01-02,bicycle,de,EUR,29.99,",
    "2027-01-02,bicycle,ch,CHF,39.90,",
    "2027-01-03,kettle,de,EUR,19.99,",
  ]
  launches: List<Text> = [
    "2027-01-01,kettle,de,EUR,9.99,",
    "2027-01-01,bicycle,de,EUR,9.99,",
    "2027-01-01,bicycle,ch,CHF,9.90,",
  ]
  expect all_changes(histories).map(line => row(line)) == launches + latest
  expect latest_changes(histories).map(line => row(line)) == latest
}

test "a shelf that follows the lines shows each day's new tag" (
  seed: Int,
  policy: Policy,
  item: Item,
) {
  histories = [Country.jp, Country.kw].map(country => year_history(seed, policy, item, country))
  lines = all_changes(histories)
  var shelf = Map<Country, Tag>(), applied = 0
  for today in year.date(1, 1).through(year.date(12, 31)) {
    while lines.get(applied) is some(line) and line.date == today {
      shelf[line.country] = line.tag
      applied += 1
    }

    for history in histories {
      expect shelf.get(history.country)
        == history.days.first_where(day => day.date == today)?.shelf.tag
    }
  }

  expect applied == lines.size
}
