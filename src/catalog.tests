import ./repricing { Policy }
import ./samples { history_of }

// There are few days, items and countries, so that lines often tie, touch and overlap.
type EarlyDay = Int where 0 <= it <= 40
type Ware = mug | jug

table Place | country: Country {
  de        | :de
  fi        | :fi
  kw        | :kw
}

type Line =
  | rate(EarlyDay, Place, Rate)
  | price(EarlyDay, Ware, Place?, Cents)
  | promotion(EarlyDay, EarlyDay, Ware?, Place?, PercentOff)

fn Line.start(self) -> Int {
  match self {
    :rate(day, _, _) | :price(day, _, _, _) | :promotion(day, _, _, _, _) => day
  }
}

fn catalog_of(lines: [Line]) -> Catalog {
  var catalog = Catalog { rates: Map(), prices: Map(), promotions: Map() }
  for line in lines {
    match line {
      :rate(day, place, rate) => catalog.rates[(day, place.country.currency)] = rate
      :price(day, ware, place, cents) => {
        edit prices = catalog.prices.get_or_insert(ware.name, Map())
        prices[(day, place?.country)] = cents
      }
      :promotion(first, last, ware, place, percent_off) => {
        item = ware.map(named => "{named.name}")
        catalog.promotions.get_or_insert(item, [])
          .push(Promotion { first, last, country: place?.country, percent_off })
      }
    }
  }

  catalog
}

// These leave no early day without a rate.
const steady_rates: List<Line> =
  [0, 11, 22, 33].flat_map(day => Place.all.map(place => Line.rate(day, place, 1_000_000)))

fn mug_terms(lines: [Line], country: Country, last_day: EarlyDay) -> List<Terms> {
  catalog_of(steady_rates + lines).inputs("mug", country, last_day).map(input => input.terms)
}

test "a rate stands until the next, and for at most ten days after its date" {
  catalog =
    catalog_of([:rate(3, :de, 7), :rate(0, :de, 5), :rate(9, :kw, 9), :price(1, :mug, none, 1)])
  expect catalog.inputs("mug", :fi, 13).map(input => input.rate)
    == [5, 5, 7, 7, 7, 7, 7, 7, 7, 7, 7, 7, 7]
  expect catalog.inputs("mug", :fi, 20) fails Gap { day: 14, currency: :eur }
  expect catalog.inputs("mug", :kw, 20) fails Gap { day: 1, currency: :kwd }
  expect catalog.last_rate_day() == 9
}

test "an item needs no rate before its launch, or where it never launches" {
  catalog = catalog_of([:price(5, :mug, :de, 1)])
  expect catalog.inputs("mug", :de, 4).is_empty() and catalog.inputs("mug", :fi, 40).is_empty()
}

test "a named country beats all countries on one date, but not on a later one" {
  lines: List<Line> = [
    :price(3, :mug, none, 30),
    :price(1, :mug, :de, 20),
    :price(1, :mug, none, 10),
  ]
  expect mug_terms(lines, :de, 4).map(terms => terms.cents) == [20, 20, 30, 30]
  expect mug_terms(lines, :fi, 4).map(terms => terms.cents) == [10, 10, 30, 30]
}

test "the deepest discount applies, however narrow its line" {
  lines: List<Line> = [
    :price(1, :mug, none, 100),
    :promotion(2, 2, none, none, 30),
    :promotion(0, 3, :mug, :de, 10),
    :promotion(5, 40, :mug, none, 5),
    :promotion(0, 40, :jug, none, 50),
    :promotion(0, 40, none, :fi, 50),
  ]
  expect mug_terms(lines, :de, 5).map(terms => terms.percent_off) == [10, 30, 10, none, 5]
}

test "items go in ASCII order" {
  var catalog = catalog_of([])
  for name in ["a", "_", "B", "9", "10", "-", "A"] { catalog.prices[name] = Map() }
  expect catalog.items() == ["-", "10", "9", "A", "B", "_", "a"]
}

fn mug_days(
  lines: [Line],
  policy: Policy,
  country: Country,
  last_day: EarlyDay,
) -> List<shadow.Day> {
  inputs = catalog_of(lines).inputs("mug", country, last_day)
  history_of(inputs, policy, country: country).days
}

test "neither side's prices depend on a line that starts later" (
  drawn: List<Line>,
  policy: Policy,
  place: Place,
  today: EarlyDay,
) {
  lines = steady_rates + [Line.price(2, :mug, none, 10_000)] + drawn
  so_far = mug_days(lines.filter(line => line.start() <= today), policy, place.country, today)
  whole = mug_days(lines, policy, place.country, 40)
  expect so_far == whole.filter(day => day.date.day_number() <= today)
}
