// Where the items and their days come from: the made-up year, or the owner's own files.
import io
import time { Date, DayNumber }
import ./catalog { Catalog, Gap }
import ./markets { Country }
import ./shadow { Input, Label }
import ./sheets
import ./year { Item }

pub type Source = made_up(seed: Int) | own(Catalog)

pub fn read_folder(folder: Path) -> Source {
  rates = io.read("{folder}/rates.csv")
  prices = io.read("{folder}/prices.csv")

  // A broken link exists, so it's refused, and doesn't pass for a shop with no promotions.
  path: Path = "{folder}/promotions.csv"
  if not io.exists(path) { return :own(sheets.parse(rates, prices, none)) }

  promotions = io.read(path)
  :own(sheets.parse(rates, prices, promotions[..]))
}

// Returns the items in the report's order.
pub fn Source.items(self) -> List<Label> {
  claim have_own_names(result)
  claim every label: Label {
    result.has(label) == match self {
      :made_up(_) => any item: Item { label == item.label() }
      :own(catalog) => catalog.prices.has(label.name) and label.title == label.name
    }
  }

  match self {
    :made_up(_) => Item.all.map(item => item.label())
    :own(catalog) => catalog.items().map(name => Label { name, title: name })
  }
}

pub spec fn have_own_names(items: [Label]) -> Bool {
  every at, item in items {
    every earlier in 0..at { items[earlier].name != item.name }
  }
}

pub fn Source.last_day(self) -> Date {
  claim match self {
    :made_up(_) => result == Date { year: 2027, month: 12, day: 31 }
    :own(catalog) => catalog.rates.keys().any(key => key.0 == result.day_number())
      and catalog.rates.keys().all(key => key.0 <= result.day_number())
  }

  match self {
    :made_up(_) => year.date(12, 31)
    :own(catalog) => Date.from_day_number(catalog.last_rate_day() else panic("rates.csv has data"))
  }
}

// Returns an input for each day from the item's launch in this country through `last_day`.
pub fn Source.inputs(self, item: Label, country: Country, last_day: Date) -> List<Input> {
  claim if succeeds { shadow.are_in_order(result) }
  claim if succeeds and self is :made_up(seed) {
    last year.inputs(seed, made_up, country) returned whole_year
      and made_up.name == item.name
      and result == whole_year.filter(input => input.date <= last_day)
  }

  claim if succeeds and self is :own(catalog) {
    last Catalog.inputs(catalog, name, country, day) returned inputs
      and name == item.name
      and day == last_day.day_number()
      and result == inputs
  }

  match self {
    :made_up(seed) => {
      made_up = Item.from_name(item.name) else panic("the item is one of this source's")
      year.inputs(seed, made_up, country).filter(input => input.date <= last_day)
    }
    :own(catalog) => catalog.inputs(item.name, country, last_day.day_number())
  }
}

// Returns the earliest day on which any of these pairs has no rate. It's asked before any pricing,
// since the first pair to be priced needn't have the earliest gap.
pub fn Source.first_gap(self, pairs: [(Label, Country)], last_day: Date) -> Gap? {
  claim if self is :own(own) {
    every pair in pairs {
      every day: DayNumber {
        if day <= last_day.day_number() and own.is_gap(pair.0.name, pair.1, day) {
          result is some(first) and first.day <= day
        }
      }
    }
  }

  claim if result is some(first) {
    self is :own(own) and first.day <= last_day.day_number() and any pair in pairs {
      own.is_gap(pair.0.name, pair.1, first.day) and pair.1.currency == first.currency
    }
  }

  :own(catalog) = self else return none

  // Building a pair's days is what finds its gap, so this check can't disagree with the run. The
  // days are dropped because they're quick to build again, and keeping every pair's would take
  // memory.
  var earliest: Gap? = none
  for (item, country) in pairs {
    _ = catalog.inputs(item.name, country, last_day.day_number()) catch gap {
      if earliest is not some(other) or gap.day < other.day { earliest = gap }
    }
  }

  earliest
}
