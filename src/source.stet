// Where the items and their days come from: the made-up year, or the owner's own files.
import io
import time { Date }
import ./catalog { Catalog, Gap }
import ./markets { Country }
import ./shadow { Input, Label }
import ./sheets
import ./year { Item }

pub type Source = made_up(seed: Int) | own(Catalog)

pub fn read_folder(folder: Path) -> Source {
  rates = io.read("{folder}/rates.csv")
  prices = io.read("{folder}/prices.csv")
  promotions = io.read("{folder}/promotions.csv") catch io.Error { reason: :missing, .. } {
    return :own(sheets.parse(rates, prices, none))
  }

  :own(sheets.parse(rates, prices, promotions[..]))
}

// Returns the items in the report's order.
pub fn Source.items(self) -> List<Label> {
  match self {
    :made_up(_) => Item.all.map(item => item.label())
    :own(catalog) => catalog.items().map(name => Label { name, title: name })
  }
}

pub fn Source.last_day(self) -> Date {
  match self {
    :made_up(_) => year.date(12, 31)
    :own(catalog) => Date.from_day_number(catalog.last_rate_day() else panic("rates.csv has data"))
  }
}

// Returns an input for each day from the item's launch in this country through `last_day`.
pub fn Source.inputs(self, item: Label, country: Country, last_day: Date) -> List<Input> {
  match self {
    :made_up(seed) => {
      made_up = Item.from_name(item.name) else panic("the item is one of this source's")
      year.inputs(seed, made_up, country).filter(input => input.date <= last_day)
    }
    :own(catalog) => catalog.inputs(item.name, country, last_day.day_number())
  }
}

// Returns the earliest day on which any of these pairs has no rate.
pub fn Source.first_gap(self, pairs: [(Label, Country)], last_day: Date) -> Gap? {
  :own(catalog) = self else return none
  var earliest: Gap? = none
  for (item, country) in pairs {
    _ = catalog.inputs(item.name, country, last_day.day_number()) catch gap {
      if earliest is not some(other) or gap.day < other.day { earliest = gap }
    }
  }

  earliest
}
