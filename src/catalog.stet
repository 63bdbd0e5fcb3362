// The owner's own rates, prices and promotions, and what they come to on each day.
import time { Date, DayNumber }
import ./markets { Country }
import ./money { Cents, Currency, PercentOff, Rate }
import ./repricing { Terms }
import ./shadow { Input }

// A rate stands for at most this many days after its date.
pub const rate_days = 10

// One item's dollar prices. In this module, `none` stands for every country, or every item.
pub type Prices = Map<(DayNumber, Country?), Cents>

pub type Rates = Map<(DayNumber, Currency), Rate>

pub data Promotion {
  first: DayNumber,
  last: DayNumber,
  item: Text?,
  country: Country?,
  percent_off: PercentOff,
}

pub data Catalog { rates: Rates, prices: Map<Text, Prices>, promotions: List<Promotion> }

// A day on which an item is on sale, and its currency has no rate.
pub data Gap { day: DayNumber, currency: Currency }

pub fn Catalog.items(self) -> List<Text> { @prices.keys().sorted() }

pub fn Catalog.last_rate_day(self) -> DayNumber? { @rates.keys().map(key => key.0).max() }

fn Catalog.rate_on(self, currency: Currency, today: DayNumber) -> Rate? {
  for age in 0..rate_days + 1 {
    day = try DayNumber.of(today - age)
    if @rates.get((day, currency)) is some(rate) { return rate }
  }

  none
}

fn launch_day(prices: Prices, country: Country) -> DayNumber? {
  prices.keys().filter(key => key.1 is none or key.1 == country).map(key => key.0).min()
}

// Returns the price from a line of this very day. A named country beats all countries.
fn price_set_on(prices: Prices, country: Country, day: DayNumber) -> Cents? {
  prices.get((day, country)) else prices.get((day, none))
}

fn Promotion.covers(self, item: Str, country: Country) -> Bool {
  (@item is not some(name) or name == item) and (@country is none or @country == country)
}

// Returns the deepest discount on each day from `first` through `last`. It visits only each line's
// own days, since asking every line about every day is too slow for a large file.
fn Catalog.discounts(
  self,
  item: Str,
  country: Country,
  first: DayNumber,
  last: DayNumber,
) -> List<PercentOff?> {
  proved require first <= last

  var deepest: List<PercentOff?> = List.filled(last - first + 1, none)
  for promotion in @promotions {
    if not promotion.covers(item, country) { continue }
    for at in max(promotion.first, first) - first..min(promotion.last, last) - first + 1 {
      if deepest[at] is not some(percent_off) or percent_off < promotion.percent_off {
        deepest[at] = promotion.percent_off
      }
    }
  }

  deepest
}

// Returns an input for each day from the item's launch in this country through `last_day`. It fails
// with the first of those days that has no rate.
pub fn Catalog.inputs(self, item: Str, country: Country, last_day: DayNumber) -> List<Input> {
  prices = @prices.get(item) else return []
  launch = launch_day(prices, country) else return []
  if launch > last_day { return [] }

  currency = country.currency
  var cents = price_set_on(prices, country, launch) else panic("a launch has a price")
  var inputs = List<Input>()
  for at, percent_off in @discounts(item, country, launch, last_day) {
    day = launch + at
    cents = price_set_on(prices, country, day) else cents
    rate = @rate_on(currency, day) else fail Gap { day, currency }
    inputs.push(Input {
      date: Date.from_day_number(day),
      terms: Terms { cents, percent_off },
      rate,
    })
  }

  inputs
}
