// The owner's own rates, prices and promotions, and what they come to on each day.
import time { Date, DayNumber }
import ./markets { Country }
import ./money { Cents, Currency, PercentOff, Rate }
import ./repricing { Terms }
import ./shadow { Input }

// A rate stands for at most this many days after its date.
pub const rate_days = 10

// One item's dollar prices. In this module, `none` stands for every country, or every item.
pub type Prices = Map<(DayNumber, Country?), Cents>

pub type Rates = Map<(DayNumber, Currency), Rate>

pub data Promotion { first: DayNumber, last: DayNumber, country: Country?, percent_off: PercentOff }

// Prices and promotions are kept by item, so that pricing one never visits another's lines.
pub data Catalog {
  rates: Rates,
  prices: Map<Text, Prices>,
  promotions: Map<Text?, List<Promotion>>,
}

// A day on which an item is on sale, and its currency has no rate.
pub data Gap { day: DayNumber, currency: Currency }

pub fn Catalog.items(self) -> List<Text> { @prices.keys().sorted() }

pub fn Catalog.last_rate_day(self) -> DayNumber? { @rates.keys().map(key => key.0).max() }

fn Catalog.rate_on(self, currency: Currency, today: DayNumber) -> Rate? {
  claim if result is some(rate) {
    @is_rate_on(currency, today, rate)
  } else {
    @lacks_rate(currency, today)
  }

  for age in 0..rate_days + 1 {
    day = try DayNumber.of(today - age)
    if @rates.get((day, currency)) is some(rate) { return rate }
  }

  none
}

fn launch_day(prices: Prices, country: Country) -> DayNumber? {
  claim if result is some(launch) { has_line(prices, country, launch) }
  claim every day: DayNumber {
    if has_line(prices, country, day) { result is some(launch) and launch <= day }
  }

  prices.keys().filter(key => key.1 is none or key.1 == country).map(key => key.0).min()
}

// Returns the price from a line of this very day. A named country beats all countries.
fn price_set_on(prices: Prices, country: Country, day: DayNumber) -> Cents? {
  prices.get((day, country)) else prices.get((day, none))
}

fn Promotion.is_for_country(self, country: Country) -> Bool {
  @country is none or @country == country
}

// Applies these lines to the deepest discount so far on each day from `first`. It visits only each
// line's own days, since asking every line about every day is too slow for a large file.
fn deepen(edit deepest: [PercentOff?], first: DayNumber, country: Country, lines: [Promotion]) {
  claim every at, percent_off in deepest {
    so_far = (old deepest)[at]
    if percent_off == so_far {
      every line in lines {
        if line.applies(country, first + at) { line.percent_off <= (so_far else 0) }
      }
    } else {
      (percent_off else 0) > (so_far else 0) and is_deepest(lines, country, first + at, percent_off)
    }
  }

  for promotion in lines {
    if not promotion.is_for_country(country) { continue }
    for at in max(promotion.first - first, 0)..min(promotion.last - first + 1, deepest.size) {
      if deepest[at] is not some(percent_off) or percent_off < promotion.percent_off {
        deepest[at] = promotion.percent_off
      }
    }
  }
}

// Returns the deepest discount on each day from `first` through `last`.
fn Catalog.discounts(
  self,
  item: Str,
  country: Country,
  first: DayNumber,
  last: DayNumber,
) -> List<PercentOff?> {
  proved require first <= last

  claim result.size == last - first + 1
  claim every at, percent_off in result {
    is_deepest(@promotions_for(item), country, first + at, percent_off)
  }

  var deepest: List<PercentOff?> = List.filled(last - first + 1, none)
  if @promotions.get(item) is some(lines) { deepen(edit deepest, first, country, lines) }
  if @promotions.get(none) is some(lines) { deepen(edit deepest, first, country, lines) }
  deepest
}

// Returns an input for each day from the item's launch in this country through `last_day`. It fails
// with the first of those days that has no rate.
pub fn Catalog.inputs(self, item: Str, country: Country, last_day: DayNumber) -> List<Input> {
  claim if succeeds {
    every at, input in result {
      input.date.day_number() == last_day - result.size + 1 + at
        and @is_true_input(item, country, input)
    }
  }

  claim if succeeds {
    every day: DayNumber {
      if day <= last_day {
        @is_on_sale(item, country, day) == (day > last_day - result.size)
      }
    }
  }

  claim if succeeds {
    every day: DayNumber {
      if day <= last_day { not @is_gap(item, country, day) }
    }
  }

  claim if fails Gap(gap) {
    gap.day <= last_day
      and gap.currency == country.currency
      and @is_gap(item, country, gap.day)
      and every day: DayNumber {
        if day < gap.day { not @is_gap(item, country, day) }
      }
  }

  prices = @prices.get(item) else return []
  launch = launch_day(prices, country) else return []
  if launch > last_day { return [] }

  currency = country.currency
  var cents = price_set_on(prices, country, launch) else panic("a launch has a price")
  var inputs = List<Input>()
  for at, percent_off in @discounts(item, country, launch, last_day) {
    invariant inputs.size == at and is_price_on(prices, country, launch + max(at - 1, 0), cents)
    invariant every done, input in inputs {
      input.date.day_number() == launch + done and @is_true_input(item, country, input)
    }

    invariant every done: DayNumber {
      if launch <= done < launch + at { not @lacks_rate(currency, done) }
    }

    day = launch + at
    cents = price_set_on(prices, country, day) else cents
    rate = @rate_on(currency, day) else fail Gap { day, currency }
    inputs.push(Input {
      date: Date.from_day_number(day),
      terms: Terms { cents, percent_off },
      rate,
    })
  }

  inputs
}

// Returns the item's own lines, and those for every item.
spec fn Catalog.promotions_for(self, item: Str) -> [Promotion] {
  (@promotions.get(item) else []) + (@promotions.get(none) else [])
}

spec fn Catalog.is_true_input(self, item: Str, country: Country, input: Input) -> Bool {
  today = input.date.day_number()
  prices = @prices.get(item) else return false
  @is_rate_on(country.currency, today, input.rate)
    and is_price_on(prices, country, today, input.terms.cents)
    and is_deepest(@promotions_for(item), country, today, input.terms.percent_off)
}

spec fn Catalog.is_rate_on(self, currency: Currency, today: Int, rate: Rate) -> Bool {
  any day: DayNumber {
    today - 10 <= day <= today and @rates.get((day, currency)) == rate and every later: DayNumber {
      if day < later <= today { not @rates.has((later, currency)) }
    }
  }
}

spec fn Catalog.lacks_rate(self, currency: Currency, today: Int) -> Bool {
  every day: DayNumber {
    if today - 10 <= day <= today { not @rates.has((day, currency)) }
  }
}

spec fn has_line(prices: Prices, country: Country, day: DayNumber) -> Bool {
  prices.has((day, country)) or prices.has((day, none))
}

spec fn is_price_on(prices: Prices, country: Country, today: Int, cents: Cents) -> Bool {
  any day: DayNumber {
    winner: Country? = if prices.has((day, country)) { country } else { none }
    day <= today and prices.get((day, winner)) == cents and every later: DayNumber {
      if day < later <= today { not has_line(prices, country, later) }
    }
  }
}

spec fn Catalog.is_on_sale(self, item: Str, country: Country, today: Int) -> Bool {
  prices = @prices.get(item) else return false
  any day: DayNumber { day <= today and has_line(prices, country, day) }
}

pub spec fn Catalog.is_gap(self, item: Str, country: Country, today: Int) -> Bool {
  @is_on_sale(item, country, today) and @lacks_rate(country.currency, today)
}

spec fn Promotion.applies(self, country: Country, today: Int) -> Bool {
  @first <= today <= @last and (@country else country) == country
}

spec fn is_deepest(
  lines: [Promotion],
  country: Country,
  today: Int,
  percent_off: PercentOff?,
) -> Bool {
  is_offered = percent_off is none or any line in lines {
    line.applies(country, today) and line.percent_off == percent_off
  }

  is_offered and every line in lines {
    if line.applies(country, today) { percent_off is some(deepest) and line.percent_off <= deepest }
  }
}

// **No order, and no future.** If two catalogs have the same lines that start by some day, in any
// order, they give the same input for that day, whatever starts later and wherever their runs end.
pub proof fn only_earlier_lines_matter(
  a: Catalog,
  b: Catalog,
  item: Str,
  country: Country,
  from_a: Input,
  from_b: Input,
) {
  require a.is_true_input(item, country, from_a), b.is_true_input(item, country, from_b)
  require from_a.date == from_b.date
  require a.has_early_lines_of(b, item, from_a.date.day_number())
  require b.has_early_lines_of(a, item, from_a.date.day_number())

  claim from_a == from_b
  claim every day: DayNumber {
    if day <= from_a.date.day_number() {
      a.is_on_sale(item, country, day) == b.is_on_sale(item, country, day)
    }
  }
}

spec fn Catalog.has_early_lines_of(self, other: Catalog, item: Str, today: Int) -> Bool {
  has_rates = every key, rate in other.rates { key.0 > today or @rates.get(key) == rate }
  has_promotions = every line in other.promotions_for(item) {
    line.first > today or @promotions_for(item).has(line)
  }

  has_prices = other.prices.get(item) is not some(theirs) or every key, cents in theirs {
    key.0 > today or (@prices.get(item) is some(ours) and ours.get(key) == cents)
  }

  has_rates and has_promotions and has_prices
}
