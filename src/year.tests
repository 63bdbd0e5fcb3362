fn input_on(item: Item, country: Country, today: Date) -> Input {
  inputs(1, item, country).first_where(input => input.date == today) else panic("it's open by then")
}

test "every day from the opening has an input" (seed: Int, item: Item, country: Country) {
  dates = inputs(seed, item, country).map(input => input.date)
  expect dates == opening_date(country).through(date(12, 31))
}

test "a seed gives its own rates, every time" {
  expect rates(1, :eur) == rates(1, :eur)
  expect rates(1, :eur) != rates(2, :eur)
}

test "countries with one currency have one rate" (seed: Int) {
  expect inputs(seed, :kettle, :de).map(input => input.rate)
    == inputs(seed, :bicycle, :fi).map(input => input.rate)
}

test "rates don't move at weekends" (seed: Int, currency: Currency) {
  days = rates(seed, currency)
  for index in 1..days.size {
    if days[index].0.weekday() >= 6 { expect days[index].1 == days[index - 1].1 }
  }
}

test "a promotion includes its first and last days" {
  discounts = [date(4, 28), date(4, 29), date(5, 5), date(5, 6)].map(
    today => terms(:kettle, :jp, today).percent_off
  )
  expect discounts == [none, 10, 10, none]
}

test "a promotion keeps to its item and its country" {
  expect terms(:kettle, :de, date(5, 1)).percent_off is none
  expect terms(:kettle, :de, date(7, 10)).percent_off is none
  expect terms(:bicycle, :de, date(7, 10)).percent_off == 15
}

test "no two promotions overlap" (item: Item, country: Country) {
  for today in date(1, 1).through(date(12, 31)) {
    expect promotions.count(promotion => promotion.discounts(item, country, today)) <= 1
  }
}

test "the real is devalued during a promotion" {
  before = input_on(:kettle, :br, date(11, 17))
  after = input_on(:kettle, :br, date(11, 18))
  expect before.terms.percent_off == 20 and after.terms == before.terms
  expect after.rate * 100 > before.rate * 108
}
