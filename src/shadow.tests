import ./samples { BusySeller, Event, Range, history_of, input, year_history }
import ./year { Item }

test "both sides get the same days, and the new one uses Python's conversion" {
  inputs = [input(1, 920_000, 3900), input(2, 950_000, 3900)]
  days = history_of(inputs).days
  expect days.map(day => day.date) == [year.date(1, 1), year.date(1, 2)]
  expect days.map(day => day.quote.converted) == [3588, 3705]
  expect days.map(day => day.old_tag.price) == [3599, 3699]
  expect days.map(day => day.shelf.tag.price) == [3599, 3599]

  Legacy.convert.answer_next(5000)
  expect history_of(inputs, country: :fi).days[0].shelf.tag.price == 4990
}

test "a seller's cut in a promotion costs what Python makes of it at the frozen rate" {
  inputs = [input(1, 944_200, 14_900), input(2, 990_000, 13_900, 20), input(3, 990_000, 13_900)]
  days = history_of(inputs).days
  expect Legacy.convert(13_900, 944_200, "EUR") == 13_124
  expect days.map(day => day.shelf.tag.price) == [14_049, 10_449, 13_099]
}

// A model of the new rules, written from README.md's words. It keeps running counts where the code
// looks back, and finds endings by trying one written price after another.
table written_endings(country: Country) -> Str {
  :de        => ".49 .99"
  :fi or :ch => ".50 .90"
  :jp        => "80"
  :br        => ".90"
  :kw        => ".250 .500 .750 .950"
}

fn looks_right(country: Country, price: Int) -> Bool {
  if price <= 0 { return false }
  written = country.currency.format(price)
  written_endings(country).words().any(ending => written.ends_with(ending))
}

fn first_right(country: Country, start: Int, direction: Int) -> Int {
  var price = start
  while not looks_right(country, price) { price += direction }
  price
}

fn nearest_right(country: Country, amount: Int) -> Int {
  below = first_right(country, amount, -1)
  above = first_right(country, amount, 1)
  if above - amount < amount - below { above } else { below }
}

fn model_tags(policy: Policy, country: Country, quotes: [Quote]) -> List<Tag> {
  var tags = List<Tag>(), rate = 0, anchor = 0, regular = 0, low = 0
  var days_up = 0, days_down = 0, age = 0
  for index, quote in quotes {
    age += 1
    is_sellers = index == 0 or quote.terms.cents != quotes[index - 1].terms.cents
    if is_sellers {
      sellers_move = if index == 0 { 0 } else { quote.terms.cents - quotes[index - 1].terms.cents }
      local_move = nearest_right(country, quote.converted) - regular
      is_opposed = sellers_move.sign() * local_move.sign() < 0
      if index == 0 or (quote.terms.percent_off is none and not is_opposed) { rate = quote.rate }
      anchor = Legacy.convert(quote.terms.cents, rate, country.currency.code)
      days_up = 0
      days_down = 0
    }

    gap = quote.converted - anchor
    is_large = gap.abs() * 10_000 >= anchor * policy.threshold.units
    days_up = if is_large and gap > 0 { days_up + 1 } else { 0 }
    days_down = if is_large and gap < 0 { days_down + 1 } else { 0 }

    is_jump = policy.jump is some(jump) and gap.abs() * 10_000 >= anchor * jump.units
    has_waited = max(days_up, days_down) >= policy.confirm_days and age >= policy.rest_days
    is_earned = not is_sellers
      and quote.terms.percent_off is none
      and (is_jump or has_waited)
      and nearest_right(country, quote.converted) != regular
    if is_earned {
      rate = quote.rate
      anchor = quote.converted
      days_up = 0
      days_down = 0
    }

    if nearest_right(country, anchor) != regular { age = 0 }
    regular = nearest_right(country, anchor)
    var tag = Tag { price: regular }
    if quote.terms.percent_off is some(percent) {
      tag.price = first_right(country, regular * (100 - percent) / 100, -1)
      if low > tag.price { tag.former = low }
    } else {
      // This is the low of a promotion that begins tomorrow.
      low = regular
      for earlier in tags.last_items(29) { low = min(low, earlier.price) }
    }

    tags.push(tag)
  }

  tags
}

test "the new prices for a whole year agree with the model" {
  policy = each(
    Policy {},
    Policy { threshold: 0, confirm_days: 1, rest_days: 1 },
    Policy { threshold: 0.75, confirm_days: 9, rest_days: 3 },
    Policy { jump: 4.5 },
  )
  country = each(Country.all)
  seed = each(7, 51)  // The second has a cut that keeps its last rate.
  for item in Item.all {
    days = year_history(seed, policy, item, country).days
    expect days.map(day => day.shelf.tag) == model_tags(policy, country, days.map(day => day.quote))
  }
}

type FewDays = Int where 1 <= it <= 5

test "a busy seller's new prices agree with the model" (
  events: [Event; 200],
  confirm_days: FewDays,
  rest_days: FewDays,
) {
  // The ranges are narrow, so that waits often run out, and amounts often round to the same price.
  seller = BusySeller {
    wait_days: Range { low: 1, high: 5 },
    rate: Range { low: 920_000, high: 1_080_000, step: 10_000 },
    cents: Range { low: 1920, high: 2080, step: 10 },
    percent_off: Range { low: 1, high: 30 },
  }

  policy = Policy { confirm_days, rest_days, jump: each(none, 7) }
  days = history_of(seller.inputs(events), policy).days
  expect days.map(day => day.shelf.tag) == model_tags(policy, :de, days.map(day => day.quote))
}
