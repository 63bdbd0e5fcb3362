import ./money { Price, Tag }
import ./repricing { Quote, Reason, Shelf, Terms }
import ./year

fn day_of(old_price: Price, new_price: Price, reason: Reason = :small_drift) -> Day {
  Day {
    date: year.date(1, 1),
    quote: Quote { terms: Terms { cents: 100 }, rate: 1_000_000, converted: 100 },
    old_tag: Tag { price: old_price },
    shelf: Shelf {
      tag: Tag { price: new_price },
      reason,
      regular: new_price,
      anchor: 100,
      rate: 1_000_000,
      low: none,
      changed_on: 0,
    },
  }
}

fn sale_day(old_price: Price, new_price: Price, low: Price) -> Day {
  var day = day_of(old_price, new_price, :frozen)
  day.quote.terms.percent_off = 20
  day.shelf.low = low
  day
}

// Days on which both sides followed the rate to each of these prices.
fn agreed(prices: [Price]) -> List<Day> { prices.map(price => day_of(price, price, :drift_earned)) }

fn all_causes(days: [Day]) -> List<List<Size>> { find(days).map(run => run.causes(days)) }

test "each difference is one whole run, even at either end of the year" {
  days = [day_of(1, 2), day_of(2, 2), day_of(3, 2), day_of(4, 2), day_of(4, 4), day_of(5, 4)]
  expect find(days) == [
    Difference { first: 0, last: 0 },
    Difference { first: 2, last: 3 },
    Difference { first: 5, last: 5 },
  ]
}

test "sides that always agree have no differences" {
  expect find([]).is_empty()
  expect find([day_of(1, 1), day_of(2, 2)]).is_empty()
}

test "a former price alone is a difference" {
  day = Day { ..day_of(1, 1), old_tag: Tag { price: 1, former: 2 } }
  expect find([day]) == [Difference { first: 0, last: 0 }]
}

test "the causes are each side's last earlier change, and every change since" {
  days = [
    day_of(1, 1, :launched),
    day_of(2, 1),
    day_of(3, 1),
    day_of(3, 3, :drift_earned),
    day_of(3, 3),
    day_of(4, 3),
    day_of(4, 3),
    day_of(4, 5, :drift_earned),
    day_of(5, 5),
  ]
  expect all_causes(days) == [[0, 1, 2], [2, 3, 5, 7]]
}

test "the causes reach back past a promotion to the day that set the price" {
  on_sale = Quote { terms: Terms { cents: 100, percent_off: 20 }, rate: 1_000_000, converted: 100 }
  days = [
    day_of(9, 9, :launched),
    Day { ..day_of(7, 7, :promotion_changed), quote: on_sale },
    day_of(9, 9, :promotion_changed),
    day_of(8, 9),
  ]
  expect all_causes(days) == [[0, 1, 2, 3]]
}

test "a seller's change is a cause even if no price moved" {
  unseen = Day {
    ..day_of(1, 2),
    quote: Quote { terms: Terms { cents: 101 }, rate: 1_000_000, converted: 101 },
  }

  days = [day_of(1, 2), day_of(1, 2), unseen]
  expect all_causes(days) == [[0, 2]]
}

test "a low's cause is the last change to it, or the launch" {
  expect all_causes(agreed([5, 6, 5, 5, 7, 9]) + [sale_day(1, 2, low: 5)]) == [[2, 5, 6]]
  expect all_causes(agreed([5, 5, 7, 9]) + [sale_day(1, 2, low: 5)]) == [[0, 3, 4]]
}

test "a low that's the price of the day before needs no cause of its own" {
  expect all_causes([
    day_of(4, 5, :launched),
    day_of(5, 5, :new_dollar_price),
    sale_day(1, 2, low: 5),
  ]) == [[0], [1, 2]]
}

test "a low's cause is listed for a run that begins within its promotion" {
  expect all_causes(agreed([5, 9]) + [sale_day(2, 2, low: 5), sale_day(1, 2, low: 5)])
    == [[0, 1, 2, 3]]
}

test "a low's cause isn't listed for the runs on either side of its promotion" {
  expect all_causes(agreed([5, 9]) + [day_of(8, 9), sale_day(2, 2, low: 5), day_of(8, 9)])
    == [[1, 2], [1, 3, 4]]
}

test "a run through two promotions has the cause of each low, once" {
  run: List<Day> = [sale_day(1, 8, low: 5), day_of(1, 9), sale_day(1, 8, low: 6)]
  expect all_causes(agreed([5, 6, 7, 9]) + run) == [[0, 1, 3, 4, 5, 6]]

  again: List<Day> = [sale_day(1, 4, low: 5), day_of(1, 9), sale_day(1, 4, low: 4)]
  expect all_causes(agreed([5, 7, 9]) + again) == [[0, 2, 3, 4, 5]]
}
