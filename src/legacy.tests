// These tests call the real Python.
import ./money { Currency }

test "dollars are converted to each currency's smallest unit" {
  expect Legacy.convert(3900, 920_000, "EUR") == 3588
  expect Legacy.convert(3900, 150_250_000, "JPY") == 5860
  expect Legacy.convert(3900, 307_000, "KWD") == 11_973
}

test "half a cent rounds up" { expect Legacy.convert(1, 2_500_000, "EUR") == 3 }

test "conversion agrees with whole-number arithmetic" (
  cents: Cents,
  rate: Rate,
  currency: Currency,
) {
  exact = (cents * rate).mul_div(10.pow(currency.places), 100_000_000, :half_up)
  expect Legacy.convert(cents, rate, currency.code) == exact
}

fn Repricer.bicycle(edit self, country: Str, rate: Rate, percent_off: PercentOff? = none) -> Tag {
  @publish("bicycle", country, "EUR", 100_000, rate, percent_off)
}

test "the old module keeps its last price until the new one is 1% away" {
  var repricer = Repricer.new()
  expect repricer.bicycle("de", 1_000_000) == Tag { price: 99_999 }
  expect repricer.bicycle("de", 1_009_000) == Tag { price: 99_999 }
  expect repricer.bicycle("de", 1_010_000) == Tag { price: 100_999 }
  expect repricer.bicycle("de", 1_001_000) == Tag { price: 100_999 }
}

test "each country, and each Repricer, has its own memory" {
  var first = Repricer.new(), second = Repricer.new()
  expect first.bicycle("de", 1_000_000).price == 99_999
  expect first.bicycle("fi", 1_005_000).price == 100_499
  expect second.bicycle("de", 1_005_000).price == 100_499
  expect first.bicycle("de", 1_005_000).price == 99_999
}

test "the old module follows the rate during a promotion, and makes up a former price" {
  var repricer = Repricer.new()
  expect repricer.bicycle("de", 1_000_000) == Tag { price: 99_999 }
  expect repricer.bicycle("de", 1_000_000, 20) == Tag { price: 79_999, former: 99_999 }
  expect repricer.bicycle("de", 1_100_000, 20) == Tag { price: 87_999, former: 109_999 }
}

test "the old module has one ending for each currency, and nothing is free" {
  (currency, price, lowest) = each(
    ("BRL", 12_290, 90),
    ("CHF", 12_290, 90),
    ("EUR", 12_299, 99),
    ("JPY", 80, 80),
    ("KWD", 123_250, 250),
  )
  var repricer = Repricer.new()
  expect repricer.publish("kettle", "xx", currency, 12_300, 1_000_000, none).price == price
  expect repricer.publish("pin", "xx", currency, 1, 1, none).price == lowest
}

test "the old module remembers each item apart" {
  var repricer = Repricer.new()
  expect repricer.bicycle("de", 1_000_000).price == 99_999
  expect repricer.publish("tandem", "de", "EUR", 100_500, 1_000_000, none).price == 100_499
}

test "the old module shows a promotion's start and end, however little the price moves" {
  var repricer = Repricer.new()
  expect repricer.bicycle("de", 1_000_000) == Tag { price: 99_999 }
  expect repricer.bicycle("de", 1_250_000, 20) == Tag { price: 99_999, former: 124_999 }
  expect repricer.bicycle("de", 1_255_000, 20) == Tag { price: 99_999, former: 124_999 }
  expect repricer.bicycle("de", 1_001_000) == Tag { price: 100_099 }
}

test "the old module shows no former price if the discount rounds away" {
  var repricer = Repricer.new()
  expect repricer.publish("notebook", "de", "EUR", 600, 1_000_000, 1) == Tag { price: 599 }
}
