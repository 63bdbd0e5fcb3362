// These tests call the real Python.
import ./money { Currency }

test "dollars are converted to each currency's smallest unit" {
  expect Legacy.convert(3900, 920_000, "EUR") == 3588
  expect Legacy.convert(3900, 150_250_000, "JPY") == 5860
  expect Legacy.convert(3900, 307_000, "KWD") == 11_973
}

test "half a cent rounds up" { expect Legacy.convert(1, 2_500_000, "EUR") == 3 }

test "conversion agrees with whole-number arithmetic" (
  cents: Cents,
  rate: Rate,
  currency: Currency,
) {
  exact = (cents * rate).mul_div(10.pow(currency.places), 100_000_000, :half_up)
  expect Legacy.convert(cents, rate, currency.code) == exact
}

fn Repricer.bicycle(edit self, country: Str, rate: Rate, percent_off: PercentOff? = none) -> Tag {
  @publish("bicycle", country, "EUR", 100_000, rate, percent_off)
}

test "the old module keeps its last price until the new one is 1% away" {
  var repricer = Repricer.new()
  expect repricer.bicycle("de", 1_000_000) == Tag { price: 99_999 }
  expect repricer.bicycle("de", 1_009_000) == Tag { price: 99_999 }
  expect repricer.bicycle("de", 1_010_000) == Tag { price: 100_999 }
  expect repricer.bicycle("de", 1_001_000) == Tag { price: 100_999 }
}

test "each country, and each Repricer, has its own memory" {
  var first = Repricer.new(), second = Repricer.new()
  expect first.bicycle("de", 1_000_000).price == 99_999
  expect first.bicycle("fi", 1_005_000).price == 100_499
  expect second.bicycle("de", 1_005_000).price == 100_499
  expect first.bicycle("de", 1_005_000).price == 99_999
}

test "the old module follows the rate during a promotion, and makes up a former price" {
  var repricer = Repricer.new()
  expect repricer.bicycle("de", 1_000_000) == Tag { price: 99_999 }
  expect repricer.bicycle("de", 1_000_000, 20) == Tag { price: 79_999, former: 99_999 }
  expect repricer.bicycle("de", 1_100_000, 20) == Tag { price: 87_999, former: 109_999 }
}
