const euros = Endings { step: 100, remainders: [99, 49] }
const round_yen = Endings { step: 100, remainders: [0] }

test "an amount goes to the nearest ending" {
  expect euros.nearest(1049) == 1049
  expect euros.nearest(1075) == 1099
  expect euros.nearest(1010) == 999
}

test "a tie goes to the shopper" { expect euros.nearest(1074) == 1049 }

test "nothing is free" {
  expect euros.nearest(0) == 49
  expect round_yen.nearest(10) == 100
  expect round_yen.round_down(99) == 100
}

test "rounding down keeps a price that's already allowed" {
  expect euros.round_down(1099) == 1099
  expect euros.round_down(1098) == 1049
}

test "the largest amount can be rounded up" {
  thousands = Endings { step: 1000, remainders: [250] }
  expect thousands.nearest(money.max_amount) == money.max_amount + 250
}

test "rounding agrees with a search of the prices as they're written" {
  var prices = List<Int>()
  for price in 1..500 {
    if "{price}".ends_with("49") or "{price}".ends_with("99") { prices.push(price) }
  }

  for amount in 1..400 {
    expect euros.allows(amount) == prices.has(amount)
    expect euros.nearest(amount) == prices.min_by(price => (price - amount).abs())
    expect euros.round_down(amount) == (prices.last_where(price => price <= amount) else 49)
  }
}
