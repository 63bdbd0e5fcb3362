const euros = Endings { step: 100, remainders: [49, 99] }
const eager = Policy { threshold: 3, confirm_days: 1, rest_days: 1 }

fn quote(converted: Amount, cents: Cents = 1000) -> Quote {
  rate = max(converted * 1_000_000 / cents, 1)  // The lowest rate converts to nothing.
  Quote { terms: Terms { cents }, rate, converted }
}

fn Policy.follow(self, amounts: [Amount]) -> List<Shelf> {
  @shelves(euros, "EUR", amounts.map(amount => quote(amount)))
}

fn prices(shelves: [Shelf]) -> List<Int> { shelves.map(shelf => Int(shelf.tag.price)) }

test "no days have no prices" { expect eager.follow([]).is_empty() }

test "a drift earns a change at the threshold, and not below it" {
  expect prices(eager.follow([10_000, 10_299, 9701])) == [9999, 9999, 9999]
  expect prices(eager.follow([10_000, 10_300])) == [9999, 10_299]
  expect prices(eager.follow([10_000, 9700])) == [9999, 9699]
}

test "small moves add up" {
  expect prices(eager.follow([10_000, 10_100, 10_200, 10_300, 10_400]))
    == [9999, 9999, 9999, 10_299, 10_299]
}

test "a drift has to last, on one side" {
  policy = Policy { ..eager, confirm_days: 3 }
  shelves = policy.follow([10_000, 11_000, 11_000, 10_000, 9000, 11_000, 11_000, 11_000])
  expect prices(shelves) == [9999, 9999, 9999, 9999, 9999, 9999, 9999, 10_999]
  expect shelves[6].reason == :unconfirmed
}

test "a price rests after its launch and after each change" {
  shelves = Policy { ..eager, rest_days: 2 }.follow([10_000, 11_000, 11_000, 12_000, 12_000])
  expect prices(shelves) == [9999, 9999, 10_999, 10_999, 11_999]
  expect shelves[3].reason == :resting
}

test "a cheap item doesn't flip between two endings" {
  expect prices(eager.follow([574, 575, 574, 575])) == [549, 549, 549, 549]
}

test "a drift that rounds to the same price goes on adding up" {
  shelves = eager.follow([550, 574, 575])
  expect shelves[1].reason == :same_ending
  expect prices(shelves) == [549, 549, 599]
}

test "a seller's new price doesn't wait" {
  shelves = Policy {}.shelves(euros, "EUR", [quote(10_000), quote(10_100, cents: 1010)])
  expect prices(shelves) == [9999, 10_099]
}

fn sale(converted: Amount, percent_off: PercentOff, cents: Cents = 1000) -> Quote {
  Quote { ..quote(converted, cents), terms: Terms { cents, percent_off } }
}

fn Policy.tags(self, quotes: [Quote]) -> List<Tag> {
  @shelves(euros, "EUR", quotes).map(shelf => shelf.tag)
}

test "a promotion ignores the rate from its first day through its last" {
  (converted, price) = each((15_000, 14_999), (10_200, 9999))
  discounted = Tag { price: 7999, former: 9999 }
  expect eager.tags([
    quote(10_000),
    sale(15_000, 20),
    sale(5000, 20),
    quote(converted),
    quote(15_000),
  ]) == [Tag { price: 9999 }, discounted, discounted, Tag { price }, Tag { price: 14_999 }]
}

test "a discount is rounded in the shopper's favor" {
  expect eager.tags([quote(1000), sale(1000, 15)])[1] == Tag { price: 849, former: 999 }
  expect eager.tags([quote(1000), sale(1000, 16)])[1] == Tag { price: 799, former: 999 }
}

test "an item that's launched in a promotion has no former price" {
  expect eager.tags([sale(10_000, 20), sale(10_000, 50), quote(10_000)])
    == [Tag { price: 7999 }, Tag { price: 4999 }, Tag { price: 9999 }]
}

test "raising the price in a promotion doesn't raise the former price" {
  tags = eager.tags([quote(10_000), sale(11_000, 20, cents: 1100), sale(20_000, 20, cents: 2000)])
  expect tags[1..] == [Tag { price: 8799, former: 9999 }, Tag { price: 15_999 }]
}

test "a change of discount doesn't start a new promotion" {
  expect eager.tags([quote(10_000), sale(10_000, 20), sale(10_000, 50)])[2]
    == Tag { price: 4999, former: 9999 }
}

test "the lowest allowed price can't be discounted" {
  expect eager.tags([quote(49), sale(49, 99)])[1] == Tag { price: 49 }
}

test "a seller's cut in a promotion lowers the price, even after a devaluation" {
  tags = eager.tags([
    quote(10_000),
    sale(10_000, 20),
    sale(13_500, 20, cents: 900),
    quote(13_500, cents: 900),
    quote(13_500, cents: 900),
  ])
  expect tags[2..]
    == [Tag { price: 7199, former: 9999 }, Tag { price: 13_499 }, Tag { price: 13_499 }]
}

test "days at the seller's earlier price don't confirm a drift" {
  after = quote(9500, cents: 900)
  quotes = [quote(10_000), sale(10_000, 20), sale(9500, 20, cents: 900), after, after, after]
  expect prices(Policy { ..eager, confirm_days: 4 }.shelves(euros, "EUR", quotes))[3..]
    == [8999, 8999, 9499]
}

test "a seller's cut keeps the last rate if the day's would raise the price" {
  expect eager.tags([quote(10_000), quote(10_800, cents: 900)])[1] == Tag { price: 8999 }
}

test "a seller's rise keeps the last rate if the day's would lower the price" {
  expect eager.tags([quote(10_000), quote(8800, cents: 1100)])[1] == Tag { price: 10_999 }
}

test "a seller's change takes the day's rate if the price comes out equal" {
  changed = each(quote(10_020, cents: 900), quote(9980, cents: 1100))
  shelf = eager.shelves(euros, "EUR", [quote(10_000), changed])[1]
  expect shelf.tag.price == 9999 and shelf.rate == changed.rate
}

test "a seller's change as a promotion ends is compared with the regular price" {
  (changed, price) = each(
    (quote(9500, cents: 900), 9499),
    (quote(10_800, cents: 900), 8999),
    (quote(8800, cents: 1100), 10_999),
  )
  expect eager.tags([quote(10_000), sale(10_000, 20), changed])[2].price == price
}

test "the drift that a seller's change left out waits its turn" {
  policy = each(Policy { ..eager, rest_days: 2 }, Policy { ..eager, confirm_days: 3 })
  cut = quote(10_800, cents: 900)
  expect prices(policy.shelves(euros, "EUR", [quote(10_000), cut, cut, cut]))
    == [9999, 8999, 8999, 10_799]
}

test "the former price is the lowest of exactly 30 days" {
  (days_since, former) = each((1, 9999), (29, 9999), (30, 10_999))
  var quotes: List<Quote> = [quote(10_000)]
  quotes.grow_by(days_since, quote(11_000))
  quotes.grow_by(40, sale(11_000, 20))
  expect eager.tags(quotes).last_items(40).all(tag => tag == Tag { price: 8799, former })
}

test "an earlier promotion's price counts, and is shown only while it's above today's" {
  tags = eager.tags([
    quote(10_000),
    sale(10_000, 20),
    quote(10_000),
    sale(10_000, 10),
    sale(10_000, 20),
    sale(10_000, 50),
  ])
  expect tags[3..] == [Tag { price: 8999 }, Tag { price: 7999 }, Tag { price: 4999, former: 7999 }]
}

const jumpy = Policy { jump: 10 }

test "a jump is followed at its percent, and not below it, however long the waits are" {
  policy = each(jumpy, Policy { ..jumpy, confirm_days: 1000, rest_days: 1000 })
  expect prices(policy.follow([10_000, 10_999, 9001])) == [9999, 9999, 9999]
  expect prices(policy.follow([10_000, 11_000])) == [9999, 10_999]
  expect prices(policy.follow([10_000, 9000])) == [9999, 8999]
}

test "nothing is a jump unless that's asked for" {
  expect prices(Policy {}.follow([10_000, 1_000_000, 0])) == [9999, 9999, 9999]
}

test "a jump can build up, and the next is measured from it" {
  expect prices(jumpy.follow([10_000, 10_500, 11_000, 12_099, 12_100, 10_890]))
    == [9999, 9999, 10_999, 10_999, 12_099, 10_899]
}

test "a jump is named even if the drift has lasted, and restarts the rest" {
  policy = Policy { ..jumpy, confirm_days: 1, rest_days: 2 }
  expect policy.follow([10_000, 10_500, 11_000, 11_500, 11_500]).map(shelf => shelf.reason)
    == [:launched, :resting, :jumped, :resting, :drift_earned]
}

test "a jump that rounds to the same price goes on adding up" {
  shelves = jumpy.follow([100, 120, 125])
  expect shelves.map(shelf => shelf.reason) == [:launched, :same_ending, :jumped]
  expect prices(shelves) == [99, 99, 149]
}

test "a move to or from nothing is a jump, and staying there isn't" {
  expect Policy { jump: 100 }.follow([0, 0, 100, 1, 0]).map(shelf => shelf.reason)
    == [:launched, :small_drift, :jumped, :unconfirmed, :jumped]
}

test "a jump waits until a promotion has ended, and is followed only if it's still there" {
  (converted, price) = each((15_000, 14_999), (10_500, 9999))
  discounted = Tag { price: 7999, former: 9999 }
  quotes = [quote(10_000), sale(15_000, 20), sale(15_000, 20), quote(converted)]
  expect jumpy.tags(quotes)[1..] == [discounted, discounted, Tag { price }]
}

test "a jump that would reverse a seller's change waits a day" {
  (changed, held, followed) =
    each((quote(10_800, cents: 900), 8999, 10_799), (quote(8800, cents: 1100), 10_999, 8799))
  expect prices(jumpy.shelves(euros, "EUR", [quote(10_000), changed, changed]))
    == [9999, held, followed]
}

test "a seller's change that takes in a jump is the seller's" {
  shelf = jumpy.shelves(euros, "EUR", [quote(10_000), quote(13_200, cents: 1100)])[1]
  expect shelf.tag.price == 13_199 and shelf.reason == :new_dollar_price
}

test "a jump's price is a promotion's low, even if it stood for one day" {
  expect jumpy.tags([quote(10_000), quote(9000), quote(10_000), sale(10_000, 20)])[3]
    == Tag { price: 7999, former: 8999 }
}

type ShortWait = Int where 1 <= it <= 6

// The rate moves once and stays, so a discount could only put the price's one change off.
test "past promotions leave a price where it would have been without them" (
  discounts: [PercentOff?; 12],
  confirm_days: ShortWait,
  rest_days: ShortWait,
  jump: Threshold?,
) {
  policy = Policy { confirm_days, rest_days, jump }
  var plain: List<Quote> = [quote(10_000)], quotes: List<Quote> = [quote(10_000)]
  for discount in discounts {
    plain.push(quote(15_000))
    quotes.push(if discount is some(percent) { sale(15_000, percent) } else { quote(15_000) })
  }

  expected = policy.tags(plain)
  for day, tag in policy.tags(quotes) {
    if quotes[day].terms.percent_off is none { expect tag == expected[day] }
  }
}
