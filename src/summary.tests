import ./legacy { Repricer }
import ./markets { Country }
import ./money { PercentOff, Rate }
import ./repricing { Policy, Terms }
import ./shadow { Input }
import ./year { Item }

fn input(day: Int, rate: Rate, percent_off: PercentOff? = none) -> Input {
  Input { date: year.date(1, day), terms: Terms { cents: 10_000, percent_off }, rate }
}

test "each of the old module's faults is counted" {
  var repricer = Repricer.new()
  inputs = [
    input(1, 1_000_000),
    input(2, 1_020_000),
    input(3, 1_000_000, 20),
    input(4, 1_100_000, 20),
  ]
  histories = [Country.de, Country.fi].map(
    country => shadow.run(edit repricer, Policy {}, Item.kettle.label(), country, inputs)
  )
  expect text(histories) == """
    6 of 8 daily prices differ.
                                                       old  new
      price changes                                      6    2
        from rates alone                                 4    0
        from rates alone, during a promotion             2    0
      daily prices with an ending that isn't allowed     4    0
      daily prices whose "was" had never been offered    2    0

    """
}

test "in any year, the new side breaks no rule" (
  seed: Int,
  policy: Policy,
  item: Item,
  country: Country,
) {
  var repricer = Repricer.new(), tally = Tally {}
  history =
    shadow.run(edit repricer, policy, item.label(), country, year.inputs(seed, item, country))
  tally.add(country.endings(), history.days, day => day.shelf.tag)
  expect tally.bad_endings == 0 and tally.promotion_changes == 0 and tally.false_formers == 0
}
