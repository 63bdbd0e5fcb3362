import ./markets { Country }
import ./repricing { Policy }
import ./samples { history_of, input, year_history }
import ./year { Item }

test "each of the old module's faults is counted" {
  inputs = [
    input(1, 1_000_000),
    input(2, 1_020_000),
    input(3, 1_000_000, percent_off: 20),
    input(4, 1_100_000, percent_off: 20),
  ]
  histories = [Country.de, Country.fi].map(country => history_of(inputs, country: country))
  expect text(histories) == """
    6 of 8 daily prices differ.
                                                       old  new
      price changes                                      6    2
        from rates alone                                 4    0
        from rates alone, during a promotion             2    0
      daily prices with an ending that isn't allowed     4    0
      daily prices whose "was" had never been offered    2    0

    """
}

test "in any year, the new side breaks no rule" (
  seed: Int,
  policy: Policy,
  item: Item,
  country: Country,
) {
  history = year_history(seed, policy, item, country)
  var tally = Tally {}
  tally.add(country.endings(), history.days, day => day.shelf.tag)
  expect tally.bad_endings == 0 and tally.promotion_changes == 0 and tally.false_formers == 0
}
