// Days and histories for the tests of several modules.
import ./legacy { Repricer }
import ./markets { Country }
import ./money { Cents, PercentOff, Rate }
import ./repricing { Policy, Terms }
import ./shadow { History, Input }
import ./year { Item }

// `day` is a day of January.
pub fn input(
  day: Int,
  rate: Rate,
  cents: Cents = 10_000,
  percent_off: PercentOff? = none,
) -> Input {
  Input { date: year.date(1, day), terms: Terms { cents, percent_off }, rate }
}

// Runs both sides through these days, with an old module that remembers nothing yet.
pub fn history_of(
  inputs: [Input],
  policy: Policy = Policy {},
  item: Item = :kettle,
  country: Country = :de,
) -> History {
  var repricer = Repricer.new()
  shadow.run(edit repricer, policy, item.label(), country, inputs)
}

pub fn year_history(seed: Int, policy: Policy, item: Item, country: Country) -> History {
  history_of(year.inputs(seed, item, country), policy, item, country)
}
