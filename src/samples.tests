// Days and histories for the tests of several modules.
import ./legacy { Repricer }
import ./markets { Country }
import ./money { Cents, PercentOff, Rate }
import ./repricing { Policy, Terms }
import ./shadow { History, Input }
import ./year { Item }

// `day` is a day of January.
pub fn input(
  day: Int,
  rate: Rate,
  cents: Cents = 10_000,
  percent_off: PercentOff? = none,
) -> Input {
  Input { date: year.date(1, day), terms: Terms { cents, percent_off }, rate }
}

// Runs both sides through these days, with an old module that remembers nothing yet.
pub fn history_of(
  inputs: [Input],
  policy: Policy = Policy {},
  item: Item = :kettle,
  country: Country = :de,
) -> History {
  var repricer = Repricer.new()
  shadow.run(edit repricer, policy, item.label(), country, inputs)
}

pub fn year_history(seed: Int, policy: Policy, item: Item, country: Country) -> History {
  history_of(year.inputs(seed, item, country), policy, item, country)
}

// The made-up year's promotions and changes of price are far apart, so some tests draw a busy
// seller's days as events. Each of them gives its own ranges, to reach the cases that it's about.
pub type Event = wait(Pick) | rate(Pick) | reprice(Pick) | sale(Pick) | end_sale

// How far along a range a value is, in percent.
pub type Pick = Int where 0 <= it <= 100

// Both ends are included.
pub data Range { low: Int, high: Int, step: Int = 1 }

fn Range.at(self, pick: Pick) -> Int { @low + ((@high - @low) / @step * pick + 50) / 100 * @step }

test "every value of a range can be picked" {
  range = Range { low: 10, high: each(10, 50, 990), step: 10 }
  picked = Set.of(List.filled_by(101, pick => range.at(pick)))
  expect picked.keys() == List.filled_by(range.high / 10, steps => 10 + steps * 10)
}

pub data BusySeller { wait_days: Range, rate: Range, cents: Range, percent_off: Range }

// The rate and the price start in the middle of their ranges. Pricing never reads the date.
pub fn BusySeller.inputs(self, events: [Event]) -> List<Input> {
  var inputs = List<Input>(), next = input(1, @rate.at(50), @cents.at(50))
  for event in events {
    match event {
      :wait(pick) => inputs.grow_by(@wait_days.at(pick), next)
      :rate(pick) => next.rate = @rate.at(pick)
      :reprice(pick) => next.terms.cents = @cents.at(pick)
      :sale(pick) => next.terms.percent_off = @percent_off.at(pick)
      :end_sale => next.terms.percent_off = none
    }
  }

  inputs
}
