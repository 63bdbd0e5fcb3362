// Feeds the same days to the old module and to the new rules.
import time { Date }
import ./legacy { Legacy, Repricer }
import ./markets { Country }
import ./money { Tag }
import ./repricing { Policy, Quote, Shelf }
import ./year { Input, Item }

// What each side did on one day.
pub data Day { date: Date, quote: Quote, old_tag: Tag, shelf: Shelf }

pub data History { item: Item, country: Country, days: List<Day> }

// The inputs start at the item's launch in this country, so `repricer` mustn't have seen it there.
pub fn run(
  edit repricer: Repricer,
  policy: Policy,
  item: Item,
  country: Country,
  inputs: [Input],
) -> History {
  currency = country.currency.code
  quotes = inputs.map(input => Quote {
    terms: input.terms,
    converted: Legacy.convert(input.terms.cents, input.rate, currency),
  })

  shelves = policy.shelves(country.endings(), quotes)

  var days = List<Day>()
  for index, input in inputs {
    terms = input.terms
    old_tag = repricer.publish(
      item.name, country.name, currency, terms.cents, input.rate, terms.percent_off,
    )
    days.push(Day { date: input.date, quote: quotes[index], old_tag, shelf: shelves[index] })
  }

  History { item, country, days }
}
