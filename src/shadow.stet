// Feeds the same days to the old module and to the new rules.
import time { Date }
import ./legacy { Legacy, Repricer, was_converted }
import ./markets { Country }
import ./money { Rate, Tag }
import ./repricing { Policy, Quote, Shelf, Terms }

// An item's name, and its title in the report's headings.
pub data Label { name: Text, title: Text }

// All that either side is told about an item in a country on one day.
pub data Input { date: Date, terms: Terms, rate: Rate }

// What each side did on one day.
pub data Day { date: Date, quote: Quote, old_tag: Tag, shelf: Shelf }

// One item's days in one country, from its launch there. The spec's three rules are on the type, so
// that they hold for whatever the command lists or counts.
pub type History {
  pub readonly item: Label,
  pub readonly country: Country,
  pub readonly days: List<Day>,
}
  // **Tidy.** Every new price has one of this country's endings.
  claim every day in @days { @country.is_tidy(day.shelf.tag.price) }
  // **Frozen.** In a promotion, the new tag changes only if the seller changes something.
  claim every at in 1..@days.size {
    if @days[at].quote.terms.percent_off is not none
        and @days[at].quote.terms == @days[at - 1].quote.terms {
      @days[at].shelf.tag == @days[at - 1].shelf.tag
    }
  }
  // **Honest.** A former price is above today's. A shopper could have paid it for this item in this
  // country in the 30 days before the promotion, and couldn't have paid less.
  claim every at in 0..@days.size { shows_fair_former(@days, at) }
  // **The seller's way.** A cut never raises that day's regular price, and a rise never lowers it,
  // in a promotion or out of one.
  claim every at in 1..@days.size {
    sellers_move = @days[at].quote.terms.cents - @days[at - 1].quote.terms.cents
    local_move = @days[at].shelf.regular - @days[at - 1].shelf.regular
    not (sellers_move < 0 < local_move) and not (local_move < 0 < sellers_move)
  }
  // The new price is either set afresh from the day's conversion, or else it moves only when the
  // seller does something. That's why a difference's causes can stop at the last use of the rate.
  claim every at, day in @days {
    if day.shelf.reason.uses_rate() {
      day.shelf.regular == @country.endings().nearest(day.quote.converted)
    } else {
      at > 0
        and (day.quote.terms != @days[at - 1].quote.terms
          or day.shelf.tag == @days[at - 1].shelf.tag)
    }
  }

pub spec fn History.is_in_order(self) -> Bool {
  every at, day in @days {
    every earlier in 0..at { @days[earlier].date.day_number() < day.date.day_number() }
  }
}

pub spec fn are_in_order(inputs: [Input]) -> Bool {
  every at, input in inputs {
    every earlier in 0..at { inputs[earlier].date.day_number() < input.date.day_number() }
  }
}

spec fn shows_fair_former(days: [Day], at: Int) -> Bool {
  former = days[at].shelf.tag.former else return true
  if former <= days[at].shelf.tag.price { return false }

  days[at].quote.terms.percent_off is not none and any eve in 0..at {
    first = max(eve - 29, 0)
    was_paid = any day in first..eve + 1 { days[day].shelf.tag.price == former }
    was_least = every day in first..eve + 1 { days[day].shelf.tag.price >= former }
    is_eve_of_promotion(days, eve, at) and was_paid and was_least
  }
}

// Is `eve` the day before a promotion that's still running on the later day `at`?
spec fn is_eve_of_promotion(days: [Day], eve: Int, at: Int) -> Bool {
  days[eve].quote.terms.percent_off is none
    and every later in eve + 1..at + 1 { days[later].quote.terms.percent_off is not none }
}

fn convert_all(inputs: [Input], currency: Str) -> List<Quote> {
  claim result.size == inputs.size and every at, quote in result {
    quote.terms == inputs[at].terms and quote.rate == inputs[at].rate
  }

  claim every quote in result {
    was_converted(quote.terms.cents, quote.rate, currency, quote.converted)
  }

  var quotes = List<Quote>()
  for input in inputs {
    converted = Legacy.convert(input.terms.cents, input.rate, currency)
    quotes.push(Quote { terms: input.terms, rate: input.rate, converted })
  }

  quotes
}

// The inputs start at the item's launch in this country, so `repricer` mustn't have seen it there.
pub fn run(
  edit repricer: Repricer,
  policy: Policy,
  item: Label,
  country: Country,
  inputs: [Input],
) -> History {
  claim result.item == item and result.country == country
  claim result.days.size == inputs.size and every at, day in result.days {
    day.date == inputs[at].date
      and day.quote.terms == inputs[at].terms
      and day.quote.rate == inputs[at].rate
  }

  // So all that's claimed of `shelves` holds for the history, with this country's endings.
  claim any Policy.shelves(used, endings, code, quotes) returned shelves {
    used == policy
      and endings == country.endings()
      and code == country.currency.code
      and quotes == result.days.map(day => day.quote)
      and shelves == result.days.map(day => day.shelf)
  }

  // Each day shows Python's answers for that day, item and country.
  claim every at, day in result.days {
    was_converted(
      inputs[at].terms.cents,
      inputs[at].rate,
      country.currency.code,
      day.quote.converted,
    )
  }

  claim were_published(item, country, inputs, result.days)

  // **Python converts.** Every new price is set from Python's answer for that day's dollar price,
  // at the rate that the new side last used.
  claim every at, day in result.days {
    every set_on in 0..at + 1 {
      if repricing.is_last_use_of_rate(result.days.map(each_day => each_day.shelf), set_on, at) {
        was_converted(
          inputs[at].terms.cents,
          inputs[set_on].rate,
          country.currency.code,
          day.shelf.anchor,
        )
      }
    }
  }

  currency = country.currency.code
  quotes = convert_all(inputs, currency)
  shelves = policy.shelves(country.endings(), currency, quotes)

  var days = List<Day>()
  for index, input in inputs {
    invariant days.size == index and every at, day in days {
      day.date == inputs[at].date and day.quote == quotes[at] and day.shelf == shelves[at]
    }

    terms = input.terms
    old_tag = repricer.publish(
      item.name, country.name, currency, terms.cents, input.rate, terms.percent_off,
    )
    days.push(Day { date: input.date, quote: quotes[index], old_tag, shelf: shelves[index] })
  }

  prove every at in 0..days.size { shows_fair_former(days, at) } by {
    low_is_fair(quotes, shelves, days, at)
  }

  prove days.map(day => day.shelf) == shelves
  prove every at in 0..days.size {
    every set_on in 0..at + 1 {
      if repricing.is_last_use_of_rate(shelves, set_on, at) {
        was_converted(inputs[at].terms.cents, inputs[set_on].rate, currency, shelves[at].anchor)
      }
    }
  }

  History { item, country, days }
}

proof fn low_is_fair(quotes: [Quote], shelves: [Shelf], days: [Day], at: Int) {
  require 0 <= at < days.size and quotes.size == days.size and shelves.size == days.size
  require every index, day in days { day.quote == quotes[index] and day.shelf == shelves[index] }
  require repricing.has_true_low(quotes, shelves, at), repricing.shows_low(shelves[at])

  claim shows_fair_former(days, at)

  if shelves[at].tag.former is some(former) {
    eve = quotes[..at].find_last_where(quote => quote.terms.percent_off is none) else -1
    prove repricing.is_promotion_start(quotes, eve + 1, at)
    prove eve >= 0 and is_eve_of_promotion(days, eve, at)
    prove any day in max(eve - 29, 0)..eve + 1 { days[day].shelf.tag.price == former }
    prove every day in max(eve - 29, 0)..eve + 1 { days[day].shelf.tag.price >= former }
  }
}

// The old module remembers what it's told, so it has to get each day once, and in order.
spec fn were_published(item: Label, country: Country, inputs: [Input], days: [Day]) -> Bool {
  calls = Repricer.publish.calls
  calls.size == days.size and every at, call in calls {
    call.args.item == item.name
      and call.args.country == country.name
      and call.args.currency == country.currency.code
      and call.args.cents == inputs[at].terms.cents
      and call.args.rate == inputs[at].rate
      and call.args.percent_off == inputs[at].terms.percent_off
      and call.result == days[at].old_tag
  }
}
