// shadow-prices [OPTIONS]
//
// Runs the old repricing module and the new rules through a made-up year, and lists where they
// differ, or the new prices to publish.
must only panic explicitly

import cli
import time
import ./differences { Difference }
import ./legacy { Repricer }
import ./markets { Country }
import ./publish
import ./report
import ./repricing { Policy, Threshold, WaitDays }
import ./shadow
import ./summary
import ./year { Item }

type DayOfYear = time.Date where it.year == year.number, "has to be in 2027"

// Lists where the old module's prices and the new ones differ in a made-up year, and why.
data Options {
  seed: Int = 1,  // picks the year's exchange rates
  item: Item?,  // list only this item
  country: Country?,  // list only this country
  on: DayOfYear?,  // stop on this day of 2027, and list only what differs then
  drift: Threshold = repricing.default_threshold,  // the drift that can earn a change, in percent
  confirm: WaitDays = repricing.default_confirm_days,  // the days in a row that it has to last
  rest: WaitDays = repricing.default_rest_days,  // the days that a price holds after a change
  publish: Bool,  // print only the changes of the new prices, as CSV, or with --on that day's list
}

Options is cli.Cli {
  item as "--item",
  country as "--country",
  on as "--on DATE",
  drift as "--drift PERCENT",
  confirm as "--confirm DAYS",
  rest as "--rest DAYS"
}

const all_pairs: List<(Item, Country)> =
  Country.all.flat_map(country => Item.all.map(item => (item, country)))

fn Options.chosen(self) -> List<(Item, Country)> {
  // No pair is left out, and none comes twice, which the old module's memory would notice.
  claim every country: Country {
    every item: Item {
      is_chosen = (@item else item) == item and (@country else country) == country
      result.count_of((item, country)) == if is_chosen { 1 } else { 0 }
    }
  }

  all_pairs.filter(
    ((item, country)) => (@item is none or @item == item)
      and (@country is none or @country == country)
  )
}

fn Options.histories(self) -> List<shadow.History> {
  claim result.map(history => (history.item, history.country))
    == @chosen().map(((item, country)) => (item.label(), country))

  // Nothing else is run, since the old module would remember it.
  claim shadow.run.calls.size == result.size

  // Each is made with the user's settings, from that item's days there, through the day of --on.
  claim before shadow.run(_, policy, item, country, inputs) {
    policy.threshold == @drift
      and policy.confirm_days == @confirm
      and policy.rest_days == @rest
      and last year.inputs(@seed, made_up, country) returned whole_year
      and item == made_up.label()
      and inputs == whole_year.filter(input => @on is not some(last_day) or input.date <= last_day)
  }

  policy = Policy { threshold: @drift, confirm_days: @confirm, rest_days: @rest }
  var repricer = Repricer.new(), histories = List<shadow.History>()
  for (item, country) in @chosen() {
    inputs = year.inputs(@seed, item, country).filter(input => input.date <= (@on else input.date))
    histories.push(shadow.run(edit repricer, policy, item.label(), country, inputs))
  }

  histories
}

fn Options.listed(self, days: [shadow.Day]) -> List<Difference> {
  // **Nothing missed.** A day that's asked about and differs is in a listed run, and every listed
  // run has such a day.
  claim every at, day in days {
    if @asks_about(day.date) and day.old_tag != day.shelf.tag {
      any run in result { run.first <= at <= run.last }
    }
  }

  claim every run in result {
    run.is_whole(days) and any at in run.first..run.last + 1 { @asks_about(days[at].date) }
  }

  differences.find(days)
    .filter(run => @on is none or days[run.first..run.last + 1].any(day => day.date == @on))
}

spec fn Options.asks_about(self, date: time.Date) -> Bool { @on is none or @on == date }

fn Options.print_differences(self, history: shadow.History) {
  claim every run in @listed(history.days) { was_printed(history, run) }
  claim Console.print.calls.size == @listed(history.days).size

  for run in @listed(history.days) { Console.print(report.difference_text(history, run)) }
}

spec fn was_printed(history: shadow.History, run: Difference) -> Bool {
  any report.difference_text(of, difference) returned text {
    of == history and difference == run and Console.print(text) called
  }
}

fn Options.print_report(self, histories: [shadow.History]) {
  claim every history in histories { Options.print_differences(self, history) returned _ }

  for at, history in histories {
    invariant every done in 0..at { Options.print_differences(self, histories[done]) returned _ }

    @print_differences(history)
  }

  Console.print(summary.text(histories).trim_end())
}

fn Options.print_changes(self, histories: [shadow.History]) {
  lines = if @on is none {
    publish.all_changes(histories)
  } else {
    publish.latest_changes(histories)
  }

  Console.print(publish.text(lines))
}

fn main() -> u8 {
  // Every history is reported or published, for the options that the user gave.
  claim cli.read<Options>(_, _, _, _, _) called
  claim after cli.read<Options>(_, _, _, _, _) returned options {
    last Options.histories(options) returned histories
      and if options.publish {
        Options.print_changes(options, histories) returned _
      } else {
        Options.print_report(options, histories) returned _
      }
  }

  options = cli.read<Options>("shadow-prices") catch e { return cli.report(e) }
  histories = options.histories()
  if options.publish { options.print_changes(histories) } else { options.print_report(histories) }
  0
}
