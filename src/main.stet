// shadow-prices [OPTIONS]
//
// Runs the old repricing module and the new rules through a made-up year or the owner's own files,
// and lists where they differ, or the new prices to publish.
must only panic explicitly

import cli
import io
import system
import time { Date }
import ./catalog
import ./differences { Difference }
import ./legacy { Repricer }
import ./markets { Country }
import ./publish
import ./report
import ./repricing { Percent, Policy, Threshold, WaitDays }
import ./shadow { Label }
import ./sheets
import ./source { Source }
import ./summary
import ./year

// Lists where the old module's prices and the new ones differ, and why.
data Options {
  data: cli.File?,  // run on its rates.csv, prices.csv and promotions.csv, and not a made-up 2027
  seed: Int?,       // picks the made-up year's exchange rates (1 by default)
  // list only this item (from prices.csv, or else notebook, kettle, headphones or bicycle)
  item: cli.AnyText?,
  country: Country?,  // list only this country
  on: Date?,  // stop on this day, and list only what differs then
  drift: Threshold = repricing.default_threshold,  // the drift that can earn a change, in percent
  confirm: WaitDays = repricing.default_confirm_days,  // the days in a row that it has to last
  rest: WaitDays = repricing.default_rest_days,  // the days that a new regular price holds
  // follow a drift this large at once, in percent (above --drift, at most 100) (off by default)
  jump: Percent?,
  publish: Bool,  // print only the changes of the new prices, as CSV, or with --on that day's list
}
  where data is none or seed is none, "--seed can't be used with --data",
    data is not none or on is not some(day) or day.year == year.number, "--on: has to be in 2027",
    on is not some(day) or sheets.allows_date(day), "--on: has to be in the years 2000 to 2099",
    jump is not some(percent) or drift < percent <= 100,
    "--jump: has to be above --drift, and at most 100"

Options is cli.Cli {
  data as "--data FOLDER",
  item as "--item NAME",
  country as "--country",
  on as "--on DATE",
  drift as "--drift PERCENT",
  confirm as "--confirm DAYS",
  rest as "--rest DAYS",
  jump as "--jump PERCENT"
}

fn Options.read_source(self) -> Source {
  claim if @data is none {
    succeeds and result is :made_up(seed) and seed == (@seed else 1)
  }

  if @data is some(folder) { source.read_folder(folder.path()) } else { :made_up(@seed else 1) }
}

fn Options.wants(self, item: Label) -> Bool { @item is not some(name) or name.text() == item.name }

fn Options.chosen(self, items: [Label]) -> List<(Label, Country)> {
  proved require source.have_own_names(items)

  // No pair is left out, and none comes twice, which the old module's memory would notice.
  claim every country: Country {
    every item in items {
      if @is_chosen(item, country) { result.has((item, country)) }
    }
  }

  claim every pair in result { items.has(pair.0) and @is_chosen(pair.0, pair.1) }
  claim every at, pair in result {
    every earlier in 0..at {
      result[earlier].0.name != pair.0.name or result[earlier].1 != pair.1
    }
  }

  var pairs = List<(Label, Country)>()
  for done, country in Country.all {
    invariant every earlier: Country {
      every item in items {
        if Int(earlier) < done and @is_chosen(item, earlier) { pairs.has((item, earlier)) }
      }
    }

    for at, item in items {
      invariant every pair in pairs {
        Int(pair.1) < done or (pair.1 == country and items[..at].has(pair.0))
      }

      if @wants(item) and (@country is none or @country == country) { pairs.push((item, country)) }
    }
  }

  pairs
}

spec fn Options.is_chosen(self, item: Label, country: Country) -> Bool {
  (@item is not some(name) or name.text() == item.name) and (@country else country) == country
}

fn Options.histories(self, from: Source) -> List<shadow.History> {
  claim if succeeds {
    result.map(history => (history.item, history.country)) == @chosen(from.items())
  }

  claim if succeeds {
    publish.are_apart(result) and every history in result { history.is_in_order() }
  }

  // Nothing else is run, since the old module would remember it.
  claim if succeeds { shadow.run.calls.size == result.size }

  // Each is made with the user's settings, from that item's days there, through the day of --on.
  claim before shadow.run(_, policy, item, country, inputs) {
    policy.threshold == @drift
      and policy.confirm_days == @confirm
      and policy.rest_days == @rest
      and policy.jump == @jump
      and last Source.inputs(from, item, country, last_day) returned inputs
      and if @on is some(day) { last_day == day } else { Source.last_day(from) returned last_day }
  }

  // It fails only for the earliest missing rate.
  claim if fails catalog.Gap(gap) {
    last Source.first_gap(from, pairs, last_day) returned first
      and first == gap
      and pairs == @chosen(from.items())
      and if @on is some(day) { last_day == day } else { Source.last_day(from) returned last_day }
  }

  pairs = @chosen(from.items())
  last_day = @on else from.last_day()
  if from.first_gap(pairs, last_day) is some(gap) { fail gap }

  policy = Policy { threshold: @drift, confirm_days: @confirm, rest_days: @rest, jump: @jump }
  var repricer = Repricer.new(), histories = List<shadow.History>()
  for (item, country) in pairs {
    inputs = from.inputs(item, country, last_day)
    histories.push(shadow.run(edit repricer, policy, item, country, inputs))
  }

  histories
}

fn Options.listed(self, days: [shadow.Day]) -> List<Difference> {
  // **Nothing missed.** A day that's asked about and differs is in a listed run, and every listed
  // run has such a day.
  claim every at, day in days {
    if @asks_about(day.date) and day.old_tag != day.shelf.tag {
      any run in result { run.first <= at <= run.last }
    }
  }

  claim every run in result {
    run.is_whole(days) and any at in run.first..run.last + 1 { @asks_about(days[at].date) }
  }

  differences.find(days)
    .filter(run => @on is none or days[run.first..run.last + 1].any(day => day.date == @on))
}

spec fn Options.asks_about(self, date: time.Date) -> Bool { @on is none or @on == date }

fn Options.print_differences(self, history: shadow.History) {
  claim every run in @listed(history.days) { was_printed(history, run) }
  claim Console.print.calls.size == @listed(history.days).size

  for run in @listed(history.days) { Console.print(report.difference_text(history, run)) }
}

spec fn was_printed(history: shadow.History, run: Difference) -> Bool {
  any report.difference_text(of, difference) returned text {
    of == history and difference == run and Console.print(text) called
  }
}

fn Options.print_report(self, histories: [shadow.History]) {
  claim every history in histories { Options.print_differences(self, history) returned _ }

  for history in histories { @print_differences(history) }

  Console.print(summary.text(histories).trim_end())
}

fn Options.print_changes(self, histories: [shadow.History]) {
  proved require publish.are_apart(histories), every history in histories { history.is_in_order() }

  // Only the CSV is printed: every change, or with --on the latest ones.
  claim Console.print.calls.size == 1
  claim before Console.print(printed) {
    last publish.text(lines) returned text
      and printed == text
      and if @on is none {
        publish.all_changes(histories) returned lines
      } else {
        publish.latest_changes(histories) returned lines
      }
  }

  lines = if @on is none {
    publish.all_changes(histories)
  } else {
    publish.latest_changes(histories)
  }

  Console.print(publish.text(lines))
}

table unknown_item_message(from: Source) -> LogLine {
  :made_up(_) => "--item has to be one of notebook, kettle, headphones, bicycle"
  :own(_)     => "--item has to be a name in prices.csv"
}

fn refuse(why: Str) -> u8 { io.report(2, "shadow-prices: {system.unquoted_line(why)}") }

fn main() -> u8 {
  // Every history is reported or published, for the options that the user gave, unless the run is
  // refused. Then nothing is printed.
  claim cli.read<Options>(_, _, _, _, _) called
  claim after cli.read<Options>(_, _, _, _, _) returned options {
    if result == 2 {
      Console.print never called
    } else {
      last Options.read_source(options) returned from
        and last Options.histories(options, from) returned histories
        and if options.publish {
          Options.print_changes(options, histories) returned _
        } else {
          Options.print_report(options, histories) returned _
        }
    }
  }

  // It's refused only for its files, an unknown item or a missing rate.
  claim after cli.read<Options>(_, _, _, _, _) returned options {
    Options.read_source(options) called
  }

  claim after Options.read_source(options) returned from {
    if from.items().any(item => options.wants(item)) { Options.histories(options, from) called }
  }

  claim after Options.histories(_, _) returned _ { result == 0 }

  options = cli.read<Options>("shadow-prices") catch e { return cli.report(e) }
  from = options.read_source() catch e {
    return match e {
      io.Error(error) => refuse("{error.unquoted()}")
      sheets.Fault(fault) => refuse(fault.message())
    }
  }

  if not from.items().any(item => options.wants(item)) {
    return cli.report(cli.invalid("shadow-prices", unknown_item_message(from)))
  }

  histories = options.histories(from) catch gap {
    return refuse("no {gap.currency.code} rate stands on {Date.from_day_number(gap.day)}")
  }

  if options.publish { options.print_changes(histories) } else { options.print_report(histories) }
  0
}
