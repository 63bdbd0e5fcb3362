import ./repricing { Policy }
import ./samples { BusySeller, Event, Range, history_of, input }
import ./shadow { Input }
import ./year { Item }

fn listed(inputs: [Input]) -> Text {
  history = history_of(inputs, Policy { confirm_days: 2, rest_days: 3 })
  differences.find(history.days).map(run => difference_text(history, run)).join("")
}

test "a difference runs from the change that set it up to the day that ends it" {
  inputs = [input(1, 1_000_000), input(2, 1_050_000), input(3, 1_070_000), input(4, 1_070_000)]
  expect listed(inputs) == """
    Kettle in Germany (EUR): differs for 2 days, 2027-01-02 to 2027-01-03
      date        converted   drift     old     new     why
      2027-01-01     100.00           99.99  =  99.99   launched at $100.00
      2027-01-02     105.00  +5.00%  104.99  ≠  99.99   old followed the rate; new held (drift hasn't lasted)
      2027-01-03     107.00  +7.00%  106.99  ≠  99.99   old followed the rate; new held (changed too recently)
      2027-01-04     107.00  +7.00%  106.99  =  106.99  old held; new followed a lasting drift

    """
}

test "a difference that's still open ends on the last day" {
  inputs = [
    input(1, 1_000_000),
    input(2, 980_000, percent_off: 20),
    input(3, 980_000, percent_off: 20),
  ]
  expect listed(inputs) == """
    Kettle in Germany (EUR): differs for 2 days, 2027-01-02 to 2027-01-03
      date        converted   drift                old     new                why
      2027-01-01     100.00                      99.99  =  99.99              launched at $100.00
      2027-01-02      98.00  -2.00%  77.99 (was 97.99)  ≠  79.99 (was 99.99)  20% off begins; new ignored the drift
      2027-01-03      98.00  -2.00%  77.99 (was 97.99)  ≠  79.99 (was 99.99)  old held; new held (promotion)

    """
}

test "all that the seller did on a day is named" {
  sale = Terms { cents: 650, percent_off: 15 }
  expect seller_notes(none, sale) == ["launched at $6.50", "15% off begins"]
  expect seller_notes(sale, Terms { cents: 700 })
    == ["seller's price is now $7.00", "promotion ends"]
  expect seller_notes(sale, sale).is_empty()
}

test "each reason has its own words, beside the day's amounts in its currency" {
  inputs = [
    input(1, 98_000_000, 1000),
    input(2, 100_900_000, 1000),
    input(3, 95_100_000, 1000),
    input(4, 101_000_000, 1000),
    input(5, 103_000_000, 1000),
    input(6, 103_100_000, 1000),
    input(7, 115_000_000, 1000),
    input(8, 115_000_000, 1000),
    input(9, 106_500_000, 2000),
    input(10, 106_500_000, 2000, 19),
    input(11, 120_000_000, 2000, 19),
    input(12, 120_000_000, 1000, 19),
    input(13, 120_000_000, 1000),
    input(14, 130_000_000, 900),
    input(15, 130_000_000, 900),
    input(16, 140_000_000, 900),
  ]
  policy = Policy { confirm_days: 2, rest_days: 3, jump: 25 }
  days = history_of(inputs, policy, country: :jp).days
  expect Reason.all.all(reason => days.any(day => day.shelf.reason == reason))
  expect List.filled_by(days.size, at => row(:jp, days, at)[1..].join("|")).join("\n") == """
    980||980|=|980|launched at $10.00
    1,009|+2.95%|980|=|980|old held; new held (small drift)
    951|-2.95%|980|=|980|old held; new held (small drift)
    1,010|+3.06%|980|=|980|old held; new held (drift hasn't lasted)
    1,030|+5.10%|1,080|≠|980|old followed the rate; new held (rounds to the same price)
    1,031|+5.20%|1,080|=|1,080|old held; new followed a lasting drift
    1,150|+11.54%|1,180|≠|1,080|old followed the rate; new held (drift hasn't lasted)
    1,150|+11.54%|1,180|≠|1,080|old held; new held (changed too recently)
    2,130||2,180|≠|2,080|seller's price is now $20.00; rounded differently
    2,130|0.00%|1,680 (was 2,180)|≠|1,680|19% off begins; new 30-day low is 980
    2,400|+12.67%|1,980 (was 2,380)|≠|1,680|old followed the rate; new held (promotion)
    1,200||980 (was 1,180)|≠|780 (was 980)|seller's price is now $10.00; new kept the promotion's rate
    1,200|+12.67%|1,180|≠|1,080|promotion ends; new ignored the drift
    1,170||1,180|≠|980|seller's price is now $9.00; old held; new kept its last rate
    1,170|+22.00%|1,180|≠|980|old held; new held (changed too recently)
    1,260|+31.38%|1,280|=|1,280|old followed the rate; new followed a jump
    """
}

test "rounding is blamed whichever side comes out higher" {
  rate = each(104_000, 106_000)  // These give 9.99 and 10.99, against the new 10.49.
  expect listed([input(1, rate)]).ends_with("10.49  launched at $100.00; rounded differently\n")
}

test "a discount that's rounded differently isn't blamed on the drift" {
  rate = each(920_000, 930_000)  // The first hasn't drifted at all, and both give 5.99.
  expect listed([input(1, 920_000, 650), input(2, rate, 650, 20)])
    .ends_with("4.99 (was 5.99)  ≠  4.49 (was 5.99)  20% off begins; rounded differently\n")
}

test "a discount that the old module rounds away is put down to rounding" {
  expect listed([input(1, 1_000_000, 600), input(2, 1_000_000, 600, 1)])
    .ends_with("5.99  ≠  5.49 (was 5.99)  1% off begins; old held; rounded differently\n")
}

test "a former price that's rounded differently is put down to rounding" {
  expect listed([input(1, 1_004_000), input(2, 1_004_000, percent_off: 20)])
    .ends_with("79.99 (was 99.99)  ≠  79.99 (was 100.49)  20% off begins; rounded differently\n")
}

// Checks the row of each day on which a discount starts, changes or ends. To find out whether the
// drift mattered, it replays the day with a rate that has never moved.
fn expect_true_blame(policy: Policy, item: Item, country: Country, inputs: [Input]) {
  days = history_of(inputs, policy, item, country).days
  for at, day in days {
    if at == 0 or inputs[at].terms.percent_off == inputs[at - 1].terms.percent_off { continue }

    steady = [Input { ..inputs[at - 1], rate: inputs[at].rate }, inputs[at]]
    replayed = history_of(steady, policy, item, country).days[1]
    drift_mattered =
      replayed.shelf.tag.price != day.shelf.tag.price or replayed.shelf.regular != day.shelf.regular

    // A low that isn't the regular price parts the two "was" prices, however they're rounded.
    is_down_to_low = day.shelf.low != day.shelf.regular and day.old_tag.price == day.shelf.tag.price

    written = row(country, days, at).join(" ")
    is_repriced = inputs[at].terms.cents != inputs[at - 1].terms.cents
    expect written.contains("ignored the drift") == (drift_mattered and not is_repriced)
    expect written.contains("new followed")
      == (day.shelf.regular != days[at - 1].shelf.regular and not is_repriced)
    expect written.contains("rounded")
      == (written.contains("≠") and not drift_mattered and not is_down_to_low)
  }
}

test "a promotion's start or end blames the drift if it mattered, and else the rounding" (
  seed: Int,
  policy: Policy,
  item: Item,
  country: Country,
) {
  expect_true_blame(policy, item, country, year.inputs(seed, item, country))
}

test "the blame is the same whatever else happens on the day that a discount changes" (
  events: [Event; 250],
) {
  // The moves are small, so that the old price often holds, and the drift often doesn't matter.
  seller = BusySeller {
    wait_days: Range { low: 1, high: 1 },
    rate: Range { low: 1_000_000, high: 1_030_000, step: 10_000 },
    cents: Range { low: 1000, high: 1060 },
    percent_off: Range { low: 1, high: 8 },
  }

  policy = Policy { threshold: 0.5, confirm_days: 1, rest_days: 2, jump: 2 }
  expect_true_blame(policy, :kettle, each(:de, :fi), seller.inputs(events))
}

test "a price that converted to nothing is listed, with no drift" {
  expect listed([input(1, 1), input(2, 1_000_000)]) == """
    Kettle in Germany (EUR): differs for 2 days, 2027-01-01 to 2027-01-02
      date        converted  drift    old     new   why
      2027-01-01       0.00          0.99  ≠  0.49  launched at $100.00; rounded differently
      2027-01-02     100.00         99.99  ≠  0.49  old followed the rate; new held (drift hasn't lasted)

    """
}

test "a reader can find each new former price of a run in an earlier row" (events: [Event; 100]) {
  // A wait can outlast a low's 30 days, so an earlier price is sometimes just out of reach.
  seller = BusySeller {
    wait_days: Range { low: 1, high: 35 },
    rate: Range { low: 900_000, high: 1_100_000, step: 10_000 },
    cents: Range { low: 9000, high: 11_000, step: 100 },
    percent_off: Range { low: 1, high: 99 },
  }

  days = history_of(seller.inputs(events)).days
  for run in differences.find(days) {
    causes = run.causes(days)
    for at in run.first..=run.last {
      if days[at].shelf.tag.former is some(former) {
        expect causes.any(cause => cause < at and days[cause].shelf.tag.price == former)
      }
    }
  }
}
