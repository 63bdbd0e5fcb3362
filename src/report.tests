import ./legacy { Repricer }
import ./money { Cents, PercentOff, Rate }
import ./repricing { Policy }
import ./year { Input }

fn input(day: Int, rate: Rate, cents: Cents = 10_000, percent_off: PercentOff? = none) -> Input {
  Input { date: year.date(1, day), terms: Terms { cents, percent_off }, rate }
}

fn listed(inputs: [Input]) -> Text {
  var repricer = Repricer.new()
  history =
    shadow.run(edit repricer, Policy { confirm_days: 2, rest_days: 3 }, :kettle, :de, inputs)
  differences.find(history.days).map(run => difference_text(history, run)).join("")
}

test "a difference runs from the change that set it up to the day that ends it" {
  inputs = [input(1, 1_000_000), input(2, 1_050_000), input(3, 1_070_000), input(4, 1_070_000)]
  expect listed(inputs) == """
    Kettle in Germany (EUR): differs for 2 days, 2027-01-02 to 2027-01-03
      date        converted   drift     old     new     why
      2027-01-01     100.00           99.99  =  99.99   launched at $100.00
      2027-01-02     105.00  +5.00%  104.99  ≠  99.99   old followed the rate; new held (drift hasn't lasted)
      2027-01-03     107.00  +7.00%  106.99  ≠  99.99   old followed the rate; new held (changed too recently)
      2027-01-04     107.00  +7.00%  106.99  =  106.99  old held; new followed a lasting drift

    """
}

test "a difference that's still open ends on the last day" {
  inputs = [
    input(1, 1_000_000),
    input(2, 980_000, percent_off: 20),
    input(3, 980_000, percent_off: 20),
  ]
  expect listed(inputs) == """
    Kettle in Germany (EUR): differs for 2 days, 2027-01-02 to 2027-01-03
      date        converted   drift                old     new                why
      2027-01-01     100.00                      99.99  =  99.99              launched at $100.00
      2027-01-02      98.00  -2.00%  77.99 (was 97.99)  ≠  79.99 (was 99.99)  20% off begins; new ignored the drift
      2027-01-03      98.00  -2.00%  77.99 (was 97.99)  ≠  79.99 (was 99.99)  old held; new held (promotion)

    """
}

test "all that the seller did on a day is named" {
  sale = Terms { cents: 650, percent_off: 15 }
  expect seller_notes(none, sale) == ["launched at $6.50", "15% off begins"]
  expect seller_notes(sale, Terms { cents: 700 })
    == ["seller's price is now $7.00", "promotion ends"]
  expect seller_notes(sale, sale).is_empty()
}
