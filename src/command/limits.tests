// The examples under "Known limits" in README.md.
import server/scenarios { write_file }
import ./helpers { devaluation, expect_output, with_tool, write_sheet }

// The rate is 5 on every day but 2 January.
fn write_spike(rate: Str) {
  write_sheet(:rates, [
    "2027-01-01,BRL,5",
    "2027-01-02,BRL,{rate}",
    "2027-01-03,BRL,5",
    "2027-01-13,BRL,5",
    "2027-01-20,BRL,5",
  ])
}

fn expect_lamp_prices(options: Str, changes: [(Text, Text)]) {
  var csv = "date,item,country,currency,price,was"
  for (date, price) in changes { csv.add("\n{date},lamp,br,BRL,{price},") }
  expect_output("--data shop --publish {options}", csv)
}

test "daily cuts of a cent hold an old rate, even after a jump" with scenarios {
  with_tool(() => {
    write_sheet(:rates, devaluation)
    var prices: List<Text> = ["2027-01-01,lamp,br,100"]
    for day in 2..=19 {
      prices.push("2027-01-{day.zero_pad(2)},lamp,br,99.{101 - day}")
    }

    write_sheet(:prices, prices)
    expect_lamp_prices("--jump 10", [("2027-01-01", "499.90"), ("2027-01-13", "498.90")])
  })
}

test "a rise of a cent locks in a one-day spike" with scenarios {
  with_tool(() => {
    write_spike("5.9")
    write_sheet(:prices, ["2027-01-01,lamp,br,100", "2027-01-02,lamp,br,100.01"])
    expect_lamp_prices("", [
      ("2027-01-01", "499.90"),
      ("2027-01-02", "589.90"),
      ("2027-01-16", "499.90"),
    ])
  })
}

test "a mistyped rate is a jump, and the move back from a jump up may not be" with scenarios {
  (rate, price, back_on) = each(("0.5", "49.90", "2027-01-03"), ("5.5", "549.90", "2027-01-16"))
  with_tool(() => {
    write_spike(rate)
    write_sheet(:prices, ["2027-01-01,lamp,br,100"])
    expect_lamp_prices("--jump 10", [
      ("2027-01-01", "499.90"),
      ("2027-01-02", price),
      (back_on, "499.90"),
    ])
  })
}

test "a file that's cut short in its last number passes" with scenarios {
  with_tool(() => {
    write_sheet(:rates, ["2027-01-01,BRL,5"])
    write_file("shop/prices.csv", "date,item,country,dollars\n2027-01-01,lamp,br,1")
    expect_lamp_prices("", [("2027-01-01", "4.90")])
  })
}

test "a seller's change that the old module follows late counts as the rate's" with scenarios {
  with_tool(() => {
    write_sheet(:rates, ["2027-03-01,BRL,5", "2027-03-04,BRL,5.006"])
    write_sheet(:prices, [
      "2027-03-01,lamp,br,100", "2027-03-03,lamp,br,100.95", "2027-03-04,lamp,br,100.95",
    ])
    write_sheet(:promotions, ["2027-03-02,2027-03-09,lamp,br,10"])
    expect_output(
      "--data shop",
      """
        lamp in Brazil (BRL): differs for 2 days, 2027-03-03 to 2027-03-04
          date        converted   drift                  old     new                  why
          2027-03-01     500.00                       499.90  =  499.90               launched at $100.00
          2027-03-02     500.00   0.00%  449.90 (was 499.90)  =  449.90 (was 499.90)  10% off begins
          2027-03-03     504.75          449.90 (was 499.90)  ≠  453.90 (was 499.90)  seller's price is now $100.95; old held; new kept the promotion's rate
          2027-03-04     505.36  +0.12%  454.90 (was 504.90)  ≠  453.90 (was 499.90)  old followed the rate; new held (promotion)

        2 of 4 daily prices differ.
                                                           old  new
          price changes                                      2    2
            from rates alone                                 1    0
            from rates alone, during a promotion             1    0
          daily prices with an ending that isn't allowed     0    0
          daily prices whose "was" had never been offered    1    0
        """,
    )
  })
}
