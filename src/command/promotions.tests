// A promotion's 30-day low, and the drift that waits for the promotion to end.
import server/scenarios
import ./helpers { devaluation, expect_listing, expect_output, with_tool, write_sheet }

test "an item that's launched in a promotion has no low to explain" with scenarios {
  expect_listing(
    "--item bicycle --country kw --on 2027-07-12",
    """
      Bicycle in Kuwait (KWD): differs for 3 days, 2027-07-10 to 2027-07-12
        date        converted   drift                    old     new      why
        2027-07-10    277.317          235.750 (was 277.250)  ≠  235.500  launched at $899.00; 15% off begins; rounded differently
        2027-07-12    276.959  -0.12%  235.750 (was 277.250)  ≠  235.500  old held; new held (promotion)

      3 of 3 daily prices differ.
                                                         old  new
        price changes                                      0    0
          from rates alone                                 0    0
          from rates alone, during a promotion             0    0
        daily prices with an ending that isn't allowed     0    0
        daily prices whose "was" had never been offered    3    0
      """,
  )
}

test "a lower price that ended 30 days before a promotion is its low, and is named" with scenarios {
  expect_listing(
    "--seed 25 --item kettle --country de --on 2027-11-17",
    """
      Kettle in Germany (EUR): differs for 57 days, 2027-09-22 to 2027-11-17
        date        converted   drift                old     new                why
        2027-04-01      38.20                      37.99  =  37.99              seller's price is now $42.00
        2027-06-04      37.60  -1.57%              37.99  =  37.99              old followed the rate; new held (small drift)
        2027-09-22      38.73  +1.38%              38.99  ≠  37.99              old followed the rate; new held (small drift)
        2027-10-17      39.37  +3.06%              38.99  ≠  39.49              old held; new followed a lasting drift
        2027-10-18      39.56  +0.48%              39.99  ≠  39.49              old followed the rate; new held (small drift)
        2027-10-19      39.31  -0.15%              38.99  ≠  39.49              old followed the rate; new held (small drift)
        2027-11-04      39.56  +0.48%              39.99  ≠  39.49              old followed the rate; new held (small drift)
        2027-11-05      39.31  -0.15%              38.99  ≠  39.49              old followed the rate; new held (small drift)
        2027-11-12      39.64  +0.68%              39.99  ≠  39.49              old followed the rate; new held (small drift)
        2027-11-15      39.76  +0.99%  31.99 (was 39.99)  ≠  31.49 (was 37.99)  20% off begins; new ignored the drift; new 30-day low is 37.99
        2027-11-17      40.20  +2.10%  31.99 (was 39.99)  ≠  31.49 (was 37.99)  old held; new held (promotion)

      117 of 321 daily prices differ.
                                                         old  new
        price changes                                     31    3
          from rates alone                                29    1
          from rates alone, during a promotion             0    0
        daily prices with an ending that isn't allowed     0    0
        daily prices whose "was" had never been offered    0    0
      """,
  )
}

test "a lower price that ended 31 days before a promotion isn't its low" with scenarios {
  expect_listing(
    "--seed 15 --item kettle --country br --on 2027-11-15",
    """
      Kettle in Brazil (BRL): differs for 42 days, 2027-10-05 to 2027-11-15
        date        converted   drift                  old     new                  why
        2027-09-30     230.02  -5.23%               229.90  ≠  242.90               old followed the rate; new held (drift hasn't lasted)
        2027-10-02     229.93  -5.26%               229.90  =  229.90               old held; new followed a lasting drift
        2027-10-05     234.01  +1.77%               233.90  ≠  229.90               old followed the rate; new held (small drift)
        2027-10-08     238.07  +3.54%               237.90  ≠  229.90               old followed the rate; new held (drift hasn't lasted)
        2027-10-12     241.13  +4.87%               240.90  ≠  229.90               old followed the rate; new held (changed too recently)
        2027-10-16     238.43  +3.69%               240.90  ≠  238.90               old held; new followed a lasting drift
        2027-10-21     243.54  +2.14%               243.90  ≠  238.90               old followed the rate; new held (small drift)
        2027-11-02     240.75  +0.97%               240.90  ≠  238.90               old followed the rate; new held (small drift)
        2027-11-15     244.83  +2.68%  195.90 (was 244.90)  ≠  190.90 (was 238.90)  20% off begins; new ignored the drift

      207 of 260 daily prices differ.
                                                         old  new
        price changes                                     51    5
          from rates alone                                49    3
          from rates alone, during a promotion             0    0
        daily prices with an ending that isn't allowed     0    0
        daily prices whose "was" had never been offered    0    0
      """,
  )
}

test "a rise on the day before a promotion doesn't raise its former price" with scenarios {
  expect_listing(
    "--seed 10 --item kettle --country br --on 2027-11-15",
    """
      Kettle in Brazil (BRL): differs for 1 day, 2027-11-15 to 2027-11-15
        date        converted   drift                  old     new                  why
        2027-10-19     213.85  -4.19%               215.90  ≠  213.90               old held; new followed a lasting drift
        2027-11-12     223.81  +4.65%               223.90  ≠  213.90               old followed the rate; new held (drift hasn't lasted)
        2027-11-14     223.81  +4.65%               223.90  =  223.90               old held; new followed a lasting drift
        2027-11-15     221.31  -1.11%  176.90 (was 220.90)  ≠  178.90 (was 213.90)  20% off begins; new ignored the drift; new 30-day low is 213.90

      239 of 260 daily prices differ.
                                                         old  new
        price changes                                     48    9
          from rates alone                                46    7
          from rates alone, during a promotion             0    0
        daily prices with an ending that isn't allowed     0    0
        daily prices whose "was" had never been offered    0    0
      """,
  )
}

test "a low has its row even if it isn't shown, and was set months before" with scenarios {
  expect_listing(
    "--seed 3 --item kettle --country jp --on 2027-05-05",
    """
      Kettle in Japan (JPY): differs for 16 days, 2027-04-20 to 2027-05-05
        date        converted   drift                old     new    why
        2027-01-31      5,674  -3.00%              5,680  =  5,680  old held; new followed a lasting drift
        2027-04-01      6,339                      6,380  =  6,380  seller's price is now $42.00
        2027-04-19      6,340  +0.01%              6,380  =  6,380  old followed the rate; new held (small drift)
        2027-04-20      6,286  -0.83%              6,280  ≠  6,380  old followed the rate; new held (small drift)
        2027-04-29      6,236  -1.62%  5,580 (was 6,280)  ≠  5,680  10% off begins; new ignored the drift; new 30-day low is 5,680
        2027-04-30      6,275  -1.00%  5,680 (was 6,280)  ≠  5,680  old followed the rate; new held (promotion)
        2027-05-03      6,226  -1.78%  5,580 (was 6,180)  ≠  5,680  old followed the rate; new held (promotion)
        2027-05-05      6,194  -2.28%  5,580 (was 6,180)  ≠  5,680  old held; new held (promotion)

      75 of 125 daily prices differ.
                                                         old  new
        price changes                                     29    3
          from rates alone                                27    1
          from rates alone, during a promotion             2    0
        daily prices with an ending that isn't allowed     0    0
        daily prices whose "was" had never been offered    3    0
      """,
  )
}

test "weekend sales don't keep the regular price at an old rate" with scenarios {
  with_tool(() => {
    write_sheet(:rates, devaluation)
    write_sheet(:prices, ["2027-01-01,lamp,br,100"])
    write_sheet(:promotions, [
      "2027-01-02,2027-01-03,lamp,br,10", "2027-01-09,2027-01-10,lamp,br,10",
      "2027-01-16,2027-01-17,lamp,br,10",
    ])
    expect_output(
      "--data shop --publish",
      """
        date,item,country,currency,price,was
        2027-01-01,lamp,br,BRL,499.90,
        2027-01-02,lamp,br,BRL,449.90,499.90
        2027-01-04,lamp,br,BRL,499.90,
        2027-01-09,lamp,br,BRL,449.90,
        2027-01-11,lamp,br,BRL,499.90,
        2027-01-15,lamp,br,BRL,589.90,
        2027-01-16,lamp,br,BRL,530.90,
        2027-01-18,lamp,br,BRL,589.90,
        """,
    )
  })
}

test "a drift is followed as a promotion ends, if it has been earned by then" with scenarios {
  with_tool(() => {
    write_sheet(:rates, [
      "2027-01-01,EUR,0.9", "2027-01-03,EUR,0.96", "2027-01-13,EUR,0.96", "2027-01-18,EUR,0.96",
    ])
    write_sheet(:prices, ["2027-01-01,lamp,fi,100", "2027-01-01,rug,fi,100"])
    write_sheet(:promotions, [
      "2027-01-02,2027-01-14,lamp,fi,10", "2027-01-02,2027-01-13,rug,fi,10",
    ])
    expect_output(
      "--data shop",
      """
        lamp in Finland (EUR): differs for 18 days, 2027-01-01 to 2027-01-18
          date        converted   drift                old     new                why
          2027-01-01      90.00                      89.99  ≠  89.90              launched at $100.00; rounded differently
          2027-01-02      90.00   0.00%  80.99 (was 89.99)  ≠  80.90 (was 89.90)  10% off begins; rounded differently
          2027-01-03      96.00  +6.66%  85.99 (was 95.99)  ≠  80.90 (was 89.90)  old followed the rate; new held (promotion)
          2027-01-15      96.00  +6.66%              95.99  ≠  95.90              promotion ends; rounded differently; new followed a lasting drift
          2027-01-18      96.00   0.00%              95.99  ≠  95.90              old held; new held (small drift)

        rug in Finland (EUR): differs for 18 days, 2027-01-01 to 2027-01-18
          date        converted   drift                old     new                why
          2027-01-01      90.00                      89.99  ≠  89.90              launched at $100.00; rounded differently
          2027-01-02      90.00   0.00%  80.99 (was 89.99)  ≠  80.90 (was 89.90)  10% off begins; rounded differently
          2027-01-03      96.00  +6.66%  85.99 (was 95.99)  ≠  80.90 (was 89.90)  old followed the rate; new held (promotion)
          2027-01-14      96.00  +6.66%              95.99  ≠  89.90              promotion ends; new ignored the drift
          2027-01-15      96.00  +6.66%              95.99  ≠  95.90              old held; new followed a lasting drift
          2027-01-18      96.00   0.00%              95.99  ≠  95.90              old held; new held (small drift)

        36 of 36 daily prices differ.
                                                           old  new
          price changes                                      6    5
            from rates alone                                 2    1
            from rates alone, during a promotion             2    0
          daily prices with an ending that isn't allowed    36    0
          daily prices whose "was" had never been offered   23    0
        """,
    )
  })
}
