// Drifts that --jump follows at once.
import server/scenarios
import ./helpers { devaluation, expect_listing, expect_output, with_tool, write_sheet }

test "each jump is published on its day, and a smaller drift waits" with scenarios {
  with_tool(() => {
    write_sheet(:rates, [
      "2027-03-01,BRL,5", "2027-03-02,BRL,5.4999", "2027-03-03,BRL,5.5", "2027-03-04,BRL,4.9501",
      "2027-03-05,BRL,4.95", "2027-03-06,BRL,5.6", "2027-03-07,BRL,5.85", "2027-03-15,BRL,5.85",
      "2027-03-22,BRL,5.85",
    ])
    write_sheet(:prices, ["2027-03-01,lamp,br,100"])
    expect_output(
      "--data shop --jump 10 --publish",
      """
        date,item,country,currency,price,was
        2027-03-01,lamp,br,BRL,499.90,
        2027-03-03,lamp,br,BRL,549.90,
        2027-03-05,lamp,br,BRL,494.90,
        2027-03-06,lamp,br,BRL,559.90,
        2027-03-20,lamp,br,BRL,584.90,
        """,
    )
  })
}

test "a day's price list has that day's jump" with scenarios {
  expect_listing(
    "--item bicycle --country ch --on 2027-06-08 --jump 5 --publish",
    """
      date,item,country,currency,price,was
      2027-06-08,bicycle,ch,CHF,745.50,
      """,
  )
}

test "a jump ends one table, starts the next, and is counted" with scenarios {
  with_tool(() => {
    write_sheet(:rates, [
      "2027-03-01,BRL,5", "2027-03-02,BRL,5.2", "2027-03-03,BRL,5.4", "2027-03-04,BRL,5.6",
      "2027-03-06,BRL,5.8", "2027-03-11,BRL,5.8",
    ])
    write_sheet(:prices, ["2027-03-01,lamp,br,100"])
    expect_output(
      "--data shop --jump 10",
      """
        lamp in Brazil (BRL): differs for 2 days, 2027-03-02 to 2027-03-03
          date        converted    drift     old     new     why
          2027-03-01     500.00           499.90  =  499.90  launched at $100.00
          2027-03-02     520.00   +4.00%  519.90  ≠  499.90  old followed the rate; new held (drift hasn't lasted)
          2027-03-03     540.00   +8.00%  539.90  ≠  499.90  old followed the rate; new held (drift hasn't lasted)
          2027-03-04     560.00  +12.00%  559.90  =  559.90  old followed the rate; new followed a jump

        lamp in Brazil (BRL): differs for 6 days, 2027-03-06 to 2027-03-11
          date        converted    drift     old     new     why
          2027-03-04     560.00  +12.00%  559.90  =  559.90  old followed the rate; new followed a jump
          2027-03-06     580.00   +3.57%  579.90  ≠  559.90  old followed the rate; new held (drift hasn't lasted)
          2027-03-11     580.00   +3.57%  579.90  ≠  559.90  old held; new held (changed too recently)

        8 of 11 daily prices differ.
                                                           old  new
          price changes                                      4    1
            from rates alone                                 4    1
            from rates alone, during a promotion             0    0
          daily prices with an ending that isn't allowed     0    0
          daily prices whose "was" had never been offered    0    0
        """,
    )
  })
}

test "a jump's row names it, or says that it rounds to the same price" with scenarios {
  with_tool(() => {
    write_sheet(:rates, ["2027-03-01,EUR,0.9", "2027-03-02,EUR,0.94", "2027-03-03,EUR,1.02"])
    write_sheet(:prices, ["2027-03-01,lamp,fi,100", "2027-03-01,pin,fi,1"])
    expect_output(
      "--data shop --jump 7.5 --confirm 1 --rest 1",
      """
        lamp in Finland (EUR): differs for 3 days, 2027-03-01 to 2027-03-03
          date        converted   drift     old     new     why
          2027-03-01      90.00           89.99  ≠  89.90   launched at $100.00; rounded differently
          2027-03-02      94.00  +4.44%   93.99  ≠  93.90   old followed the rate; new followed a lasting drift
          2027-03-03     102.00  +8.51%  101.99  ≠  101.90  old followed the rate; new followed a jump

        pin in Finland (EUR): differs for 3 days, 2027-03-01 to 2027-03-03
          date        converted    drift   old     new   why
          2027-03-01       0.90           0.99  ≠  0.90  launched at $1.00; rounded differently
          2027-03-03       1.02  +13.33%  0.99  ≠  0.90  old held; new held (rounds to the same price)

        6 of 6 daily prices differ.
                                                           old  new
          price changes                                      2    2
            from rates alone                                 2    2
            from rates alone, during a promotion             0    0
          daily prices with an ending that isn't allowed     6    0
          daily prices whose "was" had never been offered    0    0
        """,
    )
  })
}

test "a cheap item's jump adds up until it reaches another ending" with scenarios {
  with_tool(() => {
    write_sheet(:rates, [
      "2027-03-01,EUR,0.9", "2027-03-02,EUR,1", "2027-03-03,EUR,1.08", "2027-03-04,EUR,1.25",
    ])
    write_sheet(:prices, ["2027-03-01,pin,fi,1"])
    expect_output(
      "--data shop --jump 10",
      """
        pin in Finland (EUR): differs for 4 days, 2027-03-01 to 2027-03-04
          date        converted    drift   old     new   why
          2027-03-01       0.90           0.99  ≠  0.90  launched at $1.00; rounded differently
          2027-03-04       1.25  +38.88%  0.99  ≠  1.50  old held; new followed a jump

        4 of 4 daily prices differ.
                                                           old  new
          price changes                                      0    1
            from rates alone                                 0    1
            from rates alone, during a promotion             0    0
          daily prices with an ending that isn't allowed     4    0
          daily prices whose "was" had never been offered    0    0
        """,
    )
  })
}

test "the made-up year's spike is followed back down" with scenarios {
  expect_listing(
    "--item headphones --country jp --on 2027-03-17 --jump 5",
    """
      Headphones in Japan (JPY): differs for 1 day, 2027-03-17 to 2027-03-17
        date        converted   drift     old     new     why
        2027-03-12     22,254  -7.10%  22,280  =  22,280  old followed the rate; new followed a jump
        2027-03-17     22,571  +1.42%  22,580  ≠  22,280  old followed the rate; new held (small drift)

      57 of 76 daily prices differ.
                                                         old  new
        price changes                                      8    2
          from rates alone                                 8    2
          from rates alone, during a promotion             0    0
        daily prices with an ending that isn't allowed     0    0
        daily prices whose "was" had never been offered    0    0
      """,
  )
}

test "a jump is followed on the one day between two promotions" with scenarios {
  with_tool(() => {
    write_sheet(:rates, devaluation)
    write_sheet(:prices, ["2027-01-01,lamp,br,100"])
    write_sheet(:promotions, [
      "2027-01-02,2027-01-07,lamp,br,10", "2027-01-09,2027-01-14,lamp,br,10",
    ])
    expect_output(
      "--data shop --jump 10",
      """
        lamp in Brazil (BRL): differs for 5 days, 2027-01-03 to 2027-01-07
          date        converted    drift                  old     new                  why
          2027-01-01     500.00                        499.90  =  499.90               launched at $100.00
          2027-01-02     500.00    0.00%  449.90 (was 499.90)  =  449.90 (was 499.90)  10% off begins
          2027-01-03     590.00  +18.00%  530.90 (was 589.90)  ≠  449.90 (was 499.90)  old followed the rate; new held (promotion)
          2027-01-08     590.00  +18.00%               589.90  =  589.90               promotion ends; new followed a jump

        lamp in Brazil (BRL): differs for 6 days, 2027-01-09 to 2027-01-14
          date        converted    drift                  old     new                  why
          2027-01-02     500.00    0.00%  449.90 (was 499.90)  =  449.90 (was 499.90)  10% off begins
          2027-01-08     590.00  +18.00%               589.90  =  589.90               promotion ends; new followed a jump
          2027-01-09     590.00    0.00%  530.90 (was 589.90)  ≠  530.90               10% off begins; new 30-day low is 449.90
          2027-01-15     590.00    0.00%               589.90  =  589.90               promotion ends

        11 of 19 daily prices differ.
                                                           old  new
          price changes                                      5    4
            from rates alone                                 1    0
            from rates alone, during a promotion             1    0
          daily prices with an ending that isn't allowed     0    0
          daily prices whose "was" had never been offered    5    0
        """,
    )
  })
}

test "a jump is followed as a promotion ends, even to the sale's own price" with scenarios {
  with_tool(() => {
    write_sheet(:rates, ["2027-01-01,BRL,5", "2027-01-03,BRL,4.5", "2027-01-06,BRL,4.5"])
    write_sheet(:prices, ["2027-01-01,lamp,br,100"])
    write_sheet(:promotions, ["2027-01-02,2027-01-04,lamp,br,10"])
    expect_output(
      "--data shop --jump 10",
      """
        lamp in Brazil (BRL): differs for 2 days, 2027-01-03 to 2027-01-04
          date        converted    drift                  old     new                  why
          2027-01-01     500.00                        499.90  =  499.90               launched at $100.00
          2027-01-02     500.00    0.00%  449.90 (was 499.90)  =  449.90 (was 499.90)  10% off begins
          2027-01-03     450.00  -10.00%  404.90 (was 449.90)  ≠  449.90 (was 499.90)  old followed the rate; new held (promotion)
          2027-01-05     450.00  -10.00%               449.90  =  449.90               promotion ends; new followed a jump

        2 of 6 daily prices differ.
                                                           old  new
          price changes                                      3    1
            from rates alone                                 1    0
            from rates alone, during a promotion             1    0
          daily prices with an ending that isn't allowed     0    0
          daily prices whose "was" had never been offered    0    0
        """,
    )
  })
}

test "a seller's cut as a promotion ends isn't turned into a rise by a jump" with scenarios {
  with_tool(() => {
    write_sheet(:rates, devaluation)
    write_sheet(:prices, ["2027-01-01,lamp,br,100", "2027-01-05,lamp,br,99"])
    write_sheet(:promotions, ["2027-01-02,2027-01-04,lamp,br,10"])
    expect_output(
      "--data shop --jump 10 --publish",
      """
        date,item,country,currency,price,was
        2027-01-01,lamp,br,BRL,499.90,
        2027-01-02,lamp,br,BRL,449.90,499.90
        2027-01-05,lamp,br,BRL,494.90,
        2027-01-06,lamp,br,BRL,583.90,
        """,
    )
  })
}

test "a seller's rise isn't turned into a cut by a jump, which follows a day later" with scenarios {
  with_tool(() => {
    write_sheet(:rates, ["2027-03-01,BRL,5", "2027-03-02,BRL,4", "2027-03-04,BRL,4"])
    write_sheet(:prices, ["2027-03-01,lamp,br,100", "2027-03-02,lamp,br,110"])
    expect_output(
      "--data shop --jump 10",
      """
        lamp in Brazil (BRL): differs for 1 day, 2027-03-02 to 2027-03-02
          date        converted    drift     old     new     why
          2027-03-01     500.00           499.90  =  499.90  launched at $100.00
          2027-03-02     440.00           439.90  ≠  549.90  seller's price is now $110.00; new kept its last rate
          2027-03-03     440.00  -20.00%  439.90  =  439.90  old held; new followed a jump

        1 of 4 daily prices differ.
                                                           old  new
          price changes                                      1    2
            from rates alone                                 0    1
            from rates alone, during a promotion             0    0
          daily prices with an ending that isn't allowed     0    0
          daily prices whose "was" had never been offered    0    0
        """,
    )
  })
}
