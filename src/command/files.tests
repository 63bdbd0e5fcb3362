// Files that --data accepts. Those that it doesn't are in refusals.tests.
import server/scenarios { write_file }
import ./helpers { expect_output, with_tool, write_sheet }

test "README.md's example is what's printed" with scenarios {
  with_tool(() => {
    write_sheet(:rates, [
      "2027-03-01,BRL,5", "2027-03-08,BRL,5.2", "2027-03-18,BRL,5.2", "2027-03-21,BRL,5.4",
      "2027-03-23,BRL,5.2",
    ])
    write_sheet(:prices, ["2027-03-01,lamp,br,100"])
    write_sheet(:promotions, ["2027-03-20,2027-03-22,lamp,br,20"])
    expect_output(
      "--data shop",
      """
        lamp in Brazil (BRL): differs for 7 days, 2027-03-08 to 2027-03-14
          date        converted   drift     old     new     why
          2027-03-01     500.00          499.90  =  499.90  launched at $100.00
          2027-03-08     520.00  +4.00%  519.90  ≠  499.90  old followed the rate; new held (drift hasn't lasted)
          2027-03-15     520.00  +4.00%  519.90  =  519.90  old held; new followed a lasting drift

        lamp in Brazil (BRL): differs for 3 days, 2027-03-20 to 2027-03-22
          date        converted   drift                  old     new                  why
          2027-03-01     500.00                       499.90  =  499.90               launched at $100.00
          2027-03-08     520.00  +4.00%               519.90  ≠  499.90               old followed the rate; new held (drift hasn't lasted)
          2027-03-15     520.00  +4.00%               519.90  =  519.90               old held; new followed a lasting drift
          2027-03-20     520.00   0.00%  415.90 (was 519.90)  ≠  415.90 (was 499.90)  20% off begins; new 30-day low is 499.90
          2027-03-21     540.00  +3.84%  431.90 (was 539.90)  ≠  415.90 (was 499.90)  old followed the rate; new held (promotion)
          2027-03-23     520.00   0.00%               519.90  =  519.90               promotion ends

        10 of 23 daily prices differ.
                                                           old  new
          price changes                                      4    3
            from rates alone                                 2    1
            from rates alone, during a promotion             1    0
          daily prices with an ending that isn't allowed     0    0
          daily prices whose "was" had never been offered    2    0
        """,
    )
    expect_output(
      "--data shop --publish",
      """
        date,item,country,currency,price,was
        2027-03-01,lamp,br,BRL,499.90,
        2027-03-15,lamp,br,BRL,519.90,
        2027-03-20,lamp,br,BRL,415.90,499.90
        2027-03-23,lamp,br,BRL,519.90,
        """,
    )
  })
}

test "the owner's own files are reported" with scenarios {
  with_tool(() => {
    write_file(
      "shop/rates.csv",
      "\u{feff}\"date\",\"currency\",\"rate\"\r\n2026-01-05,EUR,0.96\r\n2025-12-19,EUR,0.92\r\n\r\n\"2025-12-29\",\"EUR\",\"0.955\"\r\n2026-01-16,EUR,0.99\r\n2026-01-20,EUR,0.962\r\n",
    )
    write_sheet(:prices, ["2025-12-20,desk-lamp,de,100"])
    write_sheet(:promotions, [
      "2026-01-15,2026-01-18,desk-lamp,de,25", "2026-01-06,2026-01-07,*,*,10",
    ])
    expect_output(
      "--data shop",
      """
        desk-lamp in Germany (EUR): differs for 23 days, 2025-12-29 to 2026-01-20
          date        converted   drift                old     new                why
          2025-12-20      92.00                      91.99  =  91.99              launched at $100.00
          2025-12-29      95.50  +3.80%              95.99  ≠  91.99              old followed the rate; new held (drift hasn't lasted)
          2026-01-03      95.50  +3.80%              95.99  ≠  95.49              old held; new followed a lasting drift
          2026-01-06      96.00  +0.52%  85.99 (was 95.99)  ≠  85.49 (was 91.99)  10% off begins; new ignored the drift; new 30-day low is 91.99
          2026-01-08      96.00  +0.52%              95.99  ≠  95.49              promotion ends; new ignored the drift
          2026-01-15      96.00  +0.52%  71.99 (was 95.99)  ≠  71.49 (was 85.49)  25% off begins; new ignored the drift; new 30-day low is 85.49
          2026-01-16      99.00  +3.66%  73.99 (was 98.99)  ≠  71.49 (was 85.49)  old followed the rate; new held (promotion)
          2026-01-19      99.00  +3.66%              98.99  ≠  95.49              promotion ends; new ignored the drift
          2026-01-20      96.20  +0.73%              95.99  ≠  95.49              old followed the rate; new held (small drift)

        23 of 32 daily prices differ.
                                                           old  new
          price changes                                      7    5
            from rates alone                                 3    1
            from rates alone, during a promotion             1    0
          daily prices with an ending that isn't allowed     0    0
          daily prices whose "was" had never been offered    3    0
        """,
    )
  })
}

test "the smallest and largest numbers are priced, up to the last date" with scenarios {
  with_tool(() => {
    write_sheet(:rates, ["2099-12-29,KWD,0.000001", "2099-12-30,KWD,1000"])
    write_sheet(:prices, ["2099-12-29,pin,kw,0.01", "2099-12-30,yacht,kw,1000000"])
    expect_output(
      "--data shop --on 2099-12-31",
      """
        pin in Kuwait (KWD): differs for 2 days, 2099-12-30 to 2099-12-31
          date        converted  drift     old     new    why
          2099-12-29      0.000          0.250  =  0.250  launched at $0.01
          2099-12-30     10.000         10.250  ≠  0.250  old followed the rate; new held (drift hasn't lasted)
          2099-12-31     10.000         10.250  ≠  0.250  old held; new held (drift hasn't lasted)

        yacht in Kuwait (KWD): differs for 2 days, 2099-12-30 to 2099-12-31
          date                converted  drift                old     new              why
          2099-12-30  1,000,000,000.000         1,000,000,000.250  ≠  999,999,999.950  launched at $1,000,000.00; rounded differently
          2099-12-31  1,000,000,000.000  0.00%  1,000,000,000.250  ≠  999,999,999.950  old held; new held (small drift)

        4 of 5 daily prices differ.
                                                           old  new
          price changes                                      1    0
            from rates alone                                 1    0
            from rates alone, during a promotion             0    0
          daily prices with an ending that isn't allowed     0    0
          daily prices whose "was" had never been offered    0    0
        """,
    )
  })
}
