// Rounding to an ending, and when a row names it.
import server/scenarios
import ./helpers { expect_output, with_tool, write_sheet }

test "rounding is named when the seller reprices as a promotion starts" with scenarios {
  with_tool(() => {
    write_sheet(:rates, ["2027-03-01,JPY,150"])
    write_sheet(:prices, ["2027-03-01,pen,jp,3.20", "2027-03-02,pen,jp,3.30"])
    write_sheet(:promotions, ["2027-03-02,2027-03-05,pen,jp,10"])
    expect_output(
      "--data shop --on 2027-03-02",
      """
        pen in Japan (JPY): differs for 1 day, 2027-03-02 to 2027-03-02
          date        converted  drift  old     new            why
          2027-03-01        480         480  =  480            launched at $3.20
          2027-03-02        495         480  ≠  380 (was 480)  seller's price is now $3.30; 10% off begins; old held; rounded differently; new kept the promotion's rate

        1 of 2 daily prices differ.
                                                           old  new
          price changes                                      0    1
            from rates alone                                 0    0
            from rates alone, during a promotion             0    0
          daily prices with an ending that isn't allowed     0    0
          daily prices whose "was" had never been offered    0    0
        """,
    )
  })
}

test "rounding is named when the seller reprices as a promotion ends" with scenarios {
  with_tool(() => {
    write_sheet(:rates, ["2027-03-01,EUR,1"])
    write_sheet(:prices, ["2027-03-01,mug,de,10.40", "2027-03-03,mug,de,10.45"])
    write_sheet(:promotions, ["2027-03-01,2027-03-02,mug,de,2"])
    expect_output(
      "--data shop --on 2027-03-03",
      """
        mug in Germany (EUR): differs for 1 day, 2027-03-03 to 2027-03-03
          date        converted  drift   old     new    why
          2027-03-01      10.40         9.99  =  9.99   launched at $10.40; 2% off begins
          2027-03-03      10.45         9.99  ≠  10.49  seller's price is now $10.45; promotion ends; old held; rounded differently

        1 of 3 daily prices differ.
                                                           old  new
          price changes                                      0    1
            from rates alone                                 0    0
            from rates alone, during a promotion             0    0
          daily prices with an ending that isn't allowed     0    0
          daily prices whose "was" had never been offered    0    0
        """,
    )
  })
}

test "a tie goes to the lower ending, and no price goes below the lowest" with scenarios {
  with_tool(() => {
    write_sheet(:rates, ["2027-03-01,EUR,1", "2027-03-03,EUR,1"])
    write_sheet(:prices, [
      "2027-03-01,mug,de,10.74", "2027-03-01,mug,fi,10.70", "2027-03-01,pin,de,0.40",
    ])
    write_sheet(:promotions, ["2027-03-02,2027-03-02,*,*,99"])
    expect_output(
      "--data shop --publish",
      """
        date,item,country,currency,price,was
        2027-03-01,mug,de,EUR,10.49,
        2027-03-01,pin,de,EUR,0.49,
        2027-03-01,mug,fi,EUR,10.50,
        2027-03-02,mug,de,EUR,0.49,10.49
        2027-03-02,mug,fi,EUR,0.50,10.50
        2027-03-03,mug,de,EUR,10.49,
        2027-03-03,mug,fi,EUR,10.50,
        """,
    )
  })
}

test "a new dollar price alone names rounding only if the old price changes too" with scenarios {
  with_tool(() => {
    write_sheet(:rates, ["2027-03-01,EUR,1", "2027-03-03,EUR,1"])
    write_sheet(:prices, [
      "2027-03-01,mug,de,10", "2027-03-02,mug,de,10.40", "2027-03-03,mug,de,12.40",
    ])
    expect_output(
      "--data shop",
      """
        mug in Germany (EUR): differs for 2 days, 2027-03-02 to 2027-03-03
          date        converted  drift    old     new    why
          2027-03-01      10.00          9.99  =  9.99   launched at $10.00
          2027-03-02      10.40          9.99  ≠  10.49  seller's price is now $10.40; old held
          2027-03-03      12.40         11.99  ≠  12.49  seller's price is now $12.40; rounded differently

        2 of 3 daily prices differ.
                                                           old  new
          price changes                                      1    2
            from rates alone                                 0    0
            from rates alone, during a promotion             0    0
          daily prices with an ending that isn't allowed     0    0
          daily prices whose "was" had never been offered    0    0
        """,
    )
  })
}
