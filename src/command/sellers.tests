// A seller's change of dollar price.
import server/scenarios
import ./helpers { devaluation, expect_listing, expect_output, with_tool, write_sheet }

test "a cut keeps the last rate, and its table goes back to the day that took that rate"
    with scenarios {
  expect_listing(
    "--seed 51 --item bicycle --country br --on 2027-09-20",
    """
      Bicycle in Brazil (BRL): differs for 124 days, 2027-05-20 to 2027-09-20
        date        converted   drift                      old     new                      why
        2027-05-03   4,662.84  -3.98%                 4,662.90  =  4,662.90                 old followed the rate; new followed a lasting drift
        2027-05-20   4,718.67  +1.19%                 4,718.90  ≠  4,662.90                 old followed the rate; new held (small drift)
        2027-05-21   4,664.79  +0.04%                 4,664.90  ≠  4,662.90                 old followed the rate; new held (small drift)
        2027-05-27   4,725.95  +1.35%                 4,725.90  ≠  4,662.90                 old followed the rate; new held (small drift)
        2027-06-16   4,807.02  +3.09%                 4,806.90  ≠  4,662.90                 old followed the rate; new held (drift hasn't lasted)
        2027-06-17   4,756.54  +2.00%                 4,756.90  ≠  4,662.90                 old followed the rate; new held (small drift)
        2027-06-21   4,704.59  +0.89%                 4,704.90  ≠  4,662.90                 old followed the rate; new held (small drift)
        2027-06-23   4,764.79  +2.18%                 4,764.90  ≠  4,662.90                 old followed the rate; new held (small drift)
        2027-06-29   4,713.82  +1.09%                 4,713.90  ≠  4,662.90                 old followed the rate; new held (small drift)
        2027-07-02   4,789.55  +2.71%                 4,789.90  ≠  4,662.90                 old followed the rate; new held (small drift)
        2027-07-05   4,784.21  +2.60%  4,066.90 (was 4,783.90)  ≠  3,962.90 (was 4,662.90)  15% off begins; new ignored the drift
        2027-07-08   4,839.07  +3.77%  4,112.90 (was 4,838.90)  ≠  3,962.90 (was 4,662.90)  old followed the rate; new held (promotion)
        2027-07-09   4,784.21  +2.60%  4,066.90 (was 4,783.90)  ≠  3,962.90 (was 4,662.90)  old followed the rate; new held (promotion)
        2027-07-12   4,838.09  +3.75%  4,111.90 (was 4,837.90)  ≠  3,962.90 (was 4,662.90)  old followed the rate; new held (promotion)
        2027-07-14   4,755.08  +1.97%  4,041.90 (was 4,754.90)  ≠  3,962.90 (was 4,662.90)  old followed the rate; new held (promotion)
        2027-07-21   4,685.66  +0.48%  3,982.90 (was 4,685.90)  ≠  3,962.90 (was 4,662.90)  old followed the rate; new held (promotion)
        2027-07-22   4,633.72  -0.62%  3,938.90 (was 4,633.90)  ≠  3,962.90 (was 4,662.90)  old followed the rate; new held (promotion)
        2027-07-23   4,696.34  +0.71%  3,991.90 (was 4,695.90)  ≠  3,962.90 (was 4,662.90)  old followed the rate; new held (promotion)
        2027-07-26   4,652.16  -0.22%                 4,651.90  ≠  4,662.90                 promotion ends; new ignored the drift
        2027-08-02   4,725.95  +1.35%                 4,725.90  ≠  4,662.90                 old followed the rate; new held (small drift)
        2027-08-06   4,642.45  -0.43%                 4,642.90  ≠  4,662.90                 old followed the rate; new held (small drift)
        2027-08-10   4,709.45  +0.99%                 4,709.90  ≠  4,662.90                 old followed the rate; new held (small drift)
        2027-08-18   4,762.85  +2.14%                 4,762.90  ≠  4,662.90                 old followed the rate; new held (small drift)
        2027-08-19   4,714.30  +1.10%                 4,713.90  ≠  4,662.90                 old followed the rate; new held (small drift)
        2027-08-23   4,793.92  +2.81%                 4,793.90  ≠  4,662.90                 old followed the rate; new held (small drift)
        2027-08-25   4,847.80  +3.96%                 4,847.90  ≠  4,662.90                 old followed the rate; new held (drift hasn't lasted)
        2027-08-27   4,759.45  +2.07%                 4,759.90  ≠  4,662.90                 old followed the rate; new held (small drift)
        2027-09-03   4,809.94  +3.15%                 4,809.90  ≠  4,662.90                 old followed the rate; new held (drift hasn't lasted)
        2027-09-06   4,749.74  +1.86%                 4,749.90  ≠  4,662.90                 old followed the rate; new held (small drift)
        2027-09-13   4,853.63  +4.09%                 4,853.90  ≠  4,662.90                 old followed the rate; new held (drift hasn't lasted)
        2027-09-14   4,905.57  +5.20%                 4,905.90  ≠  4,662.90                 old followed the rate; new held (drift hasn't lasted)
        2027-09-15   4,679.04                         4,678.90  ≠  4,403.90                 seller's price is now $849.00; new kept its last rate
        2027-09-20   4,698.76  +6.70%                 4,678.90  ≠  4,403.90                 old held; new held (changed too recently)

      176 of 204 daily prices differ.
                                                         old  new
        price changes                                     42    5
          from rates alone                                39    2
          from rates alone, during a promotion             7    0
        daily prices with an ending that isn't allowed     0    0
        daily prices whose "was" had never been offered   21    0
      """,
  )
}

test "a rise keeps the last rate, even if that's the launch's" with scenarios {
  expect_listing(
    "--seed 841 --item kettle --country jp --drift 100 --on 2027-04-01",
    """
      Kettle in Japan (JPY): differs for 81 days, 2027-01-11 to 2027-04-01
        date        converted   drift    old     new    why
        2027-01-01      5,850          5,880  =  5,880  launched at $39.00
        2027-01-11      5,793  -0.97%  5,780  ≠  5,880  old followed the rate; new held (small drift)
        2027-01-22      5,703  -2.51%  5,680  ≠  5,880  old followed the rate; new held (small drift)
        2027-02-10      5,620  -3.93%  5,580  ≠  5,880  old followed the rate; new held (small drift)
        2027-02-26      5,498  -6.01%  5,480  ≠  5,880  old followed the rate; new held (small drift)
        2027-03-03      5,400  -7.69%  5,380  ≠  5,880  old followed the rate; new held (small drift)
        2027-03-09      5,800  -0.85%  5,780  ≠  5,880  old followed the rate; new held (small drift)
        2027-03-12      5,380  -8.03%  5,380  ≠  5,880  old followed the rate; new held (small drift)
        2027-03-22      5,321  -9.04%  5,280  ≠  5,880  old followed the rate; new held (small drift)
        2027-03-23      5,365  -8.29%  5,380  ≠  5,880  old followed the rate; new held (small drift)
        2027-03-25      5,292  -9.53%  5,280  ≠  5,880  old followed the rate; new held (small drift)
        2027-04-01      5,681          5,680  ≠  6,280  seller's price is now $42.00; new kept its last rate

      81 of 91 daily prices differ.
                                                         old  new
        price changes                                     11    1
          from rates alone                                10    0
          from rates alone, during a promotion             0    0
        daily prices with an ending that isn't allowed     0    0
        daily prices whose "was" had never been offered    0    0
      """,
  )
}

test "a seller's change in a promotion restarts the rest if it moves the regular price"
    with scenarios {
  with_tool(() => {
    write_sheet(:rates, devaluation)
    write_sheet(:prices, [
      "2027-01-01,lamp,br,100", "2027-01-04,lamp,br,102", "2027-01-01,rug,br,100",
      "2027-01-04,rug,br,100.01",
    ])
    write_sheet(:promotions, ["2027-01-02,2027-01-06,*,br,10", "2027-01-05,2027-01-06,*,br,20"])
    expect_output(
      "--data shop --publish",
      """
        date,item,country,currency,price,was
        2027-01-01,lamp,br,BRL,499.90,
        2027-01-01,rug,br,BRL,499.90,
        2027-01-02,lamp,br,BRL,449.90,499.90
        2027-01-02,rug,br,BRL,449.90,499.90
        2027-01-04,lamp,br,BRL,458.90,499.90
        2027-01-05,lamp,br,BRL,407.90,499.90
        2027-01-05,rug,br,BRL,399.90,499.90
        2027-01-07,lamp,br,BRL,509.90,
        2027-01-07,rug,br,BRL,499.90,
        2027-01-15,rug,br,BRL,589.90,
        2027-01-18,lamp,br,BRL,601.90,
        """,
    )
  })
}

test "a seller's rise and a deeper discount both keep the promotion's rate and low" with scenarios {
  with_tool(() => {
    write_sheet(:rates, ["2027-03-01,BRL,5", "2027-03-03,BRL,5.1", "2027-03-07,BRL,5.1"])
    write_sheet(:prices, ["2027-03-01,lamp,br,100", "2027-03-04,lamp,br,120"])
    write_sheet(:promotions, ["2027-03-02,2027-03-04,lamp,br,10", "2027-03-05,2027-03-06,*,br,30"])
    expect_output(
      "--data shop",
      """
        lamp in Brazil (BRL): differs for 5 days, 2027-03-03 to 2027-03-07
          date        converted   drift                  old     new                  why
          2027-03-01     500.00                       499.90  =  499.90               launched at $100.00
          2027-03-02     500.00   0.00%  449.90 (was 499.90)  =  449.90 (was 499.90)  10% off begins
          2027-03-03     510.00  +2.00%  458.90 (was 509.90)  ≠  449.90 (was 499.90)  old followed the rate; new held (promotion)
          2027-03-04     612.00          550.90 (was 611.90)  ≠  539.90               seller's price is now $120.00; new kept the promotion's rate
          2027-03-05     612.00  +2.00%  428.90 (was 611.90)  ≠  419.90 (was 499.90)  30% off begins; new ignored the drift
          2027-03-07     612.00  +2.00%               611.90  ≠  599.90               promotion ends; new ignored the drift

        5 of 7 daily prices differ.
                                                           old  new
          price changes                                      5    4
            from rates alone                                 1    0
            from rates alone, during a promotion             1    0
          daily prices with an ending that isn't allowed     0    0
          daily prices whose "was" had never been offered    4    0
        """,
    )
  })
}
