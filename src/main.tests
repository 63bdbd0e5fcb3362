// These tests run the real main, with the real Python, on a simulated machine.
import server/scenarios { CommandResult, run_command }

fn with_tool(scene: fn()) { scenarios.run(main, autostart: false, scene) }

fn headings(result: CommandResult) -> List<Text> {
  result.stdout.lines().filter(line => line.contains(": differs for ")).map(line => "{line}")
}

fn length_in(heading: Str) -> Int? {
  rest = try heading.cut_text("differs for ").1
  rest.cut(' ').0.to_int()
}

test "an item and a country can be picked, which doesn't change their prices" with scenarios {
  with_tool(() => {
    picked = run_command("--item bicycle --country kw")
    expect picked.exit_code == 0 and picked.stderr == ""
    expect headings(picked) == [
      "Bicycle in Kuwait (KWD): differs for 67 days, 2027-07-10 to 2027-09-14",
      "Bicycle in Kuwait (KWD): differs for 47 days, 2027-11-15 to 2027-12-31",
    ]
    expect headings(run_command("")).filter(line => line.starts_with("Bicycle in Kuwait"))
      == headings(picked)
  })
}

test "the seed picks the year" with scenarios {
  with_tool(() => {
    first = run_command("--item kettle --country jp")
    expect run_command("--item kettle --country jp --seed 1") == first
    expect run_command("--item kettle --country jp --seed 2").stdout != first.stdout
  })
}

test "each of the three settings can hold a price all year" with scenarios {
  setting = each("--drift 100", "--confirm 365", "--rest 365")
  with_tool(() => {
    expect run_command("--item kettle --country ch").stdout.contains("new followed")
    held = run_command("--item kettle --country ch {setting}")
    expect held.exit_code == 0 and not held.stdout.contains("new followed")
  })
}

test "a bad option is refused by name" with scenarios {
  (option, value) = each(
    ("--drift", "-1"),
    ("--drift", "100.01"),
    ("--drift", "2.555"),
    ("--confirm", "0"),
    ("--rest", "0"),
    ("--country", "xx"),
    ("--item", "piano"),
    ("--seed", "one"),
    ("--on", "2026-12-31"),
    ("--on", "2028-01-01"),
    ("--on", "2027-02-29"),
  )
  with_tool(() => {
    result = run_command("{option} {value}")
    expect result.exit_code == 2 and result.stdout == "" and result.stderr.contains(option)
  })
}

test "a day lists only what differs then, and nothing that came later" with scenarios {
  with_tool(() => {
    result = run_command("--item kettle --country de --on 2027-03-05")
    expect headings(result)
      == ["Kettle in Germany (EUR): differs for 5 days, 2027-03-01 to 2027-03-05"]
    dates =
      result.stdout.lines().filter(line => line.starts_with("  2027")).map(line => line[2..12])
    expect dates == ["2027-01-01", "2027-01-27", "2027-03-01", "2027-03-05"]
    expect result.stdout.contains("12 of 64 daily prices differ.")
  })
}

test "a day lists nothing if the prices agree, or the country hasn't opened" with scenarios {
  (country, total) = each(("de", "7 of 27"), ("kw", "0 of 0"))
  with_tool(() => {
    result = run_command("--item kettle --country {country} --on 2027-01-27")
    expect result.exit_code == 0 and result.stdout.starts_with("{total} daily prices differ.")
  })
}

test "the whole year's headings account for every price that differs" with scenarios {
  with_tool(() => {
    result = run_command("")
    listed = headings(result).sum(heading => length_in(heading) else panic("it has a length"))
    expect result.stdout.contains("\n{listed.with_commas()} of 7,764 daily prices differ.")
  })
}

test "the defaults are those in README.md" with scenarios {
  with_tool(() => {
    expect run_command("") == run_command("--seed 1 --drift 3 --confirm 5 --rest 14")
  })
}

// A printed table, without the padding that depends on its widest row.
data Listing { title: Text, first: Text, last: Text, rows: List<Text> }

fn listings(result: CommandResult) -> List<Listing> {
  var found = List<Listing>()
  for line in result.stdout.lines() {
    if line.cut_text(": differs for ") is (title, some(rest)) {
      [_, _, first, "to", last] = rest.words().list() else panic("a heading ends with its dates")
      found.push(Listing { title, first, last, rows: [] })
    } else if line.starts_with("  2027") {
      found[found.size - 1].rows.push(line.words().list().join(" "))
    }
  }

  found
}

// The day's own row is left out, since a whole year has one only if something changed then.
fn Listing.cut_off(self, day: Str) -> Listing {
  Listing { ..self, last: day, rows: @rows.filter(row => row[..10] < day) }
}

test "a day lists the whole year's runs that cover it, as they stood then" with scenarios {
  set_time_limit(120s)
  days = ["2027-01-01", "2027-03-01", "2027-07-10", "2027-11-26", "2027-12-01", "2027-12-31"]
  with_tool(() => {
    whole_year = listings(run_command("--seed 3"))
    for day in days {
      covering = whole_year.filter(run => run.first <= day <= run.last)
      listed = listings(run_command("--seed 3 --on {day}"))
      expect not listed.is_empty()
      expect listed.map(run => run.cut_off(day)) == covering.map(run => run.cut_off(day))
      for run in listed {
        last_row = run.rows[run.rows.size - 1]
        expect run.last == day and last_row.starts_with(day) and last_row.contains("≠")
      }
    }
  })
}

fn expect_listing(args: Str, listing: Str) {
  with_tool(() => {
    expect run_command(args) == CommandResult { exit_code: 0, stdout: "{listing}\n" }
  })
}

test "a cut keeps the last rate, and its table goes back to the day that took that rate"
    with scenarios {
  expect_listing(
    "--seed 51 --item bicycle --country br --on 2027-09-20",
    """
      Bicycle in Brazil (BRL): differs for 124 days, 2027-05-20 to 2027-09-20
        date        converted   drift                      old     new                      why
        2027-05-03   4,662.84  -3.98%                 4,662.90  =  4,662.90                 old followed the rate; new followed a lasting drift
        2027-05-20   4,718.67  +1.19%                 4,718.90  ≠  4,662.90                 old followed the rate; new held (small drift)
        2027-05-21   4,664.79  +0.04%                 4,664.90  ≠  4,662.90                 old followed the rate; new held (small drift)
        2027-05-27   4,725.95  +1.35%                 4,725.90  ≠  4,662.90                 old followed the rate; new held (small drift)
        2027-06-16   4,807.02  +3.09%                 4,806.90  ≠  4,662.90                 old followed the rate; new held (drift hasn't lasted)
        2027-06-17   4,756.54  +2.00%                 4,756.90  ≠  4,662.90                 old followed the rate; new held (small drift)
        2027-06-21   4,704.59  +0.89%                 4,704.90  ≠  4,662.90                 old followed the rate; new held (small drift)
        2027-06-23   4,764.79  +2.18%                 4,764.90  ≠  4,662.90                 old followed the rate; new held (small drift)
        2027-06-29   4,713.82  +1.09%                 4,713.90  ≠  4,662.90                 old followed the rate; new held (small drift)
        2027-07-02   4,789.55  +2.71%                 4,789.90  ≠  4,662.90                 old followed the rate; new held (small drift)
        2027-07-05   4,784.21  +2.60%  4,066.90 (was 4,783.90)  ≠  3,962.90 (was 4,662.90)  15% off begins; new ignored the drift
        2027-07-08   4,839.07  +3.77%  4,112.90 (was 4,838.90)  ≠  3,962.90 (was 4,662.90)  old followed the rate; new held (promotion)
        2027-07-09   4,784.21  +2.60%  4,066.90 (was 4,783.90)  ≠  3,962.90 (was 4,662.90)  old followed the rate; new held (promotion)
        2027-07-12   4,838.09  +3.75%  4,111.90 (was 4,837.90)  ≠  3,962.90 (was 4,662.90)  old followed the rate; new held (promotion)
        2027-07-14   4,755.08  +1.97%  4,041.90 (was 4,754.90)  ≠  3,962.90 (was 4,662.90)  old followed the rate; new held (promotion)
        2027-07-21   4,685.66  +0.48%  3,982.90 (was 4,685.90)  ≠  3,962.90 (was 4,662.90)  old followed the rate; new held (promotion)
        2027-07-22   4,633.72  -0.62%  3,938.90 (was 4,633.90)  ≠  3,962.90 (was 4,662.90)  old followed the rate; new held (promotion)
        2027-07-23   4,696.34  +0.71%  3,991.90 (was 4,695.90)  ≠  3,962.90 (was 4,662.90)  old followed the rate; new held (promotion)
        2027-07-26   4,652.16  -0.22%                 4,651.90  ≠  4,662.90                 promotion ends; new ignored the drift
        2027-08-02   4,725.95  +1.35%                 4,725.90  ≠  4,662.90                 old followed the rate; new held (small drift)
        2027-08-06   4,642.45  -0.43%                 4,642.90  ≠  4,662.90                 old followed the rate; new held (small drift)
        2027-08-10   4,709.45  +0.99%                 4,709.90  ≠  4,662.90                 old followed the rate; new held (small drift)
        2027-08-18   4,762.85  +2.14%                 4,762.90  ≠  4,662.90                 old followed the rate; new held (small drift)
        2027-08-19   4,714.30  +1.10%                 4,713.90  ≠  4,662.90                 old followed the rate; new held (small drift)
        2027-08-23   4,793.92  +2.81%                 4,793.90  ≠  4,662.90                 old followed the rate; new held (small drift)
        2027-08-25   4,847.80  +3.96%                 4,847.90  ≠  4,662.90                 old followed the rate; new held (drift hasn't lasted)
        2027-08-27   4,759.45  +2.07%                 4,759.90  ≠  4,662.90                 old followed the rate; new held (small drift)
        2027-09-03   4,809.94  +3.15%                 4,809.90  ≠  4,662.90                 old followed the rate; new held (drift hasn't lasted)
        2027-09-06   4,749.74  +1.86%                 4,749.90  ≠  4,662.90                 old followed the rate; new held (small drift)
        2027-09-13   4,853.63  +4.09%                 4,853.90  ≠  4,662.90                 old followed the rate; new held (drift hasn't lasted)
        2027-09-14   4,905.57  +5.20%                 4,905.90  ≠  4,662.90                 old followed the rate; new held (drift hasn't lasted)
        2027-09-15   4,679.04                         4,678.90  ≠  4,403.90                 seller's price is now $849.00; new kept its last rate
        2027-09-20   4,698.76  +6.70%                 4,678.90  ≠  4,403.90                 old held; new held (changed too recently)

      176 of 204 daily prices differ.
                                                         old  new
        price changes                                     42    5
          from rates alone                                39    2
          from rates alone, during a promotion             7    0
        daily prices with an ending that isn't allowed     0    0
        daily prices whose "was" had never been offered   21    0
      """,
  )
}

test "a rise keeps the last rate, even if that's the launch's" with scenarios {
  expect_listing(
    "--seed 841 --item kettle --country jp --drift 100 --on 2027-04-01",
    """
      Kettle in Japan (JPY): differs for 81 days, 2027-01-11 to 2027-04-01
        date        converted   drift    old     new    why
        2027-01-01      5,850          5,880  =  5,880  launched at $39.00
        2027-01-11      5,793  -0.97%  5,780  ≠  5,880  old followed the rate; new held (small drift)
        2027-01-22      5,703  -2.51%  5,680  ≠  5,880  old followed the rate; new held (small drift)
        2027-02-10      5,620  -3.93%  5,580  ≠  5,880  old followed the rate; new held (small drift)
        2027-02-26      5,498  -6.01%  5,480  ≠  5,880  old followed the rate; new held (small drift)
        2027-03-03      5,400  -7.69%  5,380  ≠  5,880  old followed the rate; new held (small drift)
        2027-03-09      5,800  -0.85%  5,780  ≠  5,880  old followed the rate; new held (small drift)
        2027-03-12      5,380  -8.03%  5,380  ≠  5,880  old followed the rate; new held (small drift)
        2027-03-22      5,321  -9.04%  5,280  ≠  5,880  old followed the rate; new held (small drift)
        2027-03-23      5,365  -8.29%  5,380  ≠  5,880  old followed the rate; new held (small drift)
        2027-03-25      5,292  -9.53%  5,280  ≠  5,880  old followed the rate; new held (small drift)
        2027-04-01      5,681          5,680  ≠  6,280  seller's price is now $42.00; new kept its last rate

      81 of 91 daily prices differ.
                                                         old  new
        price changes                                     11    1
          from rates alone                                10    0
          from rates alone, during a promotion             0    0
        daily prices with an ending that isn't allowed     0    0
        daily prices whose "was" had never been offered    0    0
      """,
  )
}

test "a lower price that ended 31 days before a promotion isn't its low" with scenarios {
  expect_listing(
    "--seed 15 --item kettle --country br --on 2027-11-15",
    """
      Kettle in Brazil (BRL): differs for 42 days, 2027-10-05 to 2027-11-15
        date        converted   drift                  old     new                  why
        2027-09-30     230.02  -5.23%               229.90  ≠  242.90               old followed the rate; new held (drift hasn't lasted)
        2027-10-02     229.93  -5.26%               229.90  =  229.90               old held; new followed a lasting drift
        2027-10-05     234.01  +1.77%               233.90  ≠  229.90               old followed the rate; new held (small drift)
        2027-10-08     238.07  +3.54%               237.90  ≠  229.90               old followed the rate; new held (drift hasn't lasted)
        2027-10-12     241.13  +4.87%               240.90  ≠  229.90               old followed the rate; new held (changed too recently)
        2027-10-16     238.43  +3.69%               240.90  ≠  238.90               old held; new followed a lasting drift
        2027-10-21     243.54  +2.14%               243.90  ≠  238.90               old followed the rate; new held (small drift)
        2027-11-02     240.75  +0.97%               240.90  ≠  238.90               old followed the rate; new held (small drift)
        2027-11-15     244.83  +2.68%  195.90 (was 244.90)  ≠  190.90 (was 238.90)  20% off begins; new ignored the drift

      207 of 260 daily prices differ.
                                                         old  new
        price changes                                     51    5
          from rates alone                                49    3
          from rates alone, during a promotion             0    0
        daily prices with an ending that isn't allowed     0    0
        daily prices whose "was" had never been offered    0    0
      """,
  )
}

test "an item that's launched in a promotion has no low to explain" with scenarios {
  expect_listing(
    "--item bicycle --country kw --on 2027-07-12",
    """
      Bicycle in Kuwait (KWD): differs for 3 days, 2027-07-10 to 2027-07-12
        date        converted   drift                    old     new      why
        2027-07-10    277.317          235.750 (was 277.250)  ≠  235.500  launched at $899.00; 15% off begins; rounded differently
        2027-07-12    276.959  -0.12%  235.750 (was 277.250)  ≠  235.500  old held; new held (promotion)

      3 of 3 daily prices differ.
                                                         old  new
        price changes                                      0    0
          from rates alone                                 0    0
          from rates alone, during a promotion             0    0
        daily prices with an ending that isn't allowed     0    0
        daily prices whose "was" had never been offered    3    0
      """,
  )
}

test "a lower price that ended 30 days before a promotion is its low, and is named" with scenarios {
  expect_listing(
    "--seed 25 --item kettle --country de --on 2027-11-17",
    """
      Kettle in Germany (EUR): differs for 57 days, 2027-09-22 to 2027-11-17
        date        converted   drift                old     new                why
        2027-04-01      38.20                      37.99  =  37.99              seller's price is now $42.00
        2027-06-04      37.60  -1.57%              37.99  =  37.99              old followed the rate; new held (small drift)
        2027-09-22      38.73  +1.38%              38.99  ≠  37.99              old followed the rate; new held (small drift)
        2027-10-17      39.37  +3.06%              38.99  ≠  39.49              old held; new followed a lasting drift
        2027-10-18      39.56  +0.48%              39.99  ≠  39.49              old followed the rate; new held (small drift)
        2027-10-19      39.31  -0.15%              38.99  ≠  39.49              old followed the rate; new held (small drift)
        2027-11-04      39.56  +0.48%              39.99  ≠  39.49              old followed the rate; new held (small drift)
        2027-11-05      39.31  -0.15%              38.99  ≠  39.49              old followed the rate; new held (small drift)
        2027-11-12      39.64  +0.68%              39.99  ≠  39.49              old followed the rate; new held (small drift)
        2027-11-15      39.76  +0.99%  31.99 (was 39.99)  ≠  31.49 (was 37.99)  20% off begins; new ignored the drift; new 30-day low is 37.99
        2027-11-17      40.20  +2.10%  31.99 (was 39.99)  ≠  31.49 (was 37.99)  old held; new held (promotion)

      117 of 321 daily prices differ.
                                                         old  new
        price changes                                     31    3
          from rates alone                                29    1
          from rates alone, during a promotion             0    0
        daily prices with an ending that isn't allowed     0    0
        daily prices whose "was" had never been offered    0    0
      """,
  )
}

test "a rise on the day before a promotion doesn't raise its former price" with scenarios {
  expect_listing(
    "--seed 10 --item kettle --country br --on 2027-11-15",
    """
      Kettle in Brazil (BRL): differs for 1 day, 2027-11-15 to 2027-11-15
        date        converted   drift                  old     new                  why
        2027-10-19     213.85  -4.19%               215.90  ≠  213.90               old held; new followed a lasting drift
        2027-11-12     223.81  +4.65%               223.90  ≠  213.90               old followed the rate; new held (drift hasn't lasted)
        2027-11-14     223.81  +4.65%               223.90  =  223.90               old held; new followed a lasting drift
        2027-11-15     221.31  -1.11%  176.90 (was 220.90)  ≠  178.90 (was 213.90)  20% off begins; new ignored the drift; new 30-day low is 213.90

      239 of 260 daily prices differ.
                                                         old  new
        price changes                                     48    9
          from rates alone                                46    7
          from rates alone, during a promotion             0    0
        daily prices with an ending that isn't allowed     0    0
        daily prices whose "was" had never been offered    0    0
      """,
  )
}

test "a low has its row even if it isn't shown, and was set months before" with scenarios {
  expect_listing(
    "--seed 3 --item kettle --country jp --on 2027-05-05",
    """
      Kettle in Japan (JPY): differs for 16 days, 2027-04-20 to 2027-05-05
        date        converted   drift                old     new    why
        2027-01-31      5,674  -3.00%              5,680  =  5,680  old held; new followed a lasting drift
        2027-04-01      6,339                      6,380  =  6,380  seller's price is now $42.00
        2027-04-19      6,340  +0.01%              6,380  =  6,380  old followed the rate; new held (small drift)
        2027-04-20      6,286  -0.83%              6,280  ≠  6,380  old followed the rate; new held (small drift)
        2027-04-29      6,236  -1.62%  5,580 (was 6,280)  ≠  5,680  10% off begins; new ignored the drift; new 30-day low is 5,680
        2027-04-30      6,275  -1.00%  5,680 (was 6,280)  ≠  5,680  old followed the rate; new held (promotion)
        2027-05-03      6,226  -1.78%  5,580 (was 6,180)  ≠  5,680  old followed the rate; new held (promotion)
        2027-05-05      6,194  -2.28%  5,580 (was 6,180)  ≠  5,680  old held; new held (promotion)

      75 of 125 daily prices differ.
                                                         old  new
        price changes                                     29    3
          from rates alone                                27    1
          from rates alone, during a promotion             2    0
        daily prices with an ending that isn't allowed     0    0
        daily prices whose "was" had never been offered    3    0
      """,
  )
}

test "README.md's example is what's printed" with scenarios {
  expect_listing(
    "--item headphones --country br --on 2027-11-20",
    """
      Headphones in Brazil (BRL): differs for 6 days, 2027-11-15 to 2027-11-20
        date        converted   drift                  old     new                  why
        2027-09-26     779.01  -5.41%               778.90  =  778.90               old held; new followed a lasting drift
        2027-11-05     824.23  +5.80%               823.90  =  823.90               old followed the rate; new followed a lasting drift
        2027-11-15     819.81  -0.53%  655.90 (was 819.90)  ≠  658.90 (was 778.90)  20% off begins; new ignored the drift; new 30-day low is 778.90
        2027-11-16     809.59  -1.77%  647.90 (was 809.90)  ≠  658.90 (was 778.90)  old followed the rate; new held (promotion)
        2027-11-17     801.14  -2.80%  640.90 (was 800.90)  ≠  658.90 (was 778.90)  old followed the rate; new held (promotion)
        2027-11-18     892.95  +8.33%  713.90 (was 892.90)  ≠  658.90 (was 778.90)  old followed the rate; new held (promotion)
        2027-11-20     895.20  +8.61%  713.90 (was 892.90)  ≠  658.90 (was 778.90)  old held; new held (promotion)

      226 of 265 daily prices differ.
                                                         old  new
        price changes                                     61    8
          from rates alone                                60    7
          from rates alone, during a promotion             3    0
        daily prices with an ending that isn't allowed     0    0
        daily prices whose "was" had never been offered    4    0
      """,
  )
}

test "the made-up year's changes can be published" with scenarios {
  expect_listing(
    "--item headphones --country br --publish",
    """
      date,item,country,currency,price,was
      2027-03-01,headphones,br,BRL,802.90,
      2027-04-05,headphones,br,BRL,841.90,
      2027-05-21,headphones,br,BRL,874.90,
      2027-06-05,headphones,br,BRL,828.90,
      2027-07-09,headphones,br,BRL,785.90,
      2027-08-08,headphones,br,BRL,823.90,
      2027-09-26,headphones,br,BRL,778.90,
      2027-11-05,headphones,br,BRL,823.90,
      2027-11-15,headphones,br,BRL,658.90,778.90
      2027-11-26,headphones,br,BRL,614.90,778.90
      2027-12-01,headphones,br,BRL,768.90,
      2027-12-15,headphones,br,BRL,848.90,
      """,
  )
}

test "a day's price list has each item's latest line" with scenarios {
  expect_listing(
    "--item headphones --country br --publish --on 2027-11-25",
    """
      date,item,country,currency,price,was
      2027-11-15,headphones,br,BRL,658.90,778.90
      """,
  )
}
