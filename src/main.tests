// These tests run the real main, with the real Python, on a simulated machine.
import server/scenarios { CommandResult, run_command, write_file }

fn with_tool(scene: fn()) { scenarios.run(main, autostart: false, scene) }

// Writes one of the files that `--data shop` reads, with these lines under its header.
fn write_sheet(sheet: sheets.Sheet, lines: [Text]) {
  var contents = "{sheet.header}\n"
  for line in lines { contents.add("{line}\n") }
  write_file("shop/{sheet.name}.csv", contents)
}

fn headings(result: CommandResult) -> List<Text> {
  result.stdout.lines().filter(line => line.contains(": differs for ")).map(line => "{line}")
}

fn length_in(heading: Str) -> Int? {
  rest = try heading.cut_text("differs for ").1
  rest.cut(' ').0.to_int()
}

test "an item and a country can be picked, which doesn't change their prices" with scenarios {
  with_tool(() => {
    picked = run_command("--item bicycle --country kw")
    expect picked.exit_code == 0 and picked.stderr == ""
    expect headings(picked) == [
      "Bicycle in Kuwait (KWD): differs for 67 days, 2027-07-10 to 2027-09-14",
      "Bicycle in Kuwait (KWD): differs for 47 days, 2027-11-15 to 2027-12-31",
    ]
    expect headings(run_command("")).filter(line => line.starts_with("Bicycle in Kuwait"))
      == headings(picked)
  })
}

test "the seed picks the year" with scenarios {
  with_tool(() => {
    first = run_command("--item kettle --country jp")
    expect run_command("--item kettle --country jp --seed 1") == first
    expect run_command("--item kettle --country jp --seed 2").stdout != first.stdout
  })
}

test "each of the three settings can hold a price all year" with scenarios {
  setting = each("--drift 100", "--confirm 365", "--rest 365")
  with_tool(() => {
    expect run_command("--item kettle --country ch").stdout.contains("new followed")
    held = run_command("--item kettle --country ch {setting}")
    expect held.exit_code == 0 and not held.stdout.contains("new followed")
  })
}

test "a bad option is refused by name" with scenarios {
  (option, value) = each(
    ("--drift", "-1"),
    ("--drift", "100.01"),
    ("--drift", "2.555"),
    ("--confirm", "0"),
    ("--rest", "0"),
    ("--jump", "3"),
    ("--jump", "-10"),
    ("--jump", "100.01"),
    ("--jump", "10.001"),
    ("--jump", "ten"),
    ("--jump", ""),
    ("--country", "xx"),
    ("--item", "piano"),
    ("--seed", "one"),
    ("--on", "2026-12-31"),
    ("--on", "2028-01-01"),
    ("--on", "2027-02-29"),
  )
  with_tool(() => {
    result = run_command("{option} {value}")
    expect result.exit_code == 2 and result.stdout == "" and result.stderr.contains(option)
  })
}

test "a day lists only what differs then, and nothing that came later" with scenarios {
  with_tool(() => {
    result = run_command("--item kettle --country de --on 2027-03-05")
    expect headings(result)
      == ["Kettle in Germany (EUR): differs for 5 days, 2027-03-01 to 2027-03-05"]
    dates =
      result.stdout.lines().filter(line => line.starts_with("  2027")).map(line => line[2..12])
    expect dates == ["2027-01-01", "2027-01-27", "2027-03-01", "2027-03-05"]
    expect result.stdout.contains("12 of 64 daily prices differ.")
  })
}

test "a day lists nothing if the prices agree, or the country hasn't opened" with scenarios {
  (country, total) = each(("de", "7 of 27"), ("kw", "0 of 0"))
  with_tool(() => {
    result = run_command("--item kettle --country {country} --on 2027-01-27")
    expect result.exit_code == 0 and result.stdout.starts_with("{total} daily prices differ.")
  })
}

test "the whole year's headings account for every price that differs" with scenarios {
  with_tool(() => {
    result = run_command("")
    listed = headings(result).sum(heading => length_in(heading) else panic("it has a length"))
    expect result.stdout.contains("\n{listed.with_commas()} of 7,764 daily prices differ.")
  })
}

test "the defaults are those in README.md" with scenarios {
  with_tool(() => {
    expect run_command("") == run_command("--seed 1 --drift 3 --confirm 5 --rest 14")
  })
}

// A printed table, without the padding that depends on its widest row.
data Listing { title: Text, first: Text, last: Text, rows: List<Text> }

fn listings(result: CommandResult) -> List<Listing> {
  var found = List<Listing>()
  for line in result.stdout.lines() {
    if line.cut_text(": differs for ") is (title, some(rest)) {
      [_, _, first, "to", last] = rest.words().list() else panic("a heading ends with its dates")
      found.push(Listing { title, first, last, rows: [] })
    } else if line.starts_with("  2027") {
      found[found.size - 1].rows.push(line.words().list().join(" "))
    }
  }

  found
}

// The day's own row is left out, since a whole year has one only if something changed then.
fn Listing.cut_off(self, day: Str) -> Listing {
  Listing { ..self, last: day, rows: @rows.filter(row => row[..10] < day) }
}

test "a day lists the whole year's runs that cover it, as they stood then" with scenarios {
  set_time_limit(120s)
  days = ["2027-01-01", "2027-03-01", "2027-07-10", "2027-11-26", "2027-12-01", "2027-12-31"]
  with_tool(() => {
    whole_year = listings(run_command("--seed 3"))
    for day in days {
      covering = whole_year.filter(run => run.first <= day <= run.last)
      listed = listings(run_command("--seed 3 --on {day}"))
      expect not listed.is_empty()
      expect listed.map(run => run.cut_off(day)) == covering.map(run => run.cut_off(day))
      for run in listed {
        last_row = run.rows[run.rows.size - 1]
        expect run.last == day and last_row.starts_with(day) and last_row.contains("≠")
      }
    }
  })
}

fn expect_output(args: Str, output: Str) {
  expect run_command(args) == CommandResult { exit_code: 0, stdout: "{output}\n" }
}

fn expect_listing(args: Str, listing: Str) { with_tool(() => expect_output(args, listing)) }

test "a cut keeps the last rate, and its table goes back to the day that took that rate"
    with scenarios {
  expect_listing(
    "--seed 51 --item bicycle --country br --on 2027-09-20",
    """
      Bicycle in Brazil (BRL): differs for 124 days, 2027-05-20 to 2027-09-20
        date        converted   drift                      old     new                      why
        2027-05-03   4,662.84  -3.98%                 4,662.90  =  4,662.90                 old followed the rate; new followed a lasting drift
        2027-05-20   4,718.67  +1.19%                 4,718.90  ≠  4,662.90                 old followed the rate; new held (small drift)
        2027-05-21   4,664.79  +0.04%                 4,664.90  ≠  4,662.90                 old followed the rate; new held (small drift)
        2027-05-27   4,725.95  +1.35%                 4,725.90  ≠  4,662.90                 old followed the rate; new held (small drift)
        2027-06-16   4,807.02  +3.09%                 4,806.90  ≠  4,662.90                 old followed the rate; new held (drift hasn't lasted)
        2027-06-17   4,756.54  +2.00%                 4,756.90  ≠  4,662.90                 old followed the rate; new held (small drift)
        2027-06-21   4,704.59  +0.89%                 4,704.90  ≠  4,662.90                 old followed the rate; new held (small drift)
        2027-06-23   4,764.79  +2.18%                 4,764.90  ≠  4,662.90                 old followed the rate; new held (small drift)
        2027-06-29   4,713.82  +1.09%                 4,713.90  ≠  4,662.90                 old followed the rate; new held (small drift)
        2027-07-02   4,789.55  +2.71%                 4,789.90  ≠  4,662.90                 old followed the rate; new held (small drift)
        2027-07-05   4,784.21  +2.60%  4,066.90 (was 4,783.90)  ≠  3,962.90 (was 4,662.90)  15% off begins; new ignored the drift
        2027-07-08   4,839.07  +3.77%  4,112.90 (was 4,838.90)  ≠  3,962.90 (was 4,662.90)  old followed the rate; new held (promotion)
        2027-07-09   4,784.21  +2.60%  4,066.90 (was 4,783.90)  ≠  3,962.90 (was 4,662.90)  old followed the rate; new held (promotion)
        2027-07-12   4,838.09  +3.75%  4,111.90 (was 4,837.90)  ≠  3,962.90 (was 4,662.90)  old followed the rate; new held (promotion)
        2027-07-14   4,755.08  +1.97%  4,041.90 (was 4,754.90)  ≠  3,962.90 (was 4,662.90)  old followed the rate; new held (promotion)
        2027-07-21   4,685.66  +0.48%  3,982.90 (was 4,685.90)  ≠  3,962.90 (was 4,662.90)  old followed the rate; new held (promotion)
        2027-07-22   4,633.72  -0.62%  3,938.90 (was 4,633.90)  ≠  3,962.90 (was 4,662.90)  old followed the rate; new held (promotion)
        2027-07-23   4,696.34  +0.71%  3,991.90 (was 4,695.90)  ≠  3,962.90 (was 4,662.90)  old followed the rate; new held (promotion)
        2027-07-26   4,652.16  -0.22%                 4,651.90  ≠  4,662.90                 promotion ends; new ignored the drift
        2027-08-02   4,725.95  +1.35%                 4,725.90  ≠  4,662.90                 old followed the rate; new held (small drift)
        2027-08-06   4,642.45  -0.43%                 4,642.90  ≠  4,662.90                 old followed the rate; new held (small drift)
        2027-08-10   4,709.45  +0.99%                 4,709.90  ≠  4,662.90                 old followed the rate; new held (small drift)
        2027-08-18   4,762.85  +2.14%                 4,762.90  ≠  4,662.90                 old followed the rate; new held (small drift)
        2027-08-19   4,714.30  +1.10%                 4,713.90  ≠  4,662.90                 old followed the rate; new held (small drift)
        2027-08-23   4,793.92  +2.81%                 4,793.90  ≠  4,662.90                 old followed the rate; new held (small drift)
        2027-08-25   4,847.80  +3.96%                 4,847.90  ≠  4,662.90                 old followed the rate; new held (drift hasn't lasted)
        2027-08-27   4,759.45  +2.07%                 4,759.90  ≠  4,662.90                 old followed the rate; new held (small drift)
        2027-09-03   4,809.94  +3.15%                 4,809.90  ≠  4,662.90                 old followed the rate; new held (drift hasn't lasted)
        2027-09-06   4,749.74  +1.86%                 4,749.90  ≠  4,662.90                 old followed the rate; new held (small drift)
        2027-09-13   4,853.63  +4.09%                 4,853.90  ≠  4,662.90                 old followed the rate; new held (drift hasn't lasted)
        2027-09-14   4,905.57  +5.20%                 4,905.90  ≠  4,662.90                 old followed the rate; new held (drift hasn't lasted)
        2027-09-15   4,679.04                         4,678.90  ≠  4,403.90                 seller's price is now $849.00; new kept its last rate
        2027-09-20   4,698.76  +6.70%                 4,678.90  ≠  4,403.90                 old held; new held (changed too recently)

      176 of 204 daily prices differ.
                                                         old  new
        price changes                                     42    5
          from rates alone                                39    2
          from rates alone, during a promotion             7    0
        daily prices with an ending that isn't allowed     0    0
        daily prices whose "was" had never been offered   21    0
      """,
  )
}

test "a rise keeps the last rate, even if that's the launch's" with scenarios {
  expect_listing(
    "--seed 841 --item kettle --country jp --drift 100 --on 2027-04-01",
    """
      Kettle in Japan (JPY): differs for 81 days, 2027-01-11 to 2027-04-01
        date        converted   drift    old     new    why
        2027-01-01      5,850          5,880  =  5,880  launched at $39.00
        2027-01-11      5,793  -0.97%  5,780  ≠  5,880  old followed the rate; new held (small drift)
        2027-01-22      5,703  -2.51%  5,680  ≠  5,880  old followed the rate; new held (small drift)
        2027-02-10      5,620  -3.93%  5,580  ≠  5,880  old followed the rate; new held (small drift)
        2027-02-26      5,498  -6.01%  5,480  ≠  5,880  old followed the rate; new held (small drift)
        2027-03-03      5,400  -7.69%  5,380  ≠  5,880  old followed the rate; new held (small drift)
        2027-03-09      5,800  -0.85%  5,780  ≠  5,880  old followed the rate; new held (small drift)
        2027-03-12      5,380  -8.03%  5,380  ≠  5,880  old followed the rate; new held (small drift)
        2027-03-22      5,321  -9.04%  5,280  ≠  5,880  old followed the rate; new held (small drift)
        2027-03-23      5,365  -8.29%  5,380  ≠  5,880  old followed the rate; new held (small drift)
        2027-03-25      5,292  -9.53%  5,280  ≠  5,880  old followed the rate; new held (small drift)
        2027-04-01      5,681          5,680  ≠  6,280  seller's price is now $42.00; new kept its last rate

      81 of 91 daily prices differ.
                                                         old  new
        price changes                                     11    1
          from rates alone                                10    0
          from rates alone, during a promotion             0    0
        daily prices with an ending that isn't allowed     0    0
        daily prices whose "was" had never been offered    0    0
      """,
  )
}

test "a lower price that ended 31 days before a promotion isn't its low" with scenarios {
  expect_listing(
    "--seed 15 --item kettle --country br --on 2027-11-15",
    """
      Kettle in Brazil (BRL): differs for 42 days, 2027-10-05 to 2027-11-15
        date        converted   drift                  old     new                  why
        2027-09-30     230.02  -5.23%               229.90  ≠  242.90               old followed the rate; new held (drift hasn't lasted)
        2027-10-02     229.93  -5.26%               229.90  =  229.90               old held; new followed a lasting drift
        2027-10-05     234.01  +1.77%               233.90  ≠  229.90               old followed the rate; new held (small drift)
        2027-10-08     238.07  +3.54%               237.90  ≠  229.90               old followed the rate; new held (drift hasn't lasted)
        2027-10-12     241.13  +4.87%               240.90  ≠  229.90               old followed the rate; new held (changed too recently)
        2027-10-16     238.43  +3.69%               240.90  ≠  238.90               old held; new followed a lasting drift
        2027-10-21     243.54  +2.14%               243.90  ≠  238.90               old followed the rate; new held (small drift)
        2027-11-02     240.75  +0.97%               240.90  ≠  238.90               old followed the rate; new held (small drift)
        2027-11-15     244.83  +2.68%  195.90 (was 244.90)  ≠  190.90 (was 238.90)  20% off begins; new ignored the drift

      207 of 260 daily prices differ.
                                                         old  new
        price changes                                     51    5
          from rates alone                                49    3
          from rates alone, during a promotion             0    0
        daily prices with an ending that isn't allowed     0    0
        daily prices whose "was" had never been offered    0    0
      """,
  )
}

test "an item that's launched in a promotion has no low to explain" with scenarios {
  expect_listing(
    "--item bicycle --country kw --on 2027-07-12",
    """
      Bicycle in Kuwait (KWD): differs for 3 days, 2027-07-10 to 2027-07-12
        date        converted   drift                    old     new      why
        2027-07-10    277.317          235.750 (was 277.250)  ≠  235.500  launched at $899.00; 15% off begins; rounded differently
        2027-07-12    276.959  -0.12%  235.750 (was 277.250)  ≠  235.500  old held; new held (promotion)

      3 of 3 daily prices differ.
                                                         old  new
        price changes                                      0    0
          from rates alone                                 0    0
          from rates alone, during a promotion             0    0
        daily prices with an ending that isn't allowed     0    0
        daily prices whose "was" had never been offered    3    0
      """,
  )
}

test "a lower price that ended 30 days before a promotion is its low, and is named" with scenarios {
  expect_listing(
    "--seed 25 --item kettle --country de --on 2027-11-17",
    """
      Kettle in Germany (EUR): differs for 57 days, 2027-09-22 to 2027-11-17
        date        converted   drift                old     new                why
        2027-04-01      38.20                      37.99  =  37.99              seller's price is now $42.00
        2027-06-04      37.60  -1.57%              37.99  =  37.99              old followed the rate; new held (small drift)
        2027-09-22      38.73  +1.38%              38.99  ≠  37.99              old followed the rate; new held (small drift)
        2027-10-17      39.37  +3.06%              38.99  ≠  39.49              old held; new followed a lasting drift
        2027-10-18      39.56  +0.48%              39.99  ≠  39.49              old followed the rate; new held (small drift)
        2027-10-19      39.31  -0.15%              38.99  ≠  39.49              old followed the rate; new held (small drift)
        2027-11-04      39.56  +0.48%              39.99  ≠  39.49              old followed the rate; new held (small drift)
        2027-11-05      39.31  -0.15%              38.99  ≠  39.49              old followed the rate; new held (small drift)
        2027-11-12      39.64  +0.68%              39.99  ≠  39.49              old followed the rate; new held (small drift)
        2027-11-15      39.76  +0.99%  31.99 (was 39.99)  ≠  31.49 (was 37.99)  20% off begins; new ignored the drift; new 30-day low is 37.99
        2027-11-17      40.20  +2.10%  31.99 (was 39.99)  ≠  31.49 (was 37.99)  old held; new held (promotion)

      117 of 321 daily prices differ.
                                                         old  new
        price changes                                     31    3
          from rates alone                                29    1
          from rates alone, during a promotion             0    0
        daily prices with an ending that isn't allowed     0    0
        daily prices whose "was" had never been offered    0    0
      """,
  )
}

test "a rise on the day before a promotion doesn't raise its former price" with scenarios {
  expect_listing(
    "--seed 10 --item kettle --country br --on 2027-11-15",
    """
      Kettle in Brazil (BRL): differs for 1 day, 2027-11-15 to 2027-11-15
        date        converted   drift                  old     new                  why
        2027-10-19     213.85  -4.19%               215.90  ≠  213.90               old held; new followed a lasting drift
        2027-11-12     223.81  +4.65%               223.90  ≠  213.90               old followed the rate; new held (drift hasn't lasted)
        2027-11-14     223.81  +4.65%               223.90  =  223.90               old held; new followed a lasting drift
        2027-11-15     221.31  -1.11%  176.90 (was 220.90)  ≠  178.90 (was 213.90)  20% off begins; new ignored the drift; new 30-day low is 213.90

      239 of 260 daily prices differ.
                                                         old  new
        price changes                                     48    9
          from rates alone                                46    7
          from rates alone, during a promotion             0    0
        daily prices with an ending that isn't allowed     0    0
        daily prices whose "was" had never been offered    0    0
      """,
  )
}

test "a low has its row even if it isn't shown, and was set months before" with scenarios {
  expect_listing(
    "--seed 3 --item kettle --country jp --on 2027-05-05",
    """
      Kettle in Japan (JPY): differs for 16 days, 2027-04-20 to 2027-05-05
        date        converted   drift                old     new    why
        2027-01-31      5,674  -3.00%              5,680  =  5,680  old held; new followed a lasting drift
        2027-04-01      6,339                      6,380  =  6,380  seller's price is now $42.00
        2027-04-19      6,340  +0.01%              6,380  =  6,380  old followed the rate; new held (small drift)
        2027-04-20      6,286  -0.83%              6,280  ≠  6,380  old followed the rate; new held (small drift)
        2027-04-29      6,236  -1.62%  5,580 (was 6,280)  ≠  5,680  10% off begins; new ignored the drift; new 30-day low is 5,680
        2027-04-30      6,275  -1.00%  5,680 (was 6,280)  ≠  5,680  old followed the rate; new held (promotion)
        2027-05-03      6,226  -1.78%  5,580 (was 6,180)  ≠  5,680  old followed the rate; new held (promotion)
        2027-05-05      6,194  -2.28%  5,580 (was 6,180)  ≠  5,680  old held; new held (promotion)

      75 of 125 daily prices differ.
                                                         old  new
        price changes                                     29    3
          from rates alone                                27    1
          from rates alone, during a promotion             2    0
        daily prices with an ending that isn't allowed     0    0
        daily prices whose "was" had never been offered    3    0
      """,
  )
}

test "README.md's example is what's printed" with scenarios {
  expect_listing(
    "--item headphones --country br --on 2027-11-20",
    """
      Headphones in Brazil (BRL): differs for 6 days, 2027-11-15 to 2027-11-20
        date        converted   drift                  old     new                  why
        2027-09-26     779.01  -5.41%               778.90  =  778.90               old held; new followed a lasting drift
        2027-11-05     824.23  +5.80%               823.90  =  823.90               old followed the rate; new followed a lasting drift
        2027-11-15     819.81  -0.53%  655.90 (was 819.90)  ≠  658.90 (was 778.90)  20% off begins; new ignored the drift; new 30-day low is 778.90
        2027-11-16     809.59  -1.77%  647.90 (was 809.90)  ≠  658.90 (was 778.90)  old followed the rate; new held (promotion)
        2027-11-17     801.14  -2.80%  640.90 (was 800.90)  ≠  658.90 (was 778.90)  old followed the rate; new held (promotion)
        2027-11-18     892.95  +8.33%  713.90 (was 892.90)  ≠  658.90 (was 778.90)  old followed the rate; new held (promotion)
        2027-11-20     895.20  +8.61%  713.90 (was 892.90)  ≠  658.90 (was 778.90)  old held; new held (promotion)

      226 of 265 daily prices differ.
                                                         old  new
        price changes                                     61    8
          from rates alone                                60    7
          from rates alone, during a promotion             3    0
        daily prices with an ending that isn't allowed     0    0
        daily prices whose "was" had never been offered    4    0
      """,
  )
}

test "the made-up year's changes can be published" with scenarios {
  expect_listing(
    "--item headphones --country br --publish",
    """
      date,item,country,currency,price,was
      2027-03-01,headphones,br,BRL,802.90,
      2027-04-05,headphones,br,BRL,841.90,
      2027-05-21,headphones,br,BRL,874.90,
      2027-06-05,headphones,br,BRL,828.90,
      2027-07-09,headphones,br,BRL,785.90,
      2027-08-08,headphones,br,BRL,823.90,
      2027-09-26,headphones,br,BRL,778.90,
      2027-11-05,headphones,br,BRL,823.90,
      2027-11-15,headphones,br,BRL,658.90,778.90
      2027-11-26,headphones,br,BRL,614.90,778.90
      2027-12-01,headphones,br,BRL,768.90,
      2027-12-10,headphones,br,BRL,844.90,
      """,
  )
}

test "a day's price list has each item's latest line" with scenarios {
  expect_listing(
    "--item headphones --country br --publish --on 2027-11-25",
    """
      date,item,country,currency,price,was
      2027-11-15,headphones,br,BRL,658.90,778.90
      """,
  )
}

test "the owner's own files are reported" with scenarios {
  with_tool(() => {
    write_file(
      "shop/rates.csv",
      "\u{feff}\"date\",\"currency\",\"rate\"\r\n2026-01-05,EUR,0.96\r\n2025-12-19,EUR,0.92\r\n\r\n\"2025-12-29\",\"EUR\",\"0.955\"\r\n2026-01-16,EUR,0.99\r\n2026-01-20,EUR,0.962\r\n",
    )
    write_sheet(:prices, ["2025-12-20,desk-lamp,de,100"])
    write_sheet(:promotions, [
      "2026-01-15,2026-01-18,desk-lamp,de,25", "2026-01-06,2026-01-07,*,*,10",
    ])
    expect_output(
      "--data shop",
      """
        desk-lamp in Germany (EUR): differs for 23 days, 2025-12-29 to 2026-01-20
          date        converted   drift                old     new                why
          2025-12-20      92.00                      91.99  =  91.99              launched at $100.00
          2025-12-29      95.50  +3.80%              95.99  ≠  91.99              old followed the rate; new held (drift hasn't lasted)
          2026-01-03      95.50  +3.80%              95.99  ≠  95.49              old held; new followed a lasting drift
          2026-01-06      96.00  +0.52%  85.99 (was 95.99)  ≠  85.49 (was 91.99)  10% off begins; new ignored the drift; new 30-day low is 91.99
          2026-01-08      96.00  +0.52%              95.99  ≠  95.49              promotion ends; new ignored the drift
          2026-01-15      96.00  +0.52%  71.99 (was 95.99)  ≠  71.49 (was 85.49)  25% off begins; new ignored the drift; new 30-day low is 85.49
          2026-01-16      99.00  +3.66%  73.99 (was 98.99)  ≠  71.49 (was 85.49)  old followed the rate; new held (promotion)
          2026-01-19      99.00  +3.66%              98.99  ≠  95.49              promotion ends; new ignored the drift
          2026-01-20      96.20  +0.73%              95.99  ≠  95.49              old followed the rate; new held (small drift)

        23 of 32 daily prices differ.
                                                           old  new
          price changes                                      7    5
            from rates alone                                 3    1
            from rates alone, during a promotion             1    0
          daily prices with an ending that isn't allowed     0    0
          daily prices whose "was" had never been offered    3    0
        """,
    )
  })
}

test "the owner's own files are published, in full or for one day" with scenarios {
  with_tool(() => {
    write_sheet(:rates, [
      "2028-02-25,EUR,0.92", "2028-02-25,CHF,0.88", "2028-02-25,JPY,150", "2028-02-25,BRL,5.4",
      "2028-02-25,KWD,0.307", "2028-03-06,EUR,0.93", "2028-03-06,CHF,0.87", "2028-03-06,JPY,151.25",
      "2028-03-06,BRL,5.5", "2028-03-06,KWD,0.3071",
    ])
    write_sheet(:prices, [
      "2028-03-05,mug,*,14", "2028-02-26,mug,jp,15", "2028-02-26,mug,*,12.5",
      "2028-02-26,TV_55,jp,1299.99", "2028-04-01,sofa,de,800",
    ])
    write_sheet(:promotions, [
      "2028-02-29,2028-02-29,mug,jp,30", "2028-02-28,2028-03-01,*,jp,10",
      "2028-03-02,2028-03-02,TV_55,*,15", "2028-02-20,2028-02-27,mug,kw,20",
    ])
    expect_output(
      "--data shop --publish",
      """
        date,item,country,currency,price,was
        2028-02-26,mug,de,EUR,11.49,
        2028-02-26,mug,fi,EUR,11.50,
        2028-02-26,mug,ch,CHF,10.90,
        2028-02-26,TV_55,jp,JPY,194980,
        2028-02-26,mug,jp,JPY,2280,
        2028-02-26,mug,br,BRL,67.90,
        2028-02-26,mug,kw,KWD,2.950,
        2028-02-28,TV_55,jp,JPY,175480,194980
        2028-02-28,mug,jp,JPY,1980,2280
        2028-02-28,mug,kw,KWD,3.750,
        2028-02-29,mug,jp,JPY,1580,2280
        2028-03-01,mug,jp,JPY,1980,2280
        2028-03-02,TV_55,jp,JPY,165680,194980
        2028-03-02,mug,jp,JPY,2280,
        2028-03-03,TV_55,jp,JPY,194980,
        2028-03-05,mug,de,EUR,12.99,
        2028-03-05,mug,fi,EUR,12.90,
        2028-03-05,mug,ch,CHF,12.50,
        2028-03-05,mug,jp,JPY,2080,
        2028-03-05,mug,br,BRL,75.90,
        2028-03-05,mug,kw,KWD,4.250,
        """,
    )
    expect_output(
      "--data shop --on 2028-02-29 --publish",
      """
        date,item,country,currency,price,was
        2028-02-26,mug,de,EUR,11.49,
        2028-02-26,mug,fi,EUR,11.50,
        2028-02-26,mug,ch,CHF,10.90,
        2028-02-26,mug,br,BRL,67.90,
        2028-02-28,TV_55,jp,JPY,175480,194980
        2028-02-28,mug,kw,KWD,3.750,
        2028-02-29,mug,jp,JPY,1580,2280
        """,
    )
  })
}

test "the smallest and largest numbers are priced, up to the last date" with scenarios {
  with_tool(() => {
    write_sheet(:rates, ["2099-12-29,KWD,0.000001", "2099-12-30,KWD,1000"])
    write_sheet(:prices, ["2099-12-29,pin,kw,0.01", "2099-12-30,yacht,kw,1000000"])
    expect_output(
      "--data shop --on 2099-12-31",
      """
        pin in Kuwait (KWD): differs for 2 days, 2099-12-30 to 2099-12-31
          date        converted  drift     old     new    why
          2099-12-29      0.000          0.250  =  0.250  launched at $0.01
          2099-12-30     10.000         10.250  ≠  0.250  old followed the rate; new held (drift hasn't lasted)
          2099-12-31     10.000         10.250  ≠  0.250  old held; new held (drift hasn't lasted)

        yacht in Kuwait (KWD): differs for 2 days, 2099-12-30 to 2099-12-31
          date                converted  drift                old     new              why
          2099-12-30  1,000,000,000.000         1,000,000,000.250  ≠  999,999,999.950  launched at $1,000,000.00; rounded differently
          2099-12-31  1,000,000,000.000  0.00%  1,000,000,000.250  ≠  999,999,999.950  old held; new held (small drift)

        4 of 5 daily prices differ.
                                                           old  new
          price changes                                      1    0
            from rates alone                                 1    0
            from rates alone, during a promotion             0    0
          daily prices with an ending that isn't allowed     0    0
          daily prices whose "was" had never been offered    0    0
        """,
    )
  })
}

fn expect_refusal(args: Str, why: Str) {
  expect run_command(args) == CommandResult { exit_code: 2, stderr: "shadow-prices: {why}\n" }
}

// The yen has no rate on 12 May.
fn write_shop_with_gap() {
  write_sheet(:rates, [
    "2026-05-01,EUR,0.92", "2026-05-01,JPY,150", "2026-05-12,EUR,0.92", "2026-05-13,JPY,150",
  ])
  write_sheet(:prices, ["2026-05-01,mug,de,12.50", "2026-05-01,mug,jp,12.50"])
}

test "a day with no rate is refused, unless the run ends before it" with scenarios {
  with_tool(() => {
    write_shop_with_gap()
    expect_refusal("--data shop", "no JPY rate stands on 2026-05-12")
    expect_output(
      "--data shop --on 2026-05-11 --publish",
      """
        date,item,country,currency,price,was
        2026-05-01,mug,de,EUR,11.49,
        2026-05-01,mug,jp,JPY,1880,
        """,
    )
  })
}

test "the day that's named is the earliest, among the chosen items and countries" with scenarios {
  with_tool(() => {
    write_shop_with_gap()
    write_sheet(:prices, ["2026-05-01,a,de,1", "2026-05-01,b,jp,1"])
    expect_refusal("--data shop --on 2026-06-01", "no JPY rate stands on 2026-05-12")
    expect_refusal("--data shop --on 2026-06-01 --country de", "no EUR rate stands on 2026-05-23")
    expect_refusal("--data shop --on 2026-06-01 --item a", "no EUR rate stands on 2026-05-23")
  })
}

test "a bad line is refused even if the run wouldn't use it" with scenarios {
  with_tool(() => {
    write_shop_with_gap()
    write_sheet(:prices, [
      "2026-05-01,mug,jp,12.50", "", "2026-05-01,mug,de,12.50", "2026-05-01,mug,jp,13",
    ])
    expect_refusal(
      "--data shop --country de --publish",
      "prices.csv:5: an earlier line has the same date, item and country",
    )
  })
}

test "a file that can't be read or has no data is named" with scenarios {
  with_tool(() => {
    expect_refusal("--data shop", "shop/rates.csv: no such file or folder")
    write_sheet(:rates, [])
    expect_refusal("--data shop", "shop/prices.csv: no such file or folder")
    write_file("shop/prices.csv", "")
    expect_refusal("--data shop", "rates.csv has no data")

    write_shop_with_gap()
    write_file("shop/promotions.csv/inside", "")
    expect_refusal("--data shop", "shop/promotions.csv: it's a folder")
  })
}

test "options that don't fit the files are refused" with scenarios {
  with_tool(() => {
    write_shop_with_gap()
    expect_refusal("--data shop --seed 1", "--seed can't be used with --data (see --help)")
    expect_refusal("--data shop --item Mug", "--item has to be a name in prices.csv (see --help)")
    for day in ["1999-12-31", "2100-01-01"] {
      expect_refusal(
        "--data shop --on {day}",
        "--on: has to be in the years 2000 to 2099 (see --help)",
      )
    }
  })
}

test "an item is named as written, even like an option or a made-up item" with scenarios {
  with_tool(() => {
    write_shop_with_gap()
    write_sheet(:prices, ["2026-05-01,-h,fi,9", "2026-05-01,kettle,fi,9"])
    for name in ["-h", "kettle"] {
      expect headings(run_command("--data shop --item {name}"))
        == ["{name} in Finland (EUR): differs for 13 days, 2026-05-01 to 2026-05-13"]
    }
  })
}

test "each jump is published on its day, and a smaller drift waits" with scenarios {
  with_tool(() => {
    write_sheet(:rates, [
      "2027-03-01,BRL,5", "2027-03-02,BRL,5.4999", "2027-03-03,BRL,5.5", "2027-03-04,BRL,4.9501",
      "2027-03-05,BRL,4.95", "2027-03-06,BRL,5.6", "2027-03-07,BRL,5.85", "2027-03-15,BRL,5.85",
      "2027-03-22,BRL,5.85",
    ])
    write_sheet(:prices, ["2027-03-01,lamp,br,100"])
    expect_output(
      "--data shop --jump 10 --publish",
      """
        date,item,country,currency,price,was
        2027-03-01,lamp,br,BRL,499.90,
        2027-03-03,lamp,br,BRL,549.90,
        2027-03-05,lamp,br,BRL,494.90,
        2027-03-06,lamp,br,BRL,559.90,
        2027-03-20,lamp,br,BRL,584.90,
        """,
    )
  })
}

test "a jump ends one table, starts the next, and is counted" with scenarios {
  with_tool(() => {
    write_sheet(:rates, [
      "2027-03-01,BRL,5", "2027-03-02,BRL,5.2", "2027-03-03,BRL,5.4", "2027-03-04,BRL,5.6",
      "2027-03-06,BRL,5.8", "2027-03-11,BRL,5.8",
    ])
    write_sheet(:prices, ["2027-03-01,lamp,br,100"])
    expect_output(
      "--data shop --jump 10",
      """
        lamp in Brazil (BRL): differs for 2 days, 2027-03-02 to 2027-03-03
          date        converted    drift     old     new     why
          2027-03-01     500.00           499.90  =  499.90  launched at $100.00
          2027-03-02     520.00   +4.00%  519.90  ≠  499.90  old followed the rate; new held (drift hasn't lasted)
          2027-03-03     540.00   +8.00%  539.90  ≠  499.90  old followed the rate; new held (drift hasn't lasted)
          2027-03-04     560.00  +12.00%  559.90  =  559.90  old followed the rate; new followed a jump

        lamp in Brazil (BRL): differs for 6 days, 2027-03-06 to 2027-03-11
          date        converted    drift     old     new     why
          2027-03-04     560.00  +12.00%  559.90  =  559.90  old followed the rate; new followed a jump
          2027-03-06     580.00   +3.57%  579.90  ≠  559.90  old followed the rate; new held (drift hasn't lasted)
          2027-03-11     580.00   +3.57%  579.90  ≠  559.90  old held; new held (changed too recently)

        8 of 11 daily prices differ.
                                                           old  new
          price changes                                      4    1
            from rates alone                                 4    1
            from rates alone, during a promotion             0    0
          daily prices with an ending that isn't allowed     0    0
          daily prices whose "was" had never been offered    0    0
        """,
    )
  })
}

test "a cheap item's jump adds up until it reaches another ending" with scenarios {
  with_tool(() => {
    write_sheet(:rates, [
      "2027-03-01,EUR,0.9", "2027-03-02,EUR,1", "2027-03-03,EUR,1.08", "2027-03-04,EUR,1.25",
    ])
    write_sheet(:prices, ["2027-03-01,pin,fi,1"])
    expect_output(
      "--data shop --jump 10",
      """
        pin in Finland (EUR): differs for 4 days, 2027-03-01 to 2027-03-04
          date        converted    drift   old     new   why
          2027-03-01       0.90           0.99  ≠  0.90  launched at $1.00; rounded differently
          2027-03-04       1.25  +38.88%  0.99  ≠  1.50  old held; new followed a jump

        4 of 4 daily prices differ.
                                                           old  new
          price changes                                      0    1
            from rates alone                                 0    1
            from rates alone, during a promotion             0    0
          daily prices with an ending that isn't allowed     4    0
          daily prices whose "was" had never been offered    0    0
        """,
    )
  })
}

test "a jump's row names it, or says that it rounds to the same price" with scenarios {
  with_tool(() => {
    write_sheet(:rates, ["2027-03-01,EUR,0.9", "2027-03-02,EUR,0.94", "2027-03-03,EUR,1.02"])
    write_sheet(:prices, ["2027-03-01,lamp,fi,100", "2027-03-01,pin,fi,1"])
    expect_output(
      "--data shop --jump 7.5 --confirm 1 --rest 1",
      """
        lamp in Finland (EUR): differs for 3 days, 2027-03-01 to 2027-03-03
          date        converted   drift     old     new     why
          2027-03-01      90.00           89.99  ≠  89.90   launched at $100.00; rounded differently
          2027-03-02      94.00  +4.44%   93.99  ≠  93.90   old followed the rate; new followed a lasting drift
          2027-03-03     102.00  +8.51%  101.99  ≠  101.90  old followed the rate; new followed a jump

        pin in Finland (EUR): differs for 3 days, 2027-03-01 to 2027-03-03
          date        converted    drift   old     new   why
          2027-03-01       0.90           0.99  ≠  0.90  launched at $1.00; rounded differently
          2027-03-03       1.02  +13.33%  0.99  ≠  0.90  old held; new held (rounds to the same price)

        6 of 6 daily prices differ.
                                                           old  new
          price changes                                      2    2
            from rates alone                                 2    2
            from rates alone, during a promotion             0    0
          daily prices with an ending that isn't allowed     6    0
          daily prices whose "was" had never been offered    0    0
        """,
    )
  })
}

test "the made-up year's spike is followed back down" with scenarios {
  expect_listing(
    "--item headphones --country jp --on 2027-03-17 --jump 5",
    """
      Headphones in Japan (JPY): differs for 1 day, 2027-03-17 to 2027-03-17
        date        converted   drift     old     new     why
        2027-03-12     22,254  -7.10%  22,280  =  22,280  old followed the rate; new followed a jump
        2027-03-17     22,571  +1.42%  22,580  ≠  22,280  old followed the rate; new held (small drift)

      57 of 76 daily prices differ.
                                                         old  new
        price changes                                      8    2
          from rates alone                                 8    2
          from rates alone, during a promotion             0    0
        daily prices with an ending that isn't allowed     0    0
        daily prices whose "was" had never been offered    0    0
      """,
  )
}

test "a day's price list has that day's jump" with scenarios {
  expect_listing(
    "--item bicycle --country ch --on 2027-06-08 --jump 5 --publish",
    """
      date,item,country,currency,price,was
      2027-06-08,bicycle,ch,CHF,745.50,
      """,
  )
}

test "a jump has to be above the drift, whether that's given or not" with scenarios {
  with_tool(() => {
    for args in ["--jump 3", "--drift 12 --jump 10", "--jump 100 --drift 100"] {
      expect_refusal(args, "--jump: has to be above --drift, and at most 100 (see --help)")
    }

    for args in ["--jump 3.01", "--jump 100", "--jump 0.01 --drift 0"] {
      expect run_command("--item kettle --country de {args}").exit_code == 0
    }
  })
}

// Brazil's rate rises 18% on 3 January, and stays there.
const devaluation: List<Text> = [
  "2027-01-01,BRL,5", "2027-01-03,BRL,5.9", "2027-01-13,BRL,5.9", "2027-01-19,BRL,5.9",
]

test "weekend sales don't keep the regular price at an old rate" with scenarios {
  with_tool(() => {
    write_sheet(:rates, devaluation)
    write_sheet(:prices, ["2027-01-01,lamp,br,100"])
    write_sheet(:promotions, [
      "2027-01-02,2027-01-03,lamp,br,10", "2027-01-09,2027-01-10,lamp,br,10",
      "2027-01-16,2027-01-17,lamp,br,10",
    ])
    expect_output(
      "--data shop --publish",
      """
        date,item,country,currency,price,was
        2027-01-01,lamp,br,BRL,499.90,
        2027-01-02,lamp,br,BRL,449.90,499.90
        2027-01-04,lamp,br,BRL,499.90,
        2027-01-09,lamp,br,BRL,449.90,
        2027-01-11,lamp,br,BRL,499.90,
        2027-01-15,lamp,br,BRL,589.90,
        2027-01-16,lamp,br,BRL,530.90,
        2027-01-18,lamp,br,BRL,589.90,
        """,
    )
  })
}

test "a seller's change in a promotion restarts the rest if it moves the regular price"
    with scenarios {
  with_tool(() => {
    write_sheet(:rates, devaluation)
    write_sheet(:prices, [
      "2027-01-01,lamp,br,100", "2027-01-04,lamp,br,102", "2027-01-01,rug,br,100",
      "2027-01-04,rug,br,100.01",
    ])
    write_sheet(:promotions, ["2027-01-02,2027-01-06,*,br,10", "2027-01-05,2027-01-06,*,br,20"])
    expect_output(
      "--data shop --publish",
      """
        date,item,country,currency,price,was
        2027-01-01,lamp,br,BRL,499.90,
        2027-01-01,rug,br,BRL,499.90,
        2027-01-02,lamp,br,BRL,449.90,499.90
        2027-01-02,rug,br,BRL,449.90,499.90
        2027-01-04,lamp,br,BRL,458.90,499.90
        2027-01-05,lamp,br,BRL,407.90,499.90
        2027-01-05,rug,br,BRL,399.90,499.90
        2027-01-07,lamp,br,BRL,509.90,
        2027-01-07,rug,br,BRL,499.90,
        2027-01-15,rug,br,BRL,589.90,
        2027-01-18,lamp,br,BRL,601.90,
        """,
    )
  })
}

// These three tests show README.md's ways to rewrite the past. Each has a sale from 11 February.
const february_sale = "2027-02-11,2027-02-20,lamp,br,20"

fn write_february_shop(rates: [Text]) {
  write_sheet(:rates, rates)
  write_sheet(:prices, ["2027-01-30,lamp,br,100"])
  write_sheet(:promotions, [february_sale])
}

fn expect_february_sale(price_and_was: Str, options: Str = "") {
  expect_output(
    "--data shop --publish --on 2027-02-12 {options}",
    "date,item,country,currency,price,was\n2027-02-11,lamp,br,BRL,{price_and_was}",
  )
}

test "deleting a finished promotion rewrites the past" with scenarios {
  with_tool(() => {
    write_february_shop(["2027-01-30,BRL,5", "2027-02-09,BRL,5"])
    write_sheet(:promotions, ["2027-02-01,2027-02-03,lamp,br,30", february_sale])
    expect_february_sale("399.90,")
    write_sheet(:promotions, [february_sale])
    expect_february_sale("399.90,499.90")
  })
}

test "adding a late rate rewrites the past" with scenarios {
  rates: List<Text> = ["2027-01-30,BRL,5", "2027-02-09,BRL,5"]
  with_tool(() => {
    write_february_shop(rates)
    expect_february_sale("399.90,499.90", "--jump 10")
    write_sheet(:rates, rates + ["2027-02-10,BRL,4.4"])
    expect_february_sale("351.90,439.90", "--jump 10")
  })
}

test "turning on jumps rewrites the past" with scenarios {
  with_tool(() => {
    write_february_shop(["2027-01-30,BRL,5.9", "2027-02-09,BRL,5"])
    expect_february_sale("471.90,589.90")
    expect_february_sale("399.90,499.90", "--jump 10")
  })
}

test "rounding is named when the seller reprices as a promotion starts" with scenarios {
  with_tool(() => {
    write_sheet(:rates, ["2027-03-01,JPY,150"])
    write_sheet(:prices, ["2027-03-01,pen,jp,3.20", "2027-03-02,pen,jp,3.30"])
    write_sheet(:promotions, ["2027-03-02,2027-03-05,pen,jp,10"])
    expect_output(
      "--data shop --on 2027-03-02",
      """
        pen in Japan (JPY): differs for 1 day, 2027-03-02 to 2027-03-02
          date        converted  drift  old     new            why
          2027-03-01        480         480  =  480            launched at $3.20
          2027-03-02        495         480  ≠  380 (was 480)  seller's price is now $3.30; 10% off begins; old held; rounded differently; new kept the promotion's rate

        1 of 2 daily prices differ.
                                                           old  new
          price changes                                      0    1
            from rates alone                                 0    0
            from rates alone, during a promotion             0    0
          daily prices with an ending that isn't allowed     0    0
          daily prices whose "was" had never been offered    0    0
        """,
    )
  })
}

test "rounding is named when the seller reprices as a promotion ends" with scenarios {
  with_tool(() => {
    write_sheet(:rates, ["2027-03-01,EUR,1"])
    write_sheet(:prices, ["2027-03-01,mug,de,10.40", "2027-03-03,mug,de,10.45"])
    write_sheet(:promotions, ["2027-03-01,2027-03-02,mug,de,2"])
    expect_output(
      "--data shop --on 2027-03-03",
      """
        mug in Germany (EUR): differs for 1 day, 2027-03-03 to 2027-03-03
          date        converted  drift   old     new    why
          2027-03-01      10.40         9.99  =  9.99   launched at $10.40; 2% off begins
          2027-03-03      10.45         9.99  ≠  10.49  seller's price is now $10.45; promotion ends; old held; rounded differently

        1 of 3 daily prices differ.
                                                           old  new
          price changes                                      0    1
            from rates alone                                 0    0
            from rates alone, during a promotion             0    0
          daily prices with an ending that isn't allowed     0    0
          daily prices whose "was" had never been offered    0    0
        """,
    )
  })
}

test "a jump is followed on the one day between two promotions" with scenarios {
  with_tool(() => {
    write_sheet(:rates, devaluation)
    write_sheet(:prices, ["2027-01-01,lamp,br,100"])
    write_sheet(:promotions, [
      "2027-01-02,2027-01-07,lamp,br,10", "2027-01-09,2027-01-14,lamp,br,10",
    ])
    expect_output(
      "--data shop --jump 10",
      """
        lamp in Brazil (BRL): differs for 5 days, 2027-01-03 to 2027-01-07
          date        converted    drift                  old     new                  why
          2027-01-01     500.00                        499.90  =  499.90               launched at $100.00
          2027-01-02     500.00    0.00%  449.90 (was 499.90)  =  449.90 (was 499.90)  10% off begins
          2027-01-03     590.00  +18.00%  530.90 (was 589.90)  ≠  449.90 (was 499.90)  old followed the rate; new held (promotion)
          2027-01-08     590.00  +18.00%               589.90  =  589.90               promotion ends; new followed a jump

        lamp in Brazil (BRL): differs for 6 days, 2027-01-09 to 2027-01-14
          date        converted    drift                  old     new                  why
          2027-01-02     500.00    0.00%  449.90 (was 499.90)  =  449.90 (was 499.90)  10% off begins
          2027-01-08     590.00  +18.00%               589.90  =  589.90               promotion ends; new followed a jump
          2027-01-09     590.00    0.00%  530.90 (was 589.90)  ≠  530.90               10% off begins; new 30-day low is 449.90
          2027-01-15     590.00    0.00%               589.90  =  589.90               promotion ends

        11 of 19 daily prices differ.
                                                           old  new
          price changes                                      5    4
            from rates alone                                 1    0
            from rates alone, during a promotion             1    0
          daily prices with an ending that isn't allowed     0    0
          daily prices whose "was" had never been offered    5    0
        """,
    )
  })
}

test "a drift is followed as a promotion ends, if it has been earned by then" with scenarios {
  with_tool(() => {
    write_sheet(:rates, [
      "2027-01-01,EUR,0.9", "2027-01-03,EUR,0.96", "2027-01-13,EUR,0.96", "2027-01-18,EUR,0.96",
    ])
    write_sheet(:prices, ["2027-01-01,lamp,fi,100", "2027-01-01,rug,fi,100"])
    write_sheet(:promotions, [
      "2027-01-02,2027-01-14,lamp,fi,10", "2027-01-02,2027-01-13,rug,fi,10",
    ])
    expect_output(
      "--data shop",
      """
        lamp in Finland (EUR): differs for 18 days, 2027-01-01 to 2027-01-18
          date        converted   drift                old     new                why
          2027-01-01      90.00                      89.99  ≠  89.90              launched at $100.00; rounded differently
          2027-01-02      90.00   0.00%  80.99 (was 89.99)  ≠  80.90 (was 89.90)  10% off begins; rounded differently
          2027-01-03      96.00  +6.66%  85.99 (was 95.99)  ≠  80.90 (was 89.90)  old followed the rate; new held (promotion)
          2027-01-15      96.00  +6.66%              95.99  ≠  95.90              promotion ends; rounded differently; new followed a lasting drift
          2027-01-18      96.00   0.00%              95.99  ≠  95.90              old held; new held (small drift)

        rug in Finland (EUR): differs for 18 days, 2027-01-01 to 2027-01-18
          date        converted   drift                old     new                why
          2027-01-01      90.00                      89.99  ≠  89.90              launched at $100.00; rounded differently
          2027-01-02      90.00   0.00%  80.99 (was 89.99)  ≠  80.90 (was 89.90)  10% off begins; rounded differently
          2027-01-03      96.00  +6.66%  85.99 (was 95.99)  ≠  80.90 (was 89.90)  old followed the rate; new held (promotion)
          2027-01-14      96.00  +6.66%              95.99  ≠  89.90              promotion ends; new ignored the drift
          2027-01-15      96.00  +6.66%              95.99  ≠  95.90              old held; new followed a lasting drift
          2027-01-18      96.00   0.00%              95.99  ≠  95.90              old held; new held (small drift)

        36 of 36 daily prices differ.
                                                           old  new
          price changes                                      6    5
            from rates alone                                 2    1
            from rates alone, during a promotion             2    0
          daily prices with an ending that isn't allowed    36    0
          daily prices whose "was" had never been offered   23    0
        """,
    )
  })
}

test "a jump is followed as a promotion ends, even to the sale's own price" with scenarios {
  with_tool(() => {
    write_sheet(:rates, ["2027-01-01,BRL,5", "2027-01-03,BRL,4.5", "2027-01-06,BRL,4.5"])
    write_sheet(:prices, ["2027-01-01,lamp,br,100"])
    write_sheet(:promotions, ["2027-01-02,2027-01-04,lamp,br,10"])
    expect_output(
      "--data shop --jump 10",
      """
        lamp in Brazil (BRL): differs for 2 days, 2027-01-03 to 2027-01-04
          date        converted    drift                  old     new                  why
          2027-01-01     500.00                        499.90  =  499.90               launched at $100.00
          2027-01-02     500.00    0.00%  449.90 (was 499.90)  =  449.90 (was 499.90)  10% off begins
          2027-01-03     450.00  -10.00%  404.90 (was 449.90)  ≠  449.90 (was 499.90)  old followed the rate; new held (promotion)
          2027-01-05     450.00  -10.00%               449.90  =  449.90               promotion ends; new followed a jump

        2 of 6 daily prices differ.
                                                           old  new
          price changes                                      3    1
            from rates alone                                 1    0
            from rates alone, during a promotion             1    0
          daily prices with an ending that isn't allowed     0    0
          daily prices whose "was" had never been offered    0    0
        """,
    )
  })
}

test "a seller's cut as a promotion ends isn't turned into a rise by a jump" with scenarios {
  with_tool(() => {
    write_sheet(:rates, devaluation)
    write_sheet(:prices, ["2027-01-01,lamp,br,100", "2027-01-05,lamp,br,99"])
    write_sheet(:promotions, ["2027-01-02,2027-01-04,lamp,br,10"])
    expect_output(
      "--data shop --jump 10 --publish",
      """
        date,item,country,currency,price,was
        2027-01-01,lamp,br,BRL,499.90,
        2027-01-02,lamp,br,BRL,449.90,499.90
        2027-01-05,lamp,br,BRL,494.90,
        2027-01-06,lamp,br,BRL,583.90,
        """,
    )
  })
}
