// Which runs of days the report lists, for the whole year and with --on.
import server/scenarios { CommandResult, run_command }
import ./helpers { expect_listing, expect_output, headings, with_tool, write_sheet }

fn length_in(heading: Str) -> Int? {
  rest = try heading.cut_text("differs for ").1
  rest.cut(' ').0.to_int()
}

// A printed table, without the padding that depends on its widest row.
data Listing { title: Text, first: Text, last: Text, rows: List<Text> }

fn listings(result: CommandResult) -> List<Listing> {
  var found = List<Listing>()
  for line in result.stdout.lines() {
    if line.cut_text(": differs for ") is (title, some(rest)) {
      [_, _, first, "to", last] = rest.words().list() else panic("a heading ends with its dates")
      found.push(Listing { title, first, last, rows: [] })
    } else if line.starts_with("  2027") {
      found[found.size - 1].rows.push(line.words().list().join(" "))
    }
  }

  found
}

// The day's own row is left out, since a whole year has one only if something changed then.
fn Listing.cut_off(self, day: Str) -> Listing {
  Listing { ..self, last: day, rows: @rows.filter(row => row[..10] < day) }
}

test "a table goes back to the prices that last agreed, and to the day that set the low"
    with scenarios {
  expect_listing(
    "--item headphones --country br --on 2027-11-20",
    """
      Headphones in Brazil (BRL): differs for 6 days, 2027-11-15 to 2027-11-20
        date        converted   drift                  old     new                  why
        2027-09-26     779.01  -5.41%               778.90  =  778.90               old held; new followed a lasting drift
        2027-11-05     824.23  +5.80%               823.90  =  823.90               old followed the rate; new followed a lasting drift
        2027-11-15     819.81  -0.53%  655.90 (was 819.90)  ≠  658.90 (was 778.90)  20% off begins; new ignored the drift; new 30-day low is 778.90
        2027-11-16     809.59  -1.77%  647.90 (was 809.90)  ≠  658.90 (was 778.90)  old followed the rate; new held (promotion)
        2027-11-17     801.14  -2.80%  640.90 (was 800.90)  ≠  658.90 (was 778.90)  old followed the rate; new held (promotion)
        2027-11-18     892.95  +8.33%  713.90 (was 892.90)  ≠  658.90 (was 778.90)  old followed the rate; new held (promotion)
        2027-11-20     895.20  +8.61%  713.90 (was 892.90)  ≠  658.90 (was 778.90)  old held; new held (promotion)

      226 of 265 daily prices differ.
                                                         old  new
        price changes                                     61    8
          from rates alone                                60    7
          from rates alone, during a promotion             3    0
        daily prices with an ending that isn't allowed     0    0
        daily prices whose "was" had never been offered    4    0
      """,
  )
}

test "the whole year's headings account for every price that differs" with scenarios {
  with_tool(() => {
    result = run_command("")
    listed = headings(result).sum(heading => length_in(heading) else panic("it has a length"))
    expect result.stdout.contains("\n{listed.with_commas()} of 7,764 daily prices differ.")
  })
}

test "a day lists only what differs then, and nothing that came later" with scenarios {
  with_tool(() => {
    result = run_command("--item kettle --country de --on 2027-03-05")
    expect headings(result)
      == ["Kettle in Germany (EUR): differs for 5 days, 2027-03-01 to 2027-03-05"]
    dates =
      result.stdout.lines().filter(line => line.starts_with("  2027")).map(line => line[2..12])
    expect dates == ["2027-01-01", "2027-01-27", "2027-03-01", "2027-03-05"]
    expect result.stdout.contains("12 of 64 daily prices differ.")
  })
}

test "a day lists nothing if the prices agree, or the country hasn't opened" with scenarios {
  (country, total) = each(("de", "7 of 27"), ("kw", "0 of 0"))
  with_tool(() => {
    result = run_command("--item kettle --country {country} --on 2027-01-27")
    expect result.exit_code == 0 and result.stdout.starts_with("{total} daily prices differ.")
  })
}

test "a day lists the whole year's runs that cover it, as they stood then" with scenarios {
  set_time_limit(120s)
  days = ["2027-01-01", "2027-03-01", "2027-07-10", "2027-11-26", "2027-12-01", "2027-12-31"]
  with_tool(() => {
    whole_year = listings(run_command("--seed 3"))
    for day in days {
      covering = whole_year.filter(run => run.first <= day <= run.last)
      listed = listings(run_command("--seed 3 --on {day}"))
      expect not listed.is_empty()
      expect listed.map(run => run.cut_off(day)) == covering.map(run => run.cut_off(day))
      for run in listed {
        last_row = run.rows[run.rows.size - 1]
        expect run.last == day and last_row.starts_with(day) and last_row.contains("≠")
      }
    }
  })
}

test "a day before every launch has only the totals" with scenarios {
  with_tool(() => {
    write_sheet(:rates, ["2027-03-01,BRL,5"])
    write_sheet(:prices, ["2027-03-01,lamp,br,100"])
    expect_output(
      "--data shop --on 2027-02-28",
      """
        0 of 0 daily prices differ.
                                                           old  new
          price changes                                      0    0
            from rates alone                                 0    0
            from rates alone, during a promotion             0    0
          daily prices with an ending that isn't allowed     0    0
          daily prices whose "was" had never been offered    0    0
        """,
    )
  })
}
