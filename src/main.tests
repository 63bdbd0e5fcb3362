// These tests run the real main, with the real Python, on a simulated machine.
import server/scenarios { CommandResult, run_command }

fn with_tool(scene: fn()) { scenarios.run(main, autostart: false, scene) }

fn headings(result: CommandResult) -> List<Text> {
  result.stdout.lines().filter(line => line.contains(": differs for ")).map(line => "{line}")
}

fn length_in(heading: Str) -> Int? {
  rest = try heading.cut_text("differs for ").1
  rest.cut(' ').0.to_int()
}

test "an item and a country can be picked, which doesn't change their prices" with scenarios {
  with_tool(() => {
    picked = run_command("--item bicycle --country kw")
    expect picked.exit_code == 0 and picked.stderr == ""
    expect headings(picked) == [
      "Bicycle in Kuwait (KWD): differs for 67 days, 2027-07-10 to 2027-09-14",
      "Bicycle in Kuwait (KWD): differs for 47 days, 2027-11-15 to 2027-12-31",
    ]
    expect headings(run_command("")).filter(line => line.starts_with("Bicycle in Kuwait"))
      == headings(picked)
  })
}

test "the seed picks the year" with scenarios {
  with_tool(() => {
    first = run_command("--item kettle --country jp")
    expect run_command("--item kettle --country jp --seed 1") == first
    expect run_command("--item kettle --country jp --seed 2").stdout != first.stdout
  })
}

test "each of the three settings can hold a price all year" with scenarios {
  setting = each("--drift 100", "--confirm 365", "--rest 365")
  with_tool(() => {
    expect run_command("--item kettle --country ch").stdout.contains("new followed")
    held = run_command("--item kettle --country ch {setting}")
    expect held.exit_code == 0 and not held.stdout.contains("new followed")
  })
}

test "a bad option is refused by name" with scenarios {
  (option, value) = each(
    ("--drift", "-1"),
    ("--drift", "100.01"),
    ("--drift", "2.555"),
    ("--confirm", "0"),
    ("--rest", "0"),
    ("--country", "xx"),
    ("--item", "piano"),
    ("--seed", "one"),
    ("--on", "2026-12-31"),
    ("--on", "2028-01-01"),
    ("--on", "2027-02-29"),
  )
  with_tool(() => {
    result = run_command("{option} {value}")
    expect result.exit_code == 2 and result.stdout == "" and result.stderr.contains(option)
  })
}

test "a day lists only what differs then, and nothing that came later" with scenarios {
  with_tool(() => {
    result = run_command("--item kettle --country de --on 2027-03-05")
    expect headings(result)
      == ["Kettle in Germany (EUR): differs for 5 days, 2027-03-01 to 2027-03-05"]
    dates =
      result.stdout.lines().filter(line => line.starts_with("  2027")).map(line => line[2..12])
    expect dates == ["2027-01-01", "2027-01-27", "2027-03-01", "2027-03-05"]
    expect result.stdout.contains("12 of 64 daily prices differ.")
  })
}

test "a day lists nothing if the prices agree, or the country hasn't opened" with scenarios {
  (country, total) = each(("de", "7 of 27"), ("kw", "0 of 0"))
  with_tool(() => {
    result = run_command("--item kettle --country {country} --on 2027-01-27")
    expect result.exit_code == 0 and result.stdout.starts_with("{total} daily prices differ.")
  })
}

test "the whole year's headings account for every price that differs" with scenarios {
  with_tool(() => {
    result = run_command("")
    listed = headings(result).sum(heading => length_in(heading) else panic("it has a length"))
    expect result.stdout.contains("\n{listed.with_commas()} of 7,764 daily prices differ.")
  })
}

test "the defaults are those in README.md" with scenarios {
  with_tool(() => {
    expect run_command("") == run_command("--seed 1 --drift 3 --confirm 5 --rest 14")
  })
}

// A printed table, without the padding that depends on its widest row.
data Listing { title: Text, first: Text, last: Text, rows: List<Text> }

fn listings(result: CommandResult) -> List<Listing> {
  var found = List<Listing>()
  for line in result.stdout.lines() {
    if line.cut_text(": differs for ") is (title, some(rest)) {
      [_, _, first, "to", last] = rest.words().list() else panic("a heading ends with its dates")
      found.push(Listing { title, first, last, rows: [] })
    } else if line.starts_with("  2027") {
      found[found.size - 1].rows.push(line.words().list().join(" "))
    }
  }

  found
}

// The day's own row is left out, since a whole year has one only if something changed then.
fn Listing.cut_off(self, day: Str) -> Listing {
  Listing { ..self, last: day, rows: @rows.filter(row => row[..10] < day) }
}

test "a day lists the whole year's runs that cover it, as they stood then" with scenarios {
  set_time_limit(120s)
  days = ["2027-01-01", "2027-03-01", "2027-07-10", "2027-11-26", "2027-12-01", "2027-12-31"]
  with_tool(() => {
    whole_year = listings(run_command("--seed 3"))
    for day in days {
      covering = whole_year.filter(run => run.first <= day <= run.last)
      listed = listings(run_command("--seed 3 --on {day}"))
      expect not listed.is_empty()
      expect listed.map(run => run.cut_off(day)) == covering.map(run => run.cut_off(day))
      for run in listed {
        last_row = run.rows[run.rows.size - 1]
        expect run.last == day and last_row.starts_with(day) and last_row.contains("≠")
      }
    }
  })
}
