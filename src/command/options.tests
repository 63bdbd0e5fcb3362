// Choosing the items, the countries, the made-up year and the settings.
import server/scenarios { run_command }
import ./helpers { expect_output, headings, with_tool, write_sheet, write_shop_with_gap }

test "an item and a country can be picked, which doesn't change their prices" with scenarios {
  with_tool(() => {
    picked = run_command("--item bicycle --country kw")
    expect picked.exit_code == 0 and picked.stderr == ""
    expect headings(picked) == [
      "Bicycle in Kuwait (KWD): differs for 67 days, 2027-07-10 to 2027-09-14",
      "Bicycle in Kuwait (KWD): differs for 47 days, 2027-11-15 to 2027-12-31",
    ]
    expect headings(run_command("")).filter(line => line.starts_with("Bicycle in Kuwait"))
      == headings(picked)
  })
}

test "an item is named as written, even like an option or a made-up item" with scenarios {
  with_tool(() => {
    write_shop_with_gap()
    write_sheet(:prices, ["2026-05-01,-h,fi,9", "2026-05-01,kettle,fi,9"])
    for name in ["-h", "kettle"] {
      expect headings(run_command("--data shop --item {name}"))
        == ["{name} in Finland (EUR): differs for 13 days, 2026-05-01 to 2026-05-13"]
    }
  })
}

test "the seed picks the year" with scenarios {
  with_tool(() => {
    first = run_command("--item kettle --country jp")
    expect run_command("--item kettle --country jp --seed 1") == first
    expect run_command("--item kettle --country jp --seed 2").stdout != first.stdout
  })
}

test "each of the three settings can hold a price all year" with scenarios {
  setting = each("--drift 100", "--confirm 365", "--rest 365")
  with_tool(() => {
    expect run_command("--item kettle --country ch").stdout.contains("new followed")
    held = run_command("--item kettle --country ch {setting}")
    expect held.exit_code == 0 and not held.stdout.contains("new followed")
  })
}

test "the defaults are those in README.md" with scenarios {
  with_tool(() => {
    expect run_command("") == run_command("--seed 1 --drift 3 --confirm 5 --rest 14")
  })
}

test "a drift has to reach the threshold on one side for all the days of --confirm" with scenarios {
  with_tool(() => {
    write_sheet(:rates, [
      "2027-03-01,BRL,5", "2027-03-02,BRL,5.15", "2027-03-04,BRL,4.85", "2027-03-07,BRL,4.9954",
      "2027-03-12,BRL,4.9955", "2027-03-15,BRL,4.9955",
    ])
    write_sheet(:prices, ["2027-03-01,lamp,br,100"])
    expect_output(
      "--data shop --confirm 3 --rest 1 --publish",
      """
        date,item,country,currency,price,was
        2027-03-01,lamp,br,BRL,499.90,
        2027-03-06,lamp,br,BRL,484.90,
        2027-03-14,lamp,br,BRL,499.90,
        """,
    )
  })
}
