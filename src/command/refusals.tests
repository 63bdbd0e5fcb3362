// Options and files that get a refusal, and no prices.
import server/scenarios { CommandResult, run_command, write_file }
import ./helpers { expect_output, with_tool, write_sheet, write_shop_with_gap }

fn expect_refusal(args: Str, why: Str) {
  expect run_command(args) == CommandResult { exit_code: 2, stderr: "shadow-prices: {why}\n" }
}

test "a bad option is refused by name" with scenarios {
  (option, value) = each(
    ("--drift", "-1"),
    ("--drift", "100.01"),
    ("--drift", "2.555"),
    ("--confirm", "0"),
    ("--rest", "0"),
    ("--jump", "3"),
    ("--jump", "-10"),
    ("--jump", "100.01"),
    ("--jump", "10.001"),
    ("--jump", "ten"),
    ("--jump", ""),
    ("--country", "xx"),
    ("--item", "piano"),
    ("--seed", "one"),
    ("--on", "2026-12-31"),
    ("--on", "2028-01-01"),
    ("--on", "2027-02-29"),
  )
  with_tool(() => {
    result = run_command("{option} {value}")
    expect result.exit_code == 2 and result.stdout == "" and result.stderr.contains(option)
  })
}

test "a jump has to be above the drift, whether that's given or not" with scenarios {
  with_tool(() => {
    for args in ["--jump 3", "--drift 12 --jump 10", "--jump 100 --drift 100"] {
      expect_refusal(args, "--jump: has to be above --drift, and at most 100 (see --help)")
    }

    for args in ["--jump 3.01", "--jump 100", "--jump 0.01 --drift 0"] {
      expect run_command("--item kettle --country de {args}").exit_code == 0
    }
  })
}

test "options that don't fit the files are refused" with scenarios {
  with_tool(() => {
    write_shop_with_gap()
    expect_refusal("--data shop --seed 1", "--seed can't be used with --data (see --help)")
    expect_refusal("--data shop --item Mug", "--item has to be a name in prices.csv (see --help)")
    for day in ["1999-12-31", "2100-01-01"] {
      expect_refusal(
        "--data shop --on {day}",
        "--on: has to be in the years 2000 to 2099 (see --help)",
      )
    }
  })
}

test "a file that can't be read or has no data is named" with scenarios {
  with_tool(() => {
    expect_refusal("--data shop", "shop/rates.csv: no such file or folder")
    write_sheet(:rates, [])
    expect_refusal("--data shop", "shop/prices.csv: no such file or folder")
    write_file("shop/prices.csv", "")
    expect_refusal("--data shop", "rates.csv has no data")

    write_shop_with_gap()
    write_file("shop/promotions.csv/inside", "")
    expect_refusal("--data shop", "shop/promotions.csv: it's a folder")
  })
}

test "a bad line is refused even if the run wouldn't use it" with scenarios {
  with_tool(() => {
    write_shop_with_gap()
    write_sheet(:prices, [
      "2026-05-01,mug,jp,12.50", "", "2026-05-01,mug,de,12.50", "2026-05-01,mug,jp,13",
    ])
    expect_refusal(
      "--data shop --country de --publish",
      "prices.csv:5: an earlier line has the same date, item and country",
    )
  })
}

test "a day with no rate is refused, unless the run ends before it" with scenarios {
  with_tool(() => {
    write_shop_with_gap()
    expect_refusal("--data shop", "no JPY rate stands on 2026-05-12")
    expect_output(
      "--data shop --on 2026-05-11 --publish",
      """
        date,item,country,currency,price,was
        2026-05-01,mug,de,EUR,11.49,
        2026-05-01,mug,jp,JPY,1880,
        """,
    )
  })
}

test "the day that's named is the earliest, among the chosen items and countries" with scenarios {
  with_tool(() => {
    write_shop_with_gap()
    write_sheet(:prices, ["2026-05-01,a,de,1", "2026-05-01,b,jp,1"])
    expect_refusal("--data shop --on 2026-06-01", "no JPY rate stands on 2026-05-12")
    expect_refusal("--data shop --on 2026-06-01 --country de", "no EUR rate stands on 2026-05-23")
    expect_refusal("--data shop --on 2026-06-01 --item a", "no EUR rate stands on 2026-05-23")
  })
}

test "only the first fault is named" with scenarios {
  with_tool(() => {
    write_sheet(:rates, ["2027-03-01,EUR,0.92", "2027-03-02,EUR,.93"])
    write_sheet(:prices, ["2027-03-01,mug,DE,10"])
    write_sheet(:promotions, ["2027-03-05,2027-03-04,mug,de,10"])
    expect_refusal(
      "--data shop --publish",
      "rates.csv:3: the rate has to be above 0 and at most 1000, with up to six decimals",
    )
  })
}
