// These tests run the real main, with the real Python, on a simulated machine.
import server/scenarios { CommandResult, run_command }

fn with_tool(scene: fn()) { scenarios.run(main, autostart: false, scene) }

fn headings(result: CommandResult) -> List<Text> {
  result.stdout.lines().filter(line => line.contains(": differs for ")).map(line => "{line}")
}

test "an item and a country can be picked, which doesn't change their prices" with scenarios {
  with_tool(() => {
    picked = run_command("--item bicycle --country kw")
    expect picked.exit_code == 0 and picked.stderr == ""
    expect headings(picked) == [
      "Bicycle in Kuwait (KWD): differs for 67 days, 2027-07-10 to 2027-09-14",
      "Bicycle in Kuwait (KWD): differs for 47 days, 2027-11-15 to 2027-12-31",
    ]
    expect headings(run_command("")).filter(line => line.starts_with("Bicycle in Kuwait"))
      == headings(picked)
  })
}

test "the seed picks the year" with scenarios {
  with_tool(() => {
    first = run_command("--item kettle --country jp")
    expect run_command("--item kettle --country jp --seed 1") == first
    expect run_command("--item kettle --country jp --seed 2").stdout != first.stdout
  })
}

test "each of the three settings can hold a price all year" with scenarios {
  setting = each("--drift 100", "--confirm 365", "--rest 365")
  with_tool(() => {
    expect run_command("--item kettle --country ch").stdout.contains("new followed")
    held = run_command("--item kettle --country ch {setting}")
    expect held.exit_code == 0 and not held.stdout.contains("new followed")
  })
}

test "a bad option is refused by name" with scenarios {
  (option, value) = each(
    ("--drift", "-1"),
    ("--drift", "100.01"),
    ("--drift", "2.555"),
    ("--confirm", "0"),
    ("--rest", "0"),
    ("--country", "xx"),
    ("--item", "piano"),
    ("--seed", "one"),
  )
  with_tool(() => {
    result = run_command("{option} {value}")
    expect result.exit_code == 2 and result.stdout == "" and result.stderr.contains(option)
  })
}
