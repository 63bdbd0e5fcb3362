// The tests in this folder run the real main, with the real Python, on a simulated machine.
import server/scenarios { CommandResult, run_command, write_file }
import ../main
import ../sheets

pub fn with_tool(scene: fn()) { scenarios.run(main.main, autostart: false, scene) }

// Writes one of the files that `--data shop` reads, with these lines under its header.
pub fn write_sheet(sheet: sheets.Sheet, lines: [Text]) {
  var contents = "{sheet.header}\n"
  for line in lines { contents.add("{line}\n") }
  write_file("shop/{sheet.name}.csv", contents)
}

// The yen has no rate on 12 May.
pub fn write_shop_with_gap() {
  write_sheet(:rates, [
    "2026-05-01,EUR,0.92", "2026-05-01,JPY,150", "2026-05-12,EUR,0.92", "2026-05-13,JPY,150",
  ])
  write_sheet(:prices, ["2026-05-01,mug,de,12.50", "2026-05-01,mug,jp,12.50"])
}

// Brazil's rate rises 18% on 3 January, and stays there.
pub const devaluation: List<Text> = [
  "2027-01-01,BRL,5", "2027-01-03,BRL,5.9", "2027-01-13,BRL,5.9", "2027-01-19,BRL,5.9",
]

pub fn expect_output(args: Str, output: Str) {
  expect run_command(args) == CommandResult { exit_code: 0, stdout: "{output}\n" }
}

// This is a whole test of the made-up year, which needs no files.
pub fn expect_listing(args: Str, listing: Str) { with_tool(() => expect_output(args, listing)) }

pub fn headings(result: CommandResult) -> List<Text> {
  result.stdout.lines().filter(line => line.contains(": differs for ")).map(line => "{line}")
}
