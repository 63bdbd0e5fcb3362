import random
import ./shadow

table good_line(sheet: Sheet) -> Str {
  :rates      => "2027-03-01,EUR,0.92"
  :prices     => "2027-03-01,mug,de,12.5"
  :promotions => "2027-03-02,2027-03-02,mug,*,20"
}

fn good_text(sheet: Sheet) -> Text { "{sheet.header}\n{good_line(sheet)}\n" }

// The other two files are good.
fn parse_with(sheet: Sheet, contents: [u8]) -> Catalog {
  var files = Sheet.all.map(each_one => good_text(each_one).into_bytes())
  files[Int(sheet)] = copy contents
  parse(files[0], files[1], files[2][..])
}

test "the three files give each day its terms and its rate" {
  catalog = parse_with(:rates, good_text(:rates))
  days = catalog.inputs("mug", :de, parse_day("2027-03-02"))
  expect days.map(day => ("{day.date}", day.rate, day.terms.cents, day.terms.percent_off))
    == [("2027-03-01", 920_000, 1250, none), ("2027-03-02", 920_000, 1250, 20)]
}

test "quotes, CRLF, a byte-order mark and empty lines change nothing" {
  sheet = each(Sheet.all)
  [header, line] = [sheet.header, good_line(sheet)].map(plain => plain.replace(",", `","`))
    else panic("there are two")
  expect parse_with(sheet, "\u{feff}\r\n\"{header}\"\r\n\n\r\n\"{line}\"")
    == parse_with(sheet, good_text(sheet))
}

test "the ends of each range are accepted" {
  name = "aZ09-_".pad_end(40, 'x')
  catalog = parse(
    "date,currency,rate\n2000-01-01,KWD,0.000001\n2099-12-31,KWD,1000.000000",
    "date,item,country,dollars\n2000-02-29,-,*,0.01\n2000-02-29,{name},kw,1000000.00",
    "first,last,item,country,percent\n2000-01-01,2099-12-31,-,de,1\n2000-01-01,2000-01-01,*,*,099".bytes,
  )
  expect catalog.rates.values() == [1, 1_000_000_000]
  expect catalog.prices.values().flat_map(prices => prices.values()) == [1, 100_000_000]
  expect catalog.promotions.values().flat_map(lines => lines.map(line => line.percent_off))
    == [1, 99]
}

test "a number is plain digits" {
  cell = each(
    "",
    ".",
    ".5",
    "5.",
    "+5",
    "-5",
    "1e3",
    "1,000",
    "1_000",
    " 5",
    "5 ",
    "1..",
    "1.-5",
    "1.500",
    "٥",
  )
  expect parse_units(cell, 2) is none
}

test "a bad line is named, counting the empty ones" {
  cases: List<(Sheet, Text, Problem)> = [
    (:rates, `2027-03-02,"EUR,1`, :not_csv),
    (:rates, "2027-03-02,EUR,1\r2027-03-03,EUR,1", :not_csv),
    (:rates, " ", :cell_count),
    (:rates, `""`, :cell_count),
    (:rates, "2027-03-02,EUR,1,", :cell_count),
    (:rates, ",,", :bad_date),
    (:rates, "\u{feff}2027-03-02,EUR,1", :bad_date),
    (:rates, "1999-12-31,EUR,1", :bad_date),
    (:rates, "2100-01-01,EUR,1", :bad_date),
    (:rates, "2027-02-29,EUR,1", :bad_date),
    (:rates, "2027-03-02,eur,1", :bad_currency),
    (:rates, "2027-03-02,USD,1", :bad_currency),
    (:rates, "2027-03-02,EUR,0", :bad_rate),
    (:rates, "2027-03-02,EUR,1000.000001", :bad_rate),
    (:rates, "2027-03-02,EUR,0.9200000", :bad_rate),
    (:rates, "2027-03-02,EUR,18446744073709.551617", :bad_rate),
    (:rates, "2027-03-01,EUR,0.92", :second_rate),
    (:prices, "2027-03-02,mug,de", :cell_count),
    (:prices, "2027-3-2,mug,de,1", :bad_date),
    (:prices, "2027-03-02,,de,1", :bad_name),
    (:prices, "2027-03-02,*,de,1", :bad_name),
    (:prices, "2027-03-02,müg,de,1", :bad_name),
    (:prices, "2027-03-02,{"x".repeat(41)},de,1", :bad_name),
    (:prices, "2027-03-02,mug,DE,1", :bad_country),
    (:prices, "2027-03-02,mug,de,0.00", :bad_dollars),
    (:prices, "2027-03-02,mug,de,1000000.01", :bad_dollars),
    (:prices, "2027-03-01,mug,de,13", :second_price),
    (:promotions, "2027-03-02,mug,de,10", :cell_count),
    (:promotions, "2027-03-02,2100-01-01,mug,de,10", :bad_date),
    (:promotions, "2027-03-02,2027-03-01,mug,de,10", :backwards),
    (:promotions, "2027-03-02,2027-03-02,Mug,de,10", :unknown_item),
    (:promotions, "2027-03-02,2027-03-02,mug,,10", :bad_country),
    (:promotions, "2027-03-02,2027-03-02,mug,de,0", :bad_percent),
    (:promotions, "2027-03-02,2027-03-02,mug,de,100", :bad_percent),
    (:promotions, "2027-03-02,2027-03-02,mug,de,1.0", :bad_percent),
  ]
  for (sheet, line, problem) in cases {
    expect fault_with(sheet, "{good_text(sheet)}\n{line}\n\"worse\"\n")
      == :bad_line(sheet, 4, problem)
  }
}

fn fault_with(sheet: Sheet, contents: [u8]) -> Fault? {
  _ = parse_with(sheet, contents) catch fault { return fault }
  none
}

test "a line that isn't UTF-8 is named" {
  var contents = "{good_text(:prices)}2027-03-02,mug".into_bytes()
  contents.push(0xff)
  contents.extend(",de,1\n")
  expect fault_with(:prices, contents) == :bad_line(:prices, 3, :bad_name)
}

test "each file needs its own header" {
  sheet = each(Sheet.all)
  header =
    each("{good_line(sheet)}", "{sheet.header},", "\"{sheet.header}\"", sheet.header.upper_ascii())
  expect fault_with(sheet, "\n{header}\n{good_line(sheet)}") == :bad_header(sheet, 2)
  expect fault_with(sheet, "") == :bad_header(sheet, 1)
}

test "only promotions may have no data" {
  expect fault_with(:rates, Sheet.rates.header) == :no_data(:rates)
  expect fault_with(:prices, Sheet.prices.header) == :no_data(:prices)
  expect fault_with(:promotions, Sheet.promotions.header) is none
}

test "a damaged file is read or refused, without a panic" (sheet: Sheet, damage: List<(u8, u8)>) {
  var contents = good_text(sheet).into_bytes()
  for (at, byte) in damage {
    contents.insert(contents.size - Int(at) % contents.size, byte)
    _ = fault_with(sheet, contents)
  }
}

fn shuffled(sheet: Sheet, take lines: List<Str>, seed: Int) -> Text {
  var rng = random.new(seed)
  rng.shuffle(edit lines)
  "{sheet.header}\n{lines.join("\n")}"
}

fn shuffled_inputs(seed: Int) -> List<List<shadow.Input>> {
  rates = shuffled(:rates, ["2027-03-01,EUR,0.9", "2027-03-04,EUR,1", "2027-03-09,EUR,1.1"], seed)
  prices = shuffled(
    :prices,
    ["2027-03-01,mug,*,10", "2027-03-01,mug,de,11", "2027-03-05,mug,*,12", "2027-03-02,Mug,de,13"],
    seed,
  )
  promotions = shuffled(
    :promotions,
    [
      "2027-03-03,2027-03-06,*,*,10", "2027-03-04,2027-03-05,mug,de,5",
      "2027-03-06,2027-03-07,*,de,30",
    ],
    seed,
  )
  catalog = parse(rates, prices, promotions.bytes)
  last_day = catalog.last_rate_day() else panic("there are rates")
  catalog.items().map(item => catalog.inputs(item, :de, last_day))
}

test "the order of the lines doesn't matter" (seed: Int) {
  expect shuffled_inputs(seed) == shuffled_inputs(0)
}
