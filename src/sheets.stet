// Reads a catalog from the owner's three CSV files.
import csv
import time { Date, DayNumber }
import ./catalog { Catalog, Promotion }
import ./markets { Country }
import ./money { Cents, Currency, PercentOff, Rate }

const max_name_size = 40

pub table Sheet | header: Str {
  rates         | "date,currency,rate"
  prices        | "date,item,country,dollars"
  promotions    | "first,last,item,country,percent"
}

pub table Problem | message: Str {
  not_csv         | "a quote or a carriage return is out of place"
  cell_count      | "the line needs one field for each in the header"
  bad_date        | "a date has to look like 2027-03-01, in the years 2000 to 2099"
  bad_currency    | "the currency has to be BRL, CHF, EUR, JPY or KWD"
  bad_rate        | "the rate has to be above 0 and at most 1000, with up to six decimals"
  bad_name        | "an item's name has to be 1 to 40 ASCII letters, digits, - or _"
  bad_country     | "the country has to be de, fi, ch, jp, br, kw or *"
  bad_dollars     | "dollars have to be from 0.01 to 1000000, with up to two decimals"
  bad_percent     | "the percent has to be whole, from 1 to 99"
  unknown_item    | "the item has to be one in prices.csv, or *"
  backwards       | "the promotion ends before it starts"
  second_rate     | "an earlier line has the same date and currency"
  second_price    | "an earlier line has the same date, item and country"
}

pub type Fault = bad_header(Sheet, line: Int) | bad_line(Sheet, line: Int, Problem) | no_data(Sheet)

pub fn Fault.message(self) -> Text {
  match self {
    :bad_header(sheet, line) => "{sheet.name}.csv:{line}: the header has to be {sheet.header}"
    :bad_line(sheet, line, problem) => "{sheet.name}.csv:{line}: {problem.message}"
    :no_data(sheet) => "{sheet.name}.csv has no data"
  }
}

pub fn allows_date(date: Date) -> Bool { 2000 <= date.year <= 2099 }

fn parse_day(cell: Str) -> DayNumber {
  date = Date.parse(cell) else fail Problem.bad_date
  if not allows_date(date) { fail Problem.bad_date }
  date.day_number()
}

// Returns a number with up to `places` decimals as a count of its last place. Decimal.read would
// also accept signs, exponents and extra zeros.
fn parse_units(cell: Str, places: Size) -> Int? {
  (whole, after_point) = cell.cut('.')
  decimals = after_point else ""
  if whole.is_empty() or after_point == "" or decimals.size > places { return none }
  Int.of(try "{whole}{decimals.pad_end(places, '0')}".parse_digits(10))
}

fn is_name(cell: Str) -> Bool {
  1 <= cell.size <= max_name_size
    and cell.bytes.all(byte => byte is 'a'..='z' | 'A'..='Z' | '0'..='9' | '-' | '_')
}

fn parse_country(cell: Str) -> Country? {
  if cell == "*" { return none }
  country = Country.from_name(cell) else fail Problem.bad_country
  country
}

fn add_rate(edit catalog: Catalog, cells: [Text]) {
  [date, code, amount] = cells else fail Problem.cell_count
  day = parse_day(date)
  currency = Currency.all.first_where(known => known.code == code) else fail Problem.bad_currency
  millionths = parse_units(amount, 6) else fail Problem.bad_rate
  rate = Rate.of(millionths) else fail Problem.bad_rate
  if catalog.rates.has((day, currency)) { fail Problem.second_rate }
  catalog.rates[(day, currency)] = rate
}

fn add_price(edit catalog: Catalog, cells: [Text]) {
  [date, item, code, dollars] = cells else fail Problem.cell_count
  day = parse_day(date)
  if not is_name(item) { fail Problem.bad_name }
  country = parse_country(code)
  hundredths = parse_units(dollars, 2) else fail Problem.bad_dollars
  cents = Cents.of(hundredths) else fail Problem.bad_dollars
  edit prices = catalog.prices.get_or_insert(item, Map())
  if prices.has((day, country)) { fail Problem.second_price }
  prices[(day, country)] = cents
}

fn add_promotion(edit catalog: Catalog, cells: [Text]) {
  [first_date, last_date, name, code, percent] = cells else fail Problem.cell_count
  first = parse_day(first_date)
  last = parse_day(last_date)
  if last < first { fail Problem.backwards }
  if name != "*" and not catalog.prices.has(name) { fail Problem.unknown_item }
  item: Text? = if name == "*" { none } else { name }
  country = parse_country(code)
  whole = parse_units(percent, 0) else fail Problem.bad_percent
  percent_off = PercentOff.of(whole) else fail Problem.bad_percent
  catalog.promotions.get_or_insert(item, []).push(Promotion { first, last, country, percent_off })
}

// No valid cell has a line break, so each line is read by itself, and an open quote is blamed on
// its own line. Unlike csv's other readers, this one doesn't drop a byte-order mark.
fn cells_of(line: Str) -> List<Text>? {
  var reader = csv.reader_with_blank_lines(line, ',')
  _ = reader.next() catch csv.ParseError(_) { return none }
  reader.row
}

// Bytes that aren't UTF-8 become a character that no cell allows, so their line is named too.
fn Sheet.each_row(self, contents: [u8], add: fn([Text]) fails Problem) {
  text = contents.utf8_lossy()
  var has_header = false
  for index, line in text.lines() {
    if line.is_empty() { continue }
    cells = cells_of(line) else fail Fault.bad_line(self, index + 1, :not_csv)
    if has_header {
      add(cells) catch problem { fail Fault.bad_line(self, index + 1, problem) }
    } else if cells == cells_of(@header) {
      has_header = true
    } else {
      fail Fault.bad_header(self, index + 1)
    }
  }

  if not has_header { fail Fault.bad_header(self, 1) }
}

pub fn parse(rates: [u8], prices: [u8], promotions: [u8]?) -> Catalog {
  var catalog = Catalog { rates: Map(), prices: Map(), promotions: Map() }
  Sheet.rates.each_row(rates, cells => add_rate(edit catalog, cells))
  if catalog.rates.is_empty() { fail Fault.no_data(:rates) }

  Sheet.prices.each_row(prices, cells => add_price(edit catalog, cells))
  if catalog.prices.is_empty() { fail Fault.no_data(:prices) }

  if promotions is some(contents) {
    Sheet.promotions.each_row(contents, cells => add_promotion(edit catalog, cells))
  }

  catalog
}
