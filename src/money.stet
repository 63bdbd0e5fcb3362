// Amounts of money, and the currencies that they're written in.
//
// The ranges of Cents, Rate and PercentOff are the limits on the owner's files. README.md and the
// refusals in sheets.stet state them too.

// This is the largest price at the largest rate, in the currency with the most decimals.
pub const max_amount = 1_000_000_000_000

// A converted amount, as a count of its currency's smallest unit.
pub type Amount = Int where 0 <= it <= max_amount

// A price on the shelf, in the same unit. Rounding to an ending can take it past `max_amount`.
pub type Price = Int where 1 <= it <= 2 * max_amount

// What a seller asks for an item, in US cents.
pub type Cents = Int where 1 <= it <= 100_000_000

// What one US dollar buys, in millionths of the currency's main unit.
pub type Rate = Int where 1 <= it <= 1_000_000_000

pub type PercentOff = Int where 1 <= it <= 99

// What a shopper sees: today's price, and perhaps a former price beside it.
pub data Tag { price: Price, former: Price? = none }

pub table Currency | code: Str | places: Int {
  brl              | "BRL"     | 2
  chf              | "CHF"     | 2
  eur              | "EUR"     | 2
  jpy              | "JPY"     | 0
  kwd              | "KWD"     | 3
}

// Writes a count of the smallest unit in main units, such as 1,234.99.
pub fn Currency.format(self, amount: Size) -> Text {
  unit = 10.pow(@places)
  whole = (amount / unit).with_commas()
  if @places == 0 { whole } else { "{whole}.{(amount % unit).zero_pad(@places)}" }
}

// The same for a program to read, such as 1234.99.
pub fn Currency.format_plain(self, amount: Size) -> Text { @format(amount).replace(",", "") }

pub fn format_dollars(cents: Cents) -> Text {
  "${(cents / 100).with_commas()}.{(cents % 100).zero_pad(2)}"
}

expect format_dollars(123_405) == "$1,234.05"
expect Currency.eur.format(123_499) == "1,234.99"
expect Currency.eur.format(5) == "0.05"
expect Currency.jpy.format(5980) == "5,980"
expect Currency.kwd.format(12_050) == "12.050"
expect Currency.kwd.format_plain(1_234_567_050) == "1234567.050"
