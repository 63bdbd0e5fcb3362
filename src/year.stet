// The made-up year: what sellers do, which is fixed, and exchange rates, which come from a seed.
import random
import time { Date }
import ./markets { Country }
import ./money { Cents, Currency, PercentOff, Rate }
import ./repricing { Terms }
import ./shadow { Input, Label }

pub const number = 2027

pub table Item | title: Str {
  notebook     | "Notebook"
  kettle       | "Kettle"
  headphones   | "Headphones"
  bicycle      | "Bicycle"
}

pub fn Item.label(self) -> Label { Label { name: @name, title: @title } }

pub fn date(month: time.Month, day: time.Day) -> Date {
  proved require day <= time.days_in_month(number, month)

  Date { year: number, month, day }
}

table opening_date(country: Country) -> Date {
  :de or :fi or :ch or :jp => date(1, 1)
  :br                      => date(3, 1)
  :kw                      => date(7, 10)  // This is in the middle of the summer sale.
}

fn dollar_price(item: Item, today: Date) -> Cents {
  match item {
    :notebook => 650
    :kettle => if today < date(4, 1) { 3900 } else { 4200 }
    :headphones => if today < date(11, 26) { 14_900 } else { 13_900 }  // A cut during a promotion.
    :bicycle => if today < date(9, 15) { 89_900 } else { 84_900 }
  }
}

// `none` stands for every item, or every country.
data MadeUpPromotion {
  first: Date,
  last: Date,
  percent_off: PercentOff,
  item: Item? = none,
  country: Country? = none,
}

const promotions: List<MadeUpPromotion> = [
  MadeUpPromotion { first: date(4, 29), last: date(5, 5), percent_off: 10, country: :jp },
  MadeUpPromotion { first: date(7, 5), last: date(7, 25), percent_off: 15, item: :bicycle },
  MadeUpPromotion { first: date(8, 16), last: date(9, 5), percent_off: 25, item: :notebook },
  MadeUpPromotion { first: date(11, 15), last: date(11, 30), percent_off: 20 },
]

fn MadeUpPromotion.discounts(self, item: Item, country: Country, today: Date) -> Bool {
  @first <= today <= @last and (@item else item) == item and (@country else country) == country
}

fn terms(item: Item, country: Country, today: Date) -> Terms {
  promotion = promotions.first_where(each_one => each_one.discounts(item, country, today))
  Terms { cents: dollar_price(item, today), percent_off: promotion?.percent_off }
}

// A currency's rate on 1 January, and its largest ordinary move in a day, in hundredths of a
// percent.
table behavior(currency: Currency) -> (Rate, Int) {
  :brl => (5_400_000, 130)
  :chf => (880_000, 70)
  :eur => (920_000, 75)
  :jpy => (150_000_000, 100)
  :kwd => (307_000, 15)
}

// The shocks that every year has, in hundredths of a percent: a spike that's gone in three days, a
// lasting move, and a devaluation in the middle of a promotion.
fn shock(currency: Currency, today: Date) -> Int {
  match currency {
    :jpy if date(3, 9) <= today <= date(3, 11) => 700
    :chf if today >= date(6, 8) => -600
    :brl if today >= date(11, 18) => 1200
    else => 0
  }
}

// Returns a rate for each day of the year. It wanders on weekdays, and is pulled gently back to
// where it began, which keeps it within a Rate's range. Whole numbers make a seed repeat exactly.
fn rates(seed: Int, currency: Currency) -> List<(Date, Rate)> {
  claim every at, day in result { day.0.day_number() == date(1, 1).day_number() + at }

  (first_rate, largest_move) = behavior(currency)
  var rng = random.stream(seed, Int(currency)), level = 0, days = List<(Date, Rate)>()
  for today in date(1, 1).through(date(12, 31)) {
    days.push((today, first_rate * (10_000 + level + shock(currency, today)) / 10_000))
    is_tomorrow_a_weekday = today.weekday() is not 5 | 6
    if is_tomorrow_a_weekday {
      level += rng.between(-largest_move, largest_move) - level / 50
    }
  }

  days
}

// Returns an input for each day from the country's opening to the end of the year.
pub fn inputs(seed: Int, item: Item, country: Country) -> List<Input> {
  claim shadow.are_in_order(result)

  rates(seed, country.currency)
    .filter(((today, _)) => today >= opening_date(country))
    .map(((today, rate)) => Input { date: today, terms: terms(item, country, today), rate })
}
