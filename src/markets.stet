// The countries that the marketplace sells in.
import ./endings { Endings }
import ./money { Currency, Price }

pub table Country | title: Str    | currency: Currency {
  de              | "Germany"     | :eur
  fi              | "Finland"     | :eur
  ch              | "Switzerland" | :chf
  jp              | "Japan"       | :jpy
  br              | "Brazil"      | :brl
  kw              | "Kuwait"      | :kwd
}

// README.md's list of endings, stated without `Endings`, so that a slip in either one is caught.
pub spec fn Country.is_tidy(self, price: Int) -> Bool {
  price > 0 and match self {
    :de => price % 100 is 49 | 99
    :fi | :ch => price % 100 is 50 | 90
    :jp => price % 100 == 80
    :br => price % 100 == 90
    :kw => price % 1000 is 250 | 500 | 750 | 950
  }
}

pub fn Country.endings(self) -> Endings {
  claim every price: Price { result.allows(price) == @is_tidy(price) }

  match self {
    :de => Endings { step: 100, remainders: [49, 99] }
    :fi | :ch => Endings { step: 100, remainders: [50, 90] }
    :jp => Endings { step: 100, remainders: [80] }
    :br => Endings { step: 100, remainders: [90] }
    :kw => Endings { step: 1000, remainders: [250, 500, 750, 950] }
  }
}

test "one amount gets a different ending in each country" {
  written = Country.all.map(country => country.currency.format(country.endings().nearest(12_380)))
  expect written == ["123.99", "123.90", "123.90", "12,380", "123.90", "12.500"]
}
