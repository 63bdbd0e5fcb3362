// The older Python module, legacy/repricing.py. legacy.py answers the port.
import ./money { Amount, Cents, PercentOff, Rate, Tag }

// The Python object that remembers each item's last published price in each country.
pub foreign type Repricer

// The currencies and the numbers all come from this program, so an exception in Python is a bug.
// No operation lists a failure, which makes it a panic.
pub port Legacy {
  convert(cents: Cents, rate: Rate, currency: Str) readonly -> Amount
  Repricer.new() -> Repricer
  Repricer.publish(
    edit self,
    item: Str,
    country: Str,
    currency: Str,
    cents: Cents,
    rate: Rate,
    percent_off: PercentOff?,
  ) -> Tag
}

pub spec fn was_converted(cents: Cents, rate: Rate, currency: Str, amount: Int) -> Bool {
  any Legacy.convert(asked_cents, asked_rate, code) returned answer {
    asked_cents == cents and asked_rate == rate and code == currency and answer == amount
  }
}
