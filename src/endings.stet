// Local price endings, and rounding to them.
import ./money { Amount, Price }

pub type Step = Int where 1 <= it <= 1_000_000

// A discount can take a price down to zero before it's rounded.
pub type Limit = Int where 0 <= it <= 2 * money.max_amount

// A price is allowed if dividing it by `step` leaves one of the `remainders`. So prices that end
// in .49 or .99 have a step of 100 cents, and the remainders 49 and 99.
pub data Endings { step: Step, remainders: List<Int> }
  where remainders.size > 0, every remainder in remainders { 0 <= remainder < step }

pub fn Endings.allows(self, price: Int) -> Bool { price > 0 and @remainders.has(price % @step) }

// Returns the allowed price that's closest to `amount`, or the lower one if two are as close.
pub fn Endings.nearest(self, amount: Amount) -> Price {
  claim @allows(result)
  claim every other: Price {
    if @allows(other) { (result - amount).abs() <= (other - amount).abs() }
  }

  // A tie goes to the lower price.
  claim every other: Price {
    if @allows(other) and (other - amount).abs() == (result - amount).abs() { result <= other }
  }

  above = @lowest_from(amount)
  below = @highest_up_to(amount) else return above
  if amount - below <= above - amount { below } else { above }
}

// Returns the highest allowed price that isn't above `limit`, or the lowest of all if they all are.
pub fn Endings.round_down(self, limit: Limit) -> Price {
  claim @allows(result)
  claim every other: Price {
    if @allows(other) {
      if other <= limit { other <= result <= limit } else { result <= other }
    }
  }

  @highest_up_to(limit) else @lowest_from(0)
}

fn Endings.highest_up_to(self, limit: Limit) -> Price? {
  highest = @remainders.map(remainder => limit - (limit - remainder).floor_mod(@step)).max()
  Price.of(try highest)
}

fn Endings.lowest_from(self, amount: Amount) -> Price {
  start = max(amount, 1)
  @remainders.map(remainder => start + (remainder - start).floor_mod(@step)).min()
    else panic("there's at least one ending")
}
