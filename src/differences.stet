// Finds the days on which the two sides differ, and the changes that led there.
import ./money { Price }
import ./shadow { Day, History }

// A run of days, by their positions, on which the price or the former price differs.
pub data Difference { first: Size, last: Size }

pub fn differs(day: Day) -> Bool { day.old_tag != day.shelf.tag }

pub fn find(days: [Day]) -> List<Difference> {
  // **Nothing missed.** Every day that differs is in a run, and no other day is.
  claim every at, day in days {
    if day.old_tag != day.shelf.tag {
      any run in result { run.first <= at <= run.last }
    }
  }

  claim every run in result {
    run.first <= run.last < days.size
      and every at in run.first..run.last + 1 { days[at].old_tag != days[at].shelf.tag }
  }

  // A run is never split, cut short or listed twice.
  claim every run in result { run.is_whole(days) }
  claim every at in 1..result.size { result[at - 1].last < result[at].first }

  var runs = List<Difference>(), first = 0
  for at, day in days {
    invariant 0 <= first <= at and every open in first..at { differs(days[open]) }
    invariant first == at or (at < days.size and differs(days[at]))
    invariant every done in 0..first {
      if differs(days[done]) {
        any run in runs { run.first <= done <= run.last }
      }
    }

    invariant every run in runs { run.is_whole(days) and run.last < first }

    if not differs(day) {
      first = at + 1
    } else if at + 1 == days.size or not differs(days[at + 1]) {
      runs.push(Difference { first, last: at })
      first = at + 1
    }
  }

  runs
}

// Do the sides differ on all of these days, and agree on the days next to them?
pub spec fn Difference.is_whole(self, days: [Day]) -> Bool {
  @first <= @last < days.size and every at in max(@first - 1, 0)..min(@last + 2, days.size) {
    (days[at].old_tag != days[at].shelf.tag) == (@first <= at <= @last)
  }
}

pub fn old_changed(days: [Day], at: Size) -> Bool {
  proved require at < days.size

  at == 0 or days[at].old_tag != days[at - 1].old_tag
}

pub fn new_changed(days: [Day], at: Size) -> Bool {
  proved require at < days.size

  at == 0 or days[at].shelf.tag != days[at - 1].shelf.tag
}

pub fn seller_changed(days: [Day], at: Size) -> Bool {
  proved require at < days.size

  at == 0 or days[at].quote.terms != days[at - 1].quote.terms
}

// Returns the low of a promotion that begins on this day, if it's below the price of the day
// before.
pub fn low_to_explain(days: [Day], at: Size) -> Price? {
  proved require at < days.size

  low = try days[at].shelf.low
  eve = try days.get(at - 1)
  if eve.quote.terms.percent_off is none and low < eve.shelf.tag.price { low } else { none }
}

fn latest_before(end: Size, is_wanted: fn(Size) -> Bool) -> Size? {
  for at in reverse 0..end {
    if is_wanted(at) { return at }
  }

  none
}

// Returns the last day before `start` on which the new price became the low that has to be
// explained then, if there is one.
fn low_set_on(days: [Day], start: Size) -> Size? {
  proved require start < days.size

  claim if result is some(at) { at < start }
  claim every at in 0..start { (result == at) == is_source_of_low(days, at, start) }

  low = try low_to_explain(days, start)
  latest_before(
    start,
    at => days[at].shelf.tag.price == low and (at == 0 or days[at - 1].shelf.tag.price != low),
  )
}

// Returns that day for each promotion that the run touches, even one that began before it.
fn Difference.lows_set_on(self, days: [Day]) -> List<Size> {
  require @first <= @last < days.size

  claim every at in 0..@last + 1 { result.has(at) == @needs_for_low(days, at) }

  eve = latest_before(@first + 1, at => days[at].quote.terms.percent_off is none) else 0
  var set_on = List<Size>()
  for start in eve + 1..@last + 1 {
    invariant every at in 0..@last + 1 {
      set_on.has(at) == any done in max(at, eve) + 1..start { is_source_of_low(days, at, done) }
    }

    if low_set_on(days, start) is some(at) { set_on.push(at) }
  }

  set_on
}

// Returns the days that explain a difference, in order: those that set the prices which last
// agreed, every change since, and those that set its promotions' lows.
pub fn Difference.causes(self, days: [Day]) -> List<Size> {
  require @first <= @last < days.size

  claim every at in @first..@last + 1 {
    if at == 0
        or days[at].old_tag != days[at - 1].old_tag
        or days[at].shelf.tag != days[at - 1].shelf.tag {
      result.has(at)
    }
  }

  claim every at in 0..@last + 1 {
    result.has(at) == (@is_caused_on(days, at) or @needs_for_low(days, at))
  }

  claim every at in result { at <= @last }
  claim every index in 1..result.size { result[index - 1] < result[index] }

  // The old price rests on one change. The new one rests on the last day that it used the rate, and
  // on all that the seller has done since.
  old_set_on = latest_before(@first, at => old_changed(days, at)) else 0
  new_set_on = latest_before(@first, at => days[at].shelf.reason.uses_rate()) else 0
  lows_set_on = @lows_set_on(days)

  prove every later in old_set_on + 1..@first { days[later].old_tag == days[later - 1].old_tag }
  prove every later in new_set_on + 1..@first { not days[later].shelf.reason.uses_rate() }

  var causes = List<Size>()
  for at in 0..@last + 1 {
    invariant every cause in causes { cause < at }

    is_cause = if at >= @first {
      old_changed(days, at) or new_changed(days, at) or seller_changed(days, at)
    } else {
      at == old_set_on or at == new_set_on or (at > new_set_on and seller_changed(days, at))
    }

    if is_cause or lows_set_on.has(at) { causes.push(at) }
  }

  causes
}

// Every change in a run is a cause. One from before it is a cause unless a later one replaced it:
// any change replaces the old price, and only a use of the rate replaces the new one.
spec fn Difference.is_caused_on(self, days: [Day], at: Int) -> Bool {
  is_old_change = at == 0 or days[at].old_tag != days[at - 1].old_tag
  is_new_change = at == 0 or days[at].shelf.tag != days[at - 1].shelf.tag
  is_sellers = at == 0 or days[at].quote.terms != days[at - 1].quote.terms
  if at >= @first { return is_old_change or is_new_change or is_sellers }

  old_stands = every later in at + 1..@first { days[later].old_tag == days[later - 1].old_tag }
  new_stands = every later in at + 1..@first { not days[later].shelf.reason.uses_rate() }
  (is_old_change and old_stands)
    or ((is_sellers or days[at].shelf.reason.uses_rate()) and new_stands)
}

// Did this day set a low that has to be explained, of a promotion with a day in the run?
spec fn Difference.needs_for_low(self, days: [Day], at: Int) -> Bool {
  any start in at + 1..@last + 1 {
    is_source_of_low(days, at, start)
      and every day in start..@first + 1 { days[day].quote.terms.percent_off is not none }
  }
}

// Does a promotion begin on `start` with a low that's below the price of the day before, and is
// `at` the last day before it on which the new price changed to that low, or was launched at it?
spec fn is_source_of_low(days: [Day], at: Int, start: Int) -> Bool {
  low = days[start].shelf.low else return false
  eve = days[start - 1]
  eve.quote.terms.percent_off is none
    and low < eve.shelf.tag.price
    and is_change_to(days, at, low)
    and every later in at + 1..start { not is_change_to(days, later, low) }
}

spec fn is_change_to(days: [Day], at: Int, price: Int) -> Bool {
  days[at].shelf.tag.price == price
    and (at == 0 or days[at].shelf.tag.price != days[at - 1].shelf.tag.price)
}

// **Nothing unexplained.** A reader can follow each side's price from a listed day that set it,
// before the run or at the launch, to the run's end, and never meet a change that isn't listed.
pub proof fn causes_explain_both_prices(history: History, run: Difference) {
  require run.first <= run.last < history.days.size

  claim any start in run.causes(history.days) {
    start < max(run.first, 1)
      and traces_old_price(history, run.causes(history.days), start, run.last)
  }

  claim any start in run.causes(history.days) {
    start < max(run.first, 1)
      and traces_new_price(history, run.causes(history.days), start, run.last)
  }

  days = history.days
  causes = run.causes(days)
  old_start = last_old_change(days, max(run.first - 1, 0))
  prove causes.has(old_start) and traces_old_price(history, causes, old_start, run.last)

  new_start = days[..run.first].find_last_where(day => day.shelf.reason.uses_rate()) else 0
  prove causes.has(new_start) and traces_new_price(history, causes, new_start, run.last)
}

spec fn traces_old_price(history: History, listed: [Size], start: Int, last: Int) -> Bool {
  days = history.days
  (start == 0 or days[start].old_tag != days[start - 1].old_tag)
    and every at in start + 1..last + 1 {
      listed.has(at) or days[at].old_tag == days[at - 1].old_tag
    }
}

spec fn traces_new_price(history: History, listed: [Size], start: Int, last: Int) -> Bool {
  days = history.days
  days[start].shelf.regular == history.country.endings().nearest(days[start].quote.converted)
    and every at in start + 1..last + 1 {
      listed.has(at)
        or (days[at].shelf.tag == days[at - 1].shelf.tag
          and days[at].quote.terms == days[at - 1].quote.terms)
    }
}

spec fn last_old_change(days: [Day], last: Int) -> Int {
  require 0 <= last < days.size

  claim 0 <= result <= last and (result == 0 or days[result].old_tag != days[result - 1].old_tag)
  claim every at in result + 1..last + 1 { days[at].old_tag == days[at - 1].old_tag }

  if last == 0 or days[last].old_tag != days[last - 1].old_tag { return last }
  last_old_change(days, last - 1)
}
