// The times and days that a tariff suggests for windows. The search starts from these, since there
// are far too many windows to try them all.
import ./home { Home }
import ./pricer { Share }
import ./runs { runs }
import ./timer { Timer }
import ./week { Days, HalfHour, Period, day_size, times_of_day, week_size }

const price_jumps_tried = 6

// Times at this interval are tried whatever the tariff.
const even_spacing = 6

pub data Landmarks {
  // The times of day at which the price changes most.
  jumps: List<HalfHour>,
  // Where a new window may start and end, before it's adjusted.
  edges: List<HalfHour>,
  // Two ways to cut the day into bands, each given by the bands' starts.
  band_starts: List<List<HalfHour>>,
  day_sets: List<Days>,
  one_price_periods: List<Period>,
}

pub fn Landmarks.new(shares: [Share], timer: Timer) -> Landmarks {
  jumps = largest_jumps(shares)
  prices = List.filled_by(week_size, slot => shares.sum(it => it.home.week[slot].price * it.months))
  Landmarks {
    jumps,
    edges: times_of_day.filter(at => at % even_spacing == 0 or jumps.has(at)),
    // Bands that begin at the jumps suit a tariff with a few rates, and even ones suit a market.
    band_starts: [
      times_of_day.filter(at => at == 0 or jumps.has(at)),
      times_of_day.filter(at => at % even_spacing == 0),
    ],
    day_sets: likely_days(prices).filter(days => timer.allows_days(days)),
    one_price_periods: periods_at_one_price(prices, timer),
  }
}

pub fn Landmarks.nearest_jump(self, at: HalfHour) -> HalfHour {
  @jumps.min_by(jump => (jump - at).abs()) else at
}

// How many half hours into the period the price first jumps, if it does.
pub fn Landmarks.first_jump_in(self, period: Period) -> Int? {
  @jumps
    .map(jump => (jump - period.start).floor_mod(day_size))
    .filter(it => 0 < it < period.length)
    .min()
}

// The usual groups of days, and the day with the lowest price, which may deserve its own window.
fn likely_days(prices: [Int]) -> List<Days> {
  var cheapest = 0
  for slot, price in prices {
    if price < prices[cheapest] { cheapest = slot }
  }

  [week.every_day, week.weekdays, week.weekend, week.only(cheapest / day_size)]
}

// Each stretch of a day that has one price, with as few other days as the timer allows.
fn periods_at_one_price(prices: [Int], timer: Timer) -> List<Period> {
  var periods = List<Period>()
  for day in 0..7 {
    days = [week.only(day), week.weekdays, week.weekend].first_where(
      it => it[day] and timer.allows_days(it)
    ) else week.every_day
    for run in runs(prices[day * day_size..(day + 1) * day_size]) {
      period = Period { days, start: run.start, length: run.length }
      if not periods.has(period) { periods.push(period) }
    }
  }

  periods
}

fn largest_jumps(shares: [Share]) -> List<HalfHour> {
  sizes = List.filled_by(day_size, at => shares.sum(it => price_jump(it.home, at) * it.months))
  times = times_of_day.sorted_by(at => -sizes[at])
  times[..price_jumps_tried].filter(at => sizes[at] > 0)
}

// How much the price changes at this time of day, over the whole week.
fn price_jump(home: Home, at: HalfHour) -> Int {
  var total = 0
  for day in 0..7 {
    slot = week.slot_at(day, at)
    total += (home.week[slot].price - home.week[(slot - 1).floor_mod(week_size)].price).abs()
  }

  total
}
