// Sets the search beside a much slower one, on drawn homes and timers, and prints its worst misses.
// It takes about six minutes on four cores:
//
//     stet build slow/drawn_homes.stet && tmp/drawn_homes
import parallel
import random
import /site/src/rules/battery { Mode }
import /site/src/rules/home { Home }
import /site/src/rules/ledger { pennies, penny }
import /site/src/rules/painting { Painting, Stroke, painted }
import /site/src/rules/plan
import /site/src/rules/presets { Preset }
import /site/src/rules/pricer { Pricer }
import /site/src/rules/search { cheapest_paintings }
import /site/src/rules/series { Series }
import /site/src/rules/timer { DayChoice, Timer, max_windows }
import /site/src/rules/week { Period, day_size }

const home_count = 5000
const starts = 12
const steps = 20_000

fn main() {
  seeds = List.filled_by(home_count, seed => seed)
  misses = parallel.map(seeds, seed => miss(seed)).sorted_by(it => -it.0)
  for limit in [10, 50] {
    Console.print("{misses.count(it => it.0 > limit)} of {home_count} missed by over {limit}p")
  }

  for (excess, story) in misses[..5] { Console.print("\n{excess}p: {story}") }
}

// How many pennies a week the slower search does better by, and what it takes to see that.
fn miss(seed: Int) -> (Int, Text) {
  var rng = random.new(seed)
  (home, story) = drawn_home(edit rng)
  timer = drawn_timer(edit rng)
  pricer = Pricer(home)
  found = cheapest_paintings(home, timer)[timer.window_count - 1]
  best = List
      .filled_by(starts, _ => annealed(pricer, timer, edit rng))
      .min_by(it => pricer.cost(it))
    else found
  (cost, least) = (pennies(pricer.cost(found)), pennies(pricer.cost(best)))
  (cost - least, "{story}, {timer}: {cost} against {least} for {timer.stretches(best)}")
}

// A mix of the examples and a battery. Half of the homes have some free hours on one day.
fn drawn_home(edit rng: random.Rng) -> (Home, Text) {
  var home = plan.example().home(0), story = ""
  for series in Series.all {
    choices = Preset.all.filter(preset => preset.series == series)
    preset = choices[rng.below(choices.size)]
    preset.apply(edit home.week)
    story += "{preset.label}, "
  }

  if rng.below(2) == 0 {
    free = Period { days: week.only(rng.below(7)), start: rng.below(36), length: 2 + rng.below(11) }
    Series.price.set_period(edit home.week, free, 0)
    story += "free in {free}, "
  }

  edit battery = home.battery
  battery.capacity = [3000, 6500, 13_500, 27_000][rng.below(4)]
  battery.charge_watts = [1200, 2600, 5000][rng.below(3)]
  battery.supply_watts = battery.charge_watts
  battery.standby_watts = [0, 0, 40, 100][rng.below(4)]
  battery.stores_sun_on_hold = rng.below(2) == 0
  (home, "{story}{home.battery}")
}

fn drawn_timer(edit rng: random.Rng) -> Timer {
  Timer {
    window_count: 1 + rng.below(if rng.below(4) == 0 { max_windows } else { 4 }),
    day_choice: DayChoice.all[rng.below(3)],
    can_cross_midnight: rng.below(2) == 0,
    idle_mode: if rng.below(2) == 0 { :supply } else { :hold },
  }
}

// Changes the windows at random, and takes a change for the worse less and less often.
fn annealed(pricer: Pricer, timer: Timer, edit rng: random.Rng) -> Painting {
  var windows = List.filled_by(timer.window_count, _ => any_window(timer, edit rng))
  var best = painting.filled(timer.idle_mode), least = pricer.cost(best), cost = least
  for step in 0..steps {
    var next = copy windows
    change(edit next, timer, edit rng)
    if not timer.allows_all(next) { continue }
    var tried = painting.filled(timer.idle_mode)
    for window in next { tried = painted(tried, window) }
    tried_cost = pricer.cost(tried)
    slack = F64(60 * penny) * (-6.0 * F64(step) / F64(steps)).exp()
    if F64(tried_cost - cost) > -slack * rng.float().ln() { continue }
    if not timer.accepts(timer.stretches(tried)) { continue }
    (windows, cost) = (next, tried_cost)
    if cost < least { (best, least) = (tried, cost) }
  }

  best
}

fn change(edit windows: List<Stroke>, timer: Timer, edit rng: random.Rng) {
  other = any_window(timer, edit rng)
  edit window = windows[rng.below(windows.size)]
  (days, start, end) = (copy window.period.days, Int(window.period.start), window.period.end())
  shift = rng.below(9) - 4
  (moved_start, moved_end) =
    ((start + shift).floor_mod(day_size), (end + shift).floor_mod(day_size))
  match rng.below(7) {
    0 => window = other
    1 => window.period.days = other.period.days
    2 => window.period.days[rng.below(7)] = rng.below(2) == 0
    3 => window.period.start = moved_start
    4 => window.period = week.between(days, moved_start, end % day_size)
    5 => window.period = week.between(days, start, moved_end)
    else => window.mode = other.mode
  }
}

fn any_window(timer: Timer, edit rng: random.Rng) -> Stroke {
  day_sets = [week.every_day, week.weekdays, week.weekend, week.only(rng.below(7))].filter(
    days => timer.allows_days(days)
  )
  period =
    week.between(day_sets[rng.below(day_sets.size)], rng.below(day_size), rng.below(day_size))
  Stroke { mode: Mode.all[rng.below(3)], period }
}
