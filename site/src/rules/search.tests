import random
import ./battery { Battery, Mode }
import ./fixtures {
  drawn_home, example_with, least_with_one_window, over, plain_home, plain_timer, stroke,
}
import ./home { Conditions }
import ./ledger { penny }
import ./painting { Stroke, painted }
import ./plan
import ./presets { Preset }
import ./pricer { Pricer }
import ./proposal { weekly_pennies }
import ./series { Series }
import ./week { HalfHour, Period, day_size, week_size }

fn costs_found(home: Home, timer: Timer) -> List<Int> {
  cheapest_paintings(home, timer).map(painting => weekly_pennies(home, painting))
}

// What's saved by the best setting of one daily window, over what's found for that timer.
fn single_window_miss(home: Home, idle_mode: timer.IdleMode, can_cross_midnight: Bool) -> Int {
  timer = Timer { window_count: 1, day_choice: :every_day, can_cross_midnight, idle_mode }
  pricer = Pricer(home)
  found = pricer.cost(cheapest_paintings(home, timer)[0])
  found - least_with_one_window(timer, painting => pricer.cost(painting))
}

test "it charges at night and keeps the charge for the evening" (idle_mode: timer.IdleMode) {
  // Each day, 4 kWh at 40p are replaced by 5 kWh at 10p.
  expect costs_found(plain_home(), Timer { ..plain_timer, idle_mode })[1] == 7 * (520 - 160 + 50)
}

test "with flat prices and no sun, it sets no window" {
  var home = plain_home()
  Preset.flat_price.apply(edit home.week)
  expect cheapest_paintings(home, plain_timer).last() == over(:supply, [])
}

test "it gives a single free half hour a window, if the timer can name the day" {
  var home = plain_home()
  Preset.flat_price.apply(edit home.week)
  home.week[week.slot_at(2, 27)].price = 0
  timer = Timer { ..plain_timer, day_choice: :any_days }
  expect cheapest_paintings(home, timer).last()
    == over(:supply, [stroke(:charge, 27, 28, days: week.only(2))])
}

test "no single daily window beats the one that it finds" {
  for preset in Preset.all {
    expect single_window_miss(example_with([preset]), :supply, true) <= penny
  }
}

test "with a market's prices in summer, it charges briefly at night and again after noon" {
  home = example_with([:half_hourly, :summer])
  best = cheapest_paintings(home, plain_timer)[1]
  expect plain_timer.stretches(best) == [stroke(:charge, 6, 8), stroke(:charge, 26, 29)]
  expect weekly_pennies(home, best) == 141
}

// slow/full_search.stet writes this, and says what's in it.
const cheapest_weeks: Str = embed "cheapest_weeks.txt"

test "for every mix of the examples, two daily windows do as well as a full search" {
  set_time_limit(5m)
  var misses = List<(Text, Bool, Int)>()
  for line in cheapest_weeks.lines() {
    words = line.words().list()
    home =
      example_with(words[..4].map(name => Preset.from_name(name) else panic("no such example")))
    idle_mode = Mode.from_name(words[4]) else panic("no such mode")
    for (can_cross_midnight, word) in [(true, words[5]), (false, words[6])] {
      timer = Timer { ..plain_timer, idle_mode, can_cross_midnight }
      excess = costs_found(home, timer)[1] - (word.to_int() else panic("not a number"))

      // Beating a full search would mean that the file is out of date.
      expect excess >= 0

      // Each window has to save a penny, which the full search doesn't ask.
      if excess > 2 {
        misses.push((words[..5].join(" "), can_cross_midnight, excess))
      }
    }
  }

  expect cheapest_weeks.lines().size == 4 * 3 * 4 * 3 * 2
  expect misses == [("three_rates out_by_day summer unpaid hold", true, 3)]
}

test "each painting fits its number of windows, and another window never costs more" {
  home = example_with([:half_hourly])
  timer = Timer {
    window_count: 4,
    day_choice: :any_days,
    can_cross_midnight: false,
    idle_mode: :hold,
  }

  found = cheapest_paintings(home, timer)
  for index, painting in found {
    expect Timer { ..timer, window_count: index + 1 }.accepts(timer.stretches(painting))
    if index > 0 {
      expect weekly_pennies(home, painting) <= weekly_pennies(home, found[index - 1])
    }
  }

  expect weekly_pennies(home, found[3]) < weekly_pennies(home, found[1])
}

test "of the timings that cost the same, it takes the tariff's own" {
  example = plan.example()
  best = cheapest_paintings(example.home(0), example.timer)[2]
  expect example.timer.stretches(best)[0] == stroke(:charge, 1, 11)
}

test "for any battery and prices, what's found fits and is no dearer than setting nothing" (
  battery: Battery,
  pattern: [Conditions; 4],
  idle_mode: timer.IdleMode,
  can_cross_midnight: Bool,
) {
  set_time_limit(120s)
  var home = Home { battery, week: [pattern[0]; week_size] }
  for slot in 0..week_size { home.week[slot] = pattern[slot / 12 % 4] }
  timer = Timer { ..plain_timer, idle_mode, can_cross_midnight }
  best = cheapest_paintings(home, timer)[1]
  expect timer.accepts(timer.stretches(best))
  expect weekly_pennies(home, best) <= weekly_pennies(home, over(idle_mode, []))
}

test "on a heat pump's tariff, a timer that holds gets both of the night's cheap spells" {
  var home = example_with([:heat_pump, :no_panels])
  (home.battery.capacity, home.battery.charge_watts) = (27_000, 5000)
  for (from, until, price) in [(0, 0, 27), (8, 14, 13), (26, 32, 13), (32, 38, 40), (44, 0, 13)] {
    Series.price.set_period(edit home.week, week.between(week.every_day, from, until), price * 1000)
  }

  timer = Timer { ..plain_timer, window_count: 3, idle_mode: :hold }
  by_hand = over(:hold, [stroke(:charge, 8, 14), stroke(:supply, 14, 44), stroke(:charge, 44, 0)])
  expect costs_found(home, timer)[2] <= weekly_pennies(home, by_hand)
}

type Several = Int where 3 <= it <= 5

// A day of six spells that are cheap and dear by turns, and a battery of an ordinary size.
fn home_with_six_rates(seed: u32) -> Home {
  var rng = random.new(seed), home = example_with([:heat_pump])
  home.battery.capacity = 2000 + rng.below(25_000)
  home.battery.charge_watts = 1000 + rng.below(4000)
  starts = List.filled_by(6, index => HalfHour(index * 8 + rng.below(8)))
  for index, start in starts {
    period = week.between(week.every_day, start, starts[(index + 1) % 6])
    price = if index % 2 == 0 { 5000 + rng.below(10_000) } else { 20_000 + rng.below(25_000) }
    Series.price.set_period(edit home.week, period, price)
  }

  home
}

// Every daily painting that changes its mode only when the price changes.
fn paintings_by_rate(home: Home) -> List<Painting> {
  changes = List
    .filled_by(day_size, at => HalfHour(at))
    .filter(at => home.week[at].price != home.week[(at + 47) % 48].price)
  var all: List<Painting> = [over(:hold, [])]
  for index, start in changes {
    end = changes[(index + 1) % changes.size]
    all = all.flat_map(base => Mode.all.map(mode => painted(base, stroke(mode, start, end))))
  }

  all
}

test "no daily setting that follows a tariff's six changes of price beats what it finds" (
  seed: u32,
  window_count: Several,
  idle_mode: timer.IdleMode,
  can_cross_midnight: Bool,
) {
  set_time_limit(120s)
  home = home_with_six_rates(seed)
  timer = Timer { window_count, day_choice: :every_day, can_cross_midnight, idle_mode }
  found = costs_found(home, timer)[window_count - 1]
  for painting in paintings_by_rate(home) {
    // Each window has to save a penny.
    if weekly_pennies(home, painting) < found - window_count {
      expect not proposal.fits(timer, painting)
    }
  }
}

// The windows that she could leave out for less than a penny a week.
fn pointless_windows(home: Home, timer: Timer, painting: Painting) -> List<Stroke> {
  cost = ledger.follow(home, painting).cost
  timer.stretches(painting).filter(window => {
    without = painted(painting, Stroke { ..window, mode: timer.idle_mode })
    ledger.follow(home, without).cost - cost < penny
  })
}

test "in a summer of unpaid exports, she isn't asked to set a window for half a penny" {
  example = plan.example()
  home = example_with([:summer, :unpaid])
  found = cheapest_paintings(home, example.timer)
  proposed = proposal.propose(home, example.timer, example.seasons[0].painting, found)
  expect pointless_windows(home, example.timer, proposed.painting) == []
}

// Sun brings small savings, and those are the ones that another window may take over.
test "in any summer of the examples, every window that it finds saves a penny a week" (
  presets: List<Preset>,
  timer: Timer,
) {
  set_time_limit(120s)
  home = example_with(presets + [Preset.summer])
  for painting in cheapest_paintings(home, timer) {
    expect pointless_windows(home, timer, painting) == []
  }
}

test "with no window left to supply in, it still charges at night to pay for its standby" {
  var home = plain_home()
  home.battery.standby_watts = 200
  timer = Timer { ..plain_timer, window_count: 1, idle_mode: :hold }

  // A day's 4.8 kWh would be bought for £1.04. At 10p, it buys an hour's as it's used, and draws
  // 5.75 kWh for the rest.
  expect costs_found(home, timer) == [7 * 520 + 417]
  expect timer.stretches(cheapest_paintings(home, timer)[0]) == [stroke(:charge, 2, 8)]
}

const holding_timer = Timer {
  window_count: 2,
  day_choice: :any_days,
  can_cross_midnight: false,
  idle_mode: :hold,
}

test "it charges in Sunday's free hours, though that leaves no window to supply on Sunday" {
  var home = example_with([:flat_price, :home_by_day, :summer, :high_export])
  Series.price.set_period(edit home.week, week.between(week.only(6), 22, 32), 0)
  edit battery = home.battery
  (battery.capacity, battery.standby_watts) = (27_000, 100)
  (battery.charge_watts, battery.supply_watts) = (5000, 5000)
  expect costs_found(home, holding_timer)[0] == 407
  expect costs_found(home, holding_timer)[1] <= 209
}

test "it leaves a gap in every day's Supply, to charge in Tuesday's free hours" {
  var home = example_with([:flat_price, :summer, :unpaid])
  Series.price.set_period(edit home.week, week.between(week.only(1), 22, 26), 0)
  home.battery.capacity = 13_500
  by_hand = over(:hold, [stroke(:charge, 22, 26, days: week.only(1)), stroke(:supply, 26, 22)])
  timer = Timer { ..holding_timer, can_cross_midnight: true }
  expect weekly_pennies(home, by_hand) == 91 and costs_found(home, timer)[1] <= 91
}

test "with 40 W of standby and one daily window, it finds the short Charge that's best" {
  var home = plan.example().home(0)
  home.battery.standby_watts = 40
  expect weekly_pennies(home, over(:supply, [stroke(:charge, 5, 15)])) == 1302
  expect costs_found(home, Timer { ..plain_timer, window_count: 1 })[0] <= 1303
}

test "whatever the tariff, standby and capacity, one daily window is within a penny of the best" {
  set_time_limit(120s)
  for preset in Preset.all.filter(it => it.series == :price) {
    var home = example_with([preset])
    for watts in [0, 40, 200] {
      for capacity in [3000, 6500, 13_500] {
        (home.battery.standby_watts, home.battery.capacity) = (watts, capacity)
        expect single_window_miss(home, :supply, true) <= penny
      }
    }
  }
}

test "so it is for any battery and timer, when every half hour has its own amounts" (
  battery: Battery,
  seed: u32,
  idle_mode: timer.IdleMode,
  can_cross_midnight: Bool,
) {
  set_time_limit(120s)
  var rng = random.new(seed), home = Home { ..plain_home(), battery }
  for edit now in home.week {
    (now.use, now.sun) = (rng.below(1500), rng.below(1000))
    (now.price, now.export_price) = (rng.below(60_000) - 10_000, rng.below(15_000))
  }

  expect single_window_miss(home, idle_mode, can_cross_midnight) <= penny
}

// She could take the setting for one window fewer, and give the day over to charging.
test "on any day with free hours, it does as well as keeping that day for a Charge in them" (
  seed: u32,
  idle_mode: timer.IdleMode,
  can_cross_midnight: Bool,
) {
  set_time_limit(120s)
  var rng = random.new(seed), home = drawn_home(edit rng)
  free = Period { days: week.only(rng.below(7)), start: rng.below(36), length: 2 + rng.below(11) }
  Series.price.set_period(edit home.week, free, 0)
  timer = Timer { window_count: 3, day_choice: :any_days, can_cross_midnight, idle_mode }
  found = cheapest_paintings(home, timer)
  for fewer in 1..3 {
    cleared = painted(found[fewer - 1], stroke(idle_mode, 0, 0, days: free.days))
    by_hand = painted(cleared, Stroke { mode: :charge, period: free })

    // Each window has to save a penny.
    if timer.stretches(by_hand).size <= fewer + 1 {
      expect weekly_pennies(home, found[fewer]) <= weekly_pennies(home, by_hand) + fewer + 1
    }
  }
}
