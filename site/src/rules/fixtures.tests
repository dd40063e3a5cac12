// Homes, plans and paintings that the tests share. The plain ones are easy to work out by hand.
import random
import ./battery { Battery, Mode }
import ./home { Conditions, Home, TypicalWeek }
import ./painting { Painting, Stroke }
import ./plan { Plan }
import ./presets { Preset }
import ./season { Months }
import ./series { Series }
import ./timer { Timer }
import ./week { Days, HalfHour, Period, day_size, week_size }
import ./year_search { Question }

// It uses 500 Wh in every half hour, and has no sun. A kilowatt-hour is 10p until 04:00, 40p from
// 16:00 to 20:00, and otherwise 20p. That makes £5.20 a day. The battery has 4 kWh above its
// reserve, and fills in two and a half hours by drawing 5 kWh.
pub fn plain_home() -> Home {
  battery = Battery {
    capacity: 5000,
    reserve_percent: 20,
    charge_watts: 2000,
    supply_watts: 2000,
    efficiency_percent: 80,
    stores_sun_on_hold: false,
  }

  var half_hours = [Conditions { use: 500, sun: 0, price: 20_000, export_price: 5000 }; week_size]
  for slot in 0..week_size {
    if slot % 48 < 8 { half_hours[slot].price = 10_000 }
    if 32 <= slot % 48 < 40 { half_hours[slot].price = 40_000 }
  }

  Home { battery, week: half_hours }
}

// The example home, with these presets in place of its own.
pub fn example_with(presets: [Preset]) -> Home {
  var home = plan.example().home(0)
  for preset in presets { preset.apply(edit home.week) }
  home
}

// The example's battery, with a preset drawn for each series.
pub fn drawn_mix(edit rng: random.Rng) -> Home {
  example_with(Series.all.map(series => {
    choices = Preset.all.filter(preset => preset.series == series)
    choices[rng.below(choices.size)]
  }))
}

// The same, with any battery of an ordinary size.
pub fn drawn_home(edit rng: random.Rng) -> Home {
  var home = drawn_mix(edit rng)
  home.battery.capacity = 2000 + rng.below(25_000)
  home.battery.charge_watts = 1000 + rng.below(4000)
  home.battery.standby_watts = [0, 40, 100][rng.below(3)]
  home
}

pub fn stroke(mode: Mode, start: HalfHour, end: HalfHour, days: Days = week.every_day) -> Stroke {
  Stroke { mode, period: week.between(days, start, end) }
}

pub fn over(background: Mode, strokes: [Stroke]) -> Painting {
  var result = painting.filled(background)
  for each in strokes { result = painting.painted(result, each) }
  result
}

pub const plain_timer = Timer {
  window_count: 2,
  day_choice: :every_day,
  can_cross_midnight: true,
  idle_mode: :supply,
}

// The least that any one daily window costs on this timer, by trying them all. The search is
// checked against this, so it uses none of the search's code.
pub fn least_with_one_window(timer: Timer, cost: fn(Painting) -> Int) -> Int {
  var least = Int.max_value()
  for start in 0..day_size {
    for end in 0..day_size {
      if not timer.can_cross_midnight and 0 < end <= start { continue }
      for mode in Mode.all {
        least = min(least, cost(over(timer.idle_mode, [stroke(mode, start, end)])))
      }
    }
  }

  least
}

// Months by their usual numbers, from 1 for January.
pub fn months(numbers: [Int]) -> Months {
  var chosen = [false; 12]
  for number in numbers { chosen[number - 1] = true }
  chosen
}

// The plain home and timer, with these strokes over a week of Supply.
pub fn plain_plan(strokes: [Stroke]) -> Plan {
  Plan.all_year(plain_home(), plain_timer, over(:supply, strokes), :pound)
}

pub fn change_week(edit plan: Plan, place: Int, change: fn(edit TypicalWeek)) {
  var typical = copy plan.seasons[place].week
  change(edit typical)
  plan.set_week(place, typical)
}

pub fn apply_presets(edit plan: Plan, place: Int, presets: [Preset]) {
  for preset in presets {
    change_week(edit plan, place, typical => preset.apply(edit typical))
  }
}

pub fn set_period(edit plan: Plan, place: Int, series: Series, period: Period, amount: Int) {
  change_week(edit plan, place, typical => series.set_period(edit typical, period, amount))
}

// The first season's power is 10p in these windows, and otherwise 40p.
pub fn make_cheap_only_in(edit plan: Plan, windows: [Stroke]) {
  set_period(edit plan, 0, :price, week.between(week.every_day, 0, 0), 40_000)
  for window in windows { set_period(edit plan, 0, :price, window.period, 10_000) }
}

// The plain plan with unpaid exports and a timer of one window, painted Supply.
pub fn one_season() -> Plan {
  var plan = plain_plan([])
  apply_presets(edit plan, 0, [:unpaid])
  plan.timer.window_count = 1
  plan
}

// Adds a copy of the first season, which has this much sun in each half hour from 10:00 to 15:00.
pub fn add_sunny_season(edit plan: Plan, name: Str, numbers: [Int], sun: Int) {
  plan.add_season(0, name, months(numbers))
  set_period(edit plan, plan.seasons.size - 1, :sun, week.between(week.every_day, 20, 30), sun)
}

// A week with no battery is £36.40 in Winter, and £29.40 in Summer, which is May to September.
pub fn two_seasons() -> Plan {
  var plan = one_season()
  plan.rename_season(0, "Winter")
  add_sunny_season(edit plan, "Summer", [5, 6, 7, 8, 9], 1500)
  plan
}

// Runs all of the year's searches, as the page does.
pub fn search_year(plan: Plan) -> List<Painting> {
  question = Question(plan)
  var found = List<List<Painting>>()
  for group in question.groups() { found.push(question.answer(group, found)) }
  found.flat_map(paintings => paintings)
}
