// Everything that the owner has entered, which is saved and undone as one value.
import json { Json }
import ./battery { Battery }
import ./home { Conditions, Home }
import ./painting { Painting, Stroke }
import ./presets { Preset }
import ./season { Calendar, Name, Place, Season, max_seasons, names_differ }
import ./timer { Timer }
import ./week { week_size }

pub table Currency | symbol: Str | small_symbol: Str | small_name: Str | label: Str {
  pound            | "£"         | "p"               | "pence"         | "Pounds and pence"
  euro             | "€"         | "c"               | "cents"         | "Euros and cents"
  dollar           | "$"         | "¢"               | "cents"         | "Dollars and cents"
}

pub type Plan {
  pub battery: Battery,
  pub timer: Timer,
  pub currency: Currency,
  pub readonly seasons: List<Season>,
  pub readonly calendar: Calendar,
} where 1 <= seasons.size <= max_seasons, seasons.size == 1 or names_differ(seasons)
  // Every month belongs to a season, and every season has a month.
  claim every month in 0..12 { @calendar[month] < @seasons.size }
  claim every place in 0..@seasons.size {
    any month in 0..12 { @calendar[month] == place }
  }
  // allow(slow-guard): there are four seasons at most.
  claim every later in 0..@seasons.size {
    every earlier in 0..later { @seasons[earlier].id != @seasons[later].id }
  }

pub Plan is Json {
  is_saved = true
  version = 2
  fn upgrade(take old: PlanV1) -> Plan { Plan.all_year(old) }
}

const whole_year: Name = "All year"

// A plan as it was saved before there were seasons.
pub data PlanV1 is Json { home: Home, timer: Timer, painting: Painting, currency: Currency }

pub fn Plan.all_year(single: PlanV1) -> Plan {
  claim result.seasons.size == 1 and result.seasons[0].name == "All year"
  claim result.home(0) == single.home and result.seasons[0].painting == single.painting
  claim result.timer == single.timer and result.currency == single.currency

  Plan {
    battery: single.home.battery,
    timer: single.timer,
    currency: single.currency,
    seasons: [
      Season { id: 0, name: whole_year, week: single.home.week, painting: single.painting },
    ],
    calendar: [0; 12],
  }
}

pub fn Plan.home(self, place: Place) -> Home {
  require place < @seasons.size

  Home { battery: @battery, week: @seasons[place].week }
}

pub fn Plan.homes(self) -> List<Home> { List.filled_by(@seasons.size, place => @home(place)) }

// Only the season at `place` differs from what it was in `before`.
spec fn Plan.only_differs_at(self, place: Place, before: Plan) -> Bool {
  (@battery, @timer, @currency) == (before.battery, before.timer, before.currency)
    and @calendar == before.calendar
    and @seasons.size == before.seasons.size
    and every other, each in @seasons { other == place or each == before.seasons[other] }
}

// allow(slow-guard): there are four names at most to compare.
pub fn Plan.set_week(edit self, place: Place, half_hours: [Conditions; week_size]) {
  require place < @seasons.size
  claim @seasons[place] == Season { ..(old @seasons)[place], week: half_hours }
  claim @only_differs_at(place, old self)

  @seasons[place].week = half_hours
}

// allow(slow-guard): there are four names at most to compare.
pub fn Plan.set_painting(edit self, place: Place, painting: Painting) {
  require place < @seasons.size
  claim @seasons[place] == Season { ..(old @seasons)[place], painting }
  claim @only_differs_at(place, old self)

  @seasons[place].painting = painting
}

// The first visit shows the setting that most people begin with: charge while it's cheap, and
// supply the house from then on. On dull days, that leaves little for the evening.
pub fn example() -> Plan {
  battery = Battery {
    capacity: 6500,
    reserve_percent: 10,
    charge_watts: 2600,
    supply_watts: 2600,
    efficiency_percent: 90,
    stores_sun_on_hold: true,
  }

  nothing = Conditions { use: 0, sun: 0, price: 0, export_price: 0 }
  var home = Home { battery, week: [nothing; week_size] }
  for preset in [Preset.three_rates, :out_by_day, :autumn, :low_export] { preset.apply(edit home) }
  night = Stroke { mode: :charge, period: week.between(week.every_day, 1, 11) }
  Plan.all_year(PlanV1 {
    home,
    timer: Timer {
      window_count: 3,
      day_choice: :week_and_weekend,
      can_cross_midnight: true,
      idle_mode: :supply,
    },
    painting: painting.painted(painting.filled(:supply), night),
    currency: :pound,
  })
}

test "a preset replaces the one before it, and leaves the other series alone" (preset: Preset) {
  var home = example().home(0)
  preset.apply(edit home)
  expect Preset.all.filter(other => other.series == preset.series and other.is_applied(home))
    == [preset]
  expect Preset.all.count(other => other.is_applied(home)) == 4
}

expect json.try_decode<Plan>(json.encode(example())) == example()
