// Everything that the owner has entered, which is saved and undone as one value.
import json { Json }
import ./battery { Battery }
import ./home { Conditions, Home }
import ./painting { Painting, Stroke }
import ./presets { Preset }
import ./timer { Timer }
import ./week { week_size }

pub table Currency | symbol: Str | small_symbol: Str | small_name: Str | label: Str {
  pound            | "£"         | "p"               | "pence"         | "Pounds and pence"
  euro             | "€"         | "c"               | "cents"         | "Euros and cents"
  dollar           | "$"         | "¢"               | "cents"         | "Dollars and cents"
}

pub data Plan is Json { home: Home, timer: Timer, painting: Painting, currency: Currency }

// The first visit shows the setting that most people begin with: charge while it's cheap, and
// supply the house from then on. On dull days, that leaves little for the evening.
pub fn example() -> Plan {
  battery = Battery {
    capacity: 6500,
    reserve_percent: 10,
    charge_watts: 2600,
    supply_watts: 2600,
    efficiency_percent: 90,
    stores_sun_on_hold: true,
  }

  nothing = Conditions { use: 0, sun: 0, price: 0, export_price: 0 }
  var home = Home { battery, week: [nothing; week_size] }
  for preset in [Preset.three_rates, :out_by_day, :autumn, :low_export] { preset.apply(edit home) }
  night = Stroke { mode: :charge, period: week.between(week.every_day, 1, 11) }
  Plan {
    home,
    timer: Timer {
      window_count: 3,
      day_choice: :week_and_weekend,
      can_cross_midnight: true,
      idle_mode: :supply,
    },
    painting: painting.painted(painting.filled(:supply), night),
    currency: :pound,
  }
}

test "a preset replaces the one before it, and leaves the other series alone" (preset: Preset) {
  var home = example().home
  preset.apply(edit home)
  expect Preset.all.filter(other => other.series == preset.series and other.is_applied(home))
    == [preset]
  expect Preset.all.count(other => other.is_applied(home)) == 4
}

expect json.try_decode<Plan>(json.encode(example())) == example()
