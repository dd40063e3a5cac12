// A home whose figures are easy to work out by hand.
import ./battery { Battery, Mode }
import ./home { Conditions, Home }
import ./painting { Painting, Stroke }
import ./timer { Timer }
import ./week { Days, HalfHour, week_size }

// It uses 500 Wh in every half hour, and has no sun. A kilowatt-hour is 10p until 04:00, 40p from
// 16:00 to 20:00, and otherwise 20p. That makes £5.20 a day. The battery has 4 kWh above its
// reserve, and fills in two and a half hours by drawing 5 kWh.
pub fn plain_home() -> Home {
  battery = Battery {
    capacity: 5000,
    reserve_percent: 20,
    charge_watts: 2000,
    supply_watts: 2000,
    efficiency_percent: 80,
    stores_sun_on_hold: false,
  }

  var half_hours = [Conditions { use: 500, sun: 0, price: 20_000, export_price: 5000 }; week_size]
  for slot in 0..week_size {
    if slot % 48 < 8 { half_hours[slot].price = 10_000 }
    if 32 <= slot % 48 < 40 { half_hours[slot].price = 40_000 }
  }

  Home { battery, week: half_hours }
}

pub fn stroke(mode: Mode, start: HalfHour, end: HalfHour, days: Days = week.every_day) -> Stroke {
  Stroke { mode, period: week.between(days, start, end) }
}

pub fn over(background: Mode, strokes: [Stroke]) -> Painting {
  var result = painting.filled(background)
  for each in strokes { result = painting.painted(result, each) }
  result
}

pub const plain_timer = Timer {
  window_count: 2,
  day_choice: :every_day,
  can_cross_midnight: true,
  idle_mode: :supply,
}
