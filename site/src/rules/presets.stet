// Made-up but lifelike weeks to start from.
import math { pi }
import ./home { TypicalWeek }
import ./series { Series }
import ./week { Day, HalfHour, day_size }

pub table Preset | series: Series | label: Str {
  three_rates    | :price         | "Three rates"
  cheap_night    | :price         | "Cheap night"
  half_hourly    | :price         | "Half-hourly market"
  flat_price     | :price         | "Flat"
  out_by_day     | :use           | "Out on weekdays"
  home_by_day    | :use           | "Home all day"
  heat_pump      | :use           | "Heat pump in winter"
  no_panels      | :sun           | "No panels"
  winter         | :sun           | "Winter"
  autumn         | :sun           | "Autumn"
  summer         | :sun           | "Summer"
  unpaid         | :export_price  | "Unpaid"
  low_export     | :export_price  | "Low"
  high_export    | :export_price  | "High"
}

// The watts that are drawn on each hour, from midnight.
const out_watts = [
  260, 220, 210, 210, 220, 300, 760, 1150, 700, 380, 340, 340,
  380, 360, 380, 520, 860, 1300, 1500, 1250, 900, 720, 520, 340,
]

const home_watts = [
  280, 230, 210, 210, 220, 240, 340, 620, 980, 900, 700, 720,
  1050, 900, 640, 660, 880, 1300, 1450, 1150, 880, 740, 580, 380,
]

const heating_watts = [
  500, 500, 550, 600, 900, 1400, 1500, 1200, 900, 700, 600, 550,
  550, 550, 650, 900, 1200, 1300, 1200, 1000, 850, 700, 550, 500,
]

// A market's prices on each hour, in tenths of a penny, and how far the wind moves each day's.
const market_prices = [
  170, 150, 135, 120, 125, 160, 210, 265, 255, 215, 190, 170,
  155, 150, 165, 220, 370, 430, 400, 270, 235, 210, 185, 175,
]

const market_shifts = [20, 45, 0, -60, 10, -40, -140]

// The percentage of a clear day's sun that gets through the clouds.
const clearness = [70, 35, 25, 85, 45, 100, 60]

pub fn Preset.apply(self, edit typical: TypicalWeek) {
  for day in 0..7 {
    for half_hour in 0..day_size {
      @series.set(edit typical, week.slot_at(day, half_hour), @amount(day, half_hour))
    }
  }
}

pub fn Preset.is_applied(self, typical: TypicalWeek) -> Bool {
  var applied = typical
  @apply(edit applied)
  applied == typical
}

fn Preset.amount(self, day: Day, at: HalfHour) -> Int {
  match self {
    :three_rates => if 1 <= at < 11 { 9000 } else if 32 <= at < 40 { 42_000 } else { 25_000 }
    :cheap_night => if at < 11 or at == 47 { 7500 } else { 29_000 }
    :half_hourly => (between_hours(market_prices, at) + market_shifts[day]) * 100
    :flat_price => 26_000
    :out_by_day => between_hours(if week.weekdays[day] { out_watts } else { home_watts }, at) / 2
    :home_by_day => between_hours(home_watts, at) / 2
    :heat_pump => (between_hours(home_watts, at) + between_hours(heating_watts, at)) / 2
    :winter => sunshine(day, at, 8.0, 900.0)
    :autumn => sunshine(day, at, 11.0, 1500.0)
    :summer => sunshine(day, at, 16.0, 3600.0)
    :no_panels | :unpaid => 0
    :low_export => 5000
    :high_export => 15_000
  }
}

fn between_hours(hourly: [Int], at: HalfHour) -> Int {
  (hourly[at / 2] + hourly[(at + 1) / 2 % 24]) / 2
}

// A bell of `daylight` hours round noon.
fn sunshine(day: Day, at: HalfHour, daylight: F64, peak_watts: F64) -> Int {
  from_noon = (F64(at) + 0.5) / 2.0 - 12.0
  if from_noon.abs() >= daylight / 2.0 { return 0 }
  height = (pi * from_noon / daylight).cos()
  (peak_watts * height * height / 2.0).to_int_clamped(0, 25_000) * clearness[day] / 100
}
