// How times, days and amounts are written on the page.
import ./rules/overlap { Overlap }
import ./rules/plan { Currency }
import ./rules/runs { runs }
import ./rules/season { Month, Months, Refusal, max_name_length, max_seasons }
import ./rules/series { Series }
import ./rules/week { Day, Days, Period, day_size }

const day_names: List<Text> = [
  "Monday", "Tuesday", "Wednesday", "Thursday", "Friday", "Saturday", "Sunday",
]

const month_names: List<Text> = [
  "January", "February", "March", "April", "May", "June",
  "July", "August", "September", "October", "November", "December",
]

pub const proposal_not_ready = "Working out a proposal…"

pub fn month_name(month: Month) -> Text { month_names[month] }
pub fn day_name(day: Day) -> Text { day_names[day] }
pub fn short_day_name(day: Day) -> Text { day_names[day].first_bytes(3) }

// The end of a day is written 24:00, and anything later is on the next day's clock.
pub fn clock(half_hours: Int) -> Text {
  at = if half_hours > day_size { half_hours - day_size } else { half_hours }
  "{(at / 2).zero_pad(2)}:{(at % 2 * 30).zero_pad(2)}"
}

pub fn times(period: Period) -> Text { "{clock(period.start)}–{clock(period.end())}" }

// Like a window, it only names the day on which it ends if it lasts more than a day.
pub fn overlap(found: Overlap) -> Text {
  last = found.end - 1
  last_day = if found.end - found.start > day_size { "{day_name(last / day_size)} " } else { "" }
  from = "{day_name(found.start / day_size)} {clock(found.start % day_size)}"
  "{from}–{last_day}{clock(last % day_size + 1)}"
}

pub fn days(chosen: Days) -> Text {
  if chosen == week.every_day { return "Every day" }
  stretches(chosen, List.filled_by(7, day => short_day_name(day)))
}

// A winter is read from its first month, and isn't cut in two at the new year.
pub fn months(chosen: Months) -> Text {
  first = if chosen[0] and chosen.find_last_where(it => not it) is some(gap) { gap + 1 } else { 0 }
  order = List.filled_by(12, step => (first + step) % 12)
  stretches(
    order.map(month => chosen[month]),
    order.map(month => Text(month_names[month].first_bytes(3))),
  )
}

fn stretches(chosen: [Bool], names: [Text]) -> Text {
  runs(chosen)
    .filter(run => run.value)
    .map(run => {
      (first, last) = (names[run.start], names[run.end() - 1])
      match run.length {
        1 => first
        2 => "{first}, {last}"
        else => "{first}–{last}"
      }
    })
    .join(", ")
}

pub fn refusal(reason: Refusal) -> Text {
  match reason {
    :no_name => "Give the season a name."
    :long_name => "A name can have {max_name_length} characters at most."
    :name_is_taken(name) => "There’s already a season called {name}."
    :no_months => "Choose at least one month."
    :left_without_months(name) => "That would leave {name} with no months."
    :too_many => "A plan can have {max_seasons} seasons at most."
  }
}

pub fn money(pennies: Int, currency: Currency) -> Text {
  amount = pennies.abs()
  "{sign(pennies)}{currency.symbol}{(amount / 100).with_commas()}.{(amount % 100).zero_pad(2)}"
}

pub fn price(thousandths: Int, currency: Currency) -> Text {
  "{sign(thousandths)}{decimal(thousandths.abs())}{currency.small_symbol}"
}

// Rounded to a tenth, which suits a day or a week.
pub fn kwh(watt_hours: Int) -> Text {
  tenths = (watt_hours + 50) / 100
  "{(tenths / 10).with_commas()}.{tenths % 10} kWh"
}

// Exact, since a half hour's amounts are small.
pub fn fine_kwh(watt_hours: Int) -> Text { "{decimal(watt_hours)} kWh" }

// Exact, with no zeros at the end.
pub fn decimal(thousandths: Int) -> Text {
  var (fraction, digits) = (thousandths.abs() % 1000, 3)
  while digits > 0 and fraction % 10 == 0 { (fraction, digits) = (fraction / 10, digits - 1) }
  whole = "{if thousandths < 0 { "-" } else { "" }}{thousandths.abs() / 1000}"
  if digits == 0 { whole } else { "{whole}.{fraction.zero_pad(digits)}" }
}

// The amounts that a series allows.
pub fn range(series: Series) -> Text {
  "from {decimal(series.lowest())} to {decimal(series.highest())}"
}

fn sign(amount: Int) -> Str {
  if amount < 0 { "−" } else { "" }
}

expect [0, 35, 48, 59].map(clock) == ["00:00", "17:30", "24:00", "05:30"]
expect days([true, true, true, false, false, true, true]) == "Mon–Wed, Sat, Sun"

expect months([true, true, false, false, true, true, false, true, false, false, false, true])
  == "Dec–Feb, May, Jun, Aug"

expect [5, -5, 123_456].map(it => money(it, :euro)) == ["€0.05", "−€0.05", "€1,234.56"]
expect [9000, -500, 24_075].map(it => price(it, :pound)) == ["9p", "−0.5p", "24.075p"]
expect [49, 50, 9960].map(kwh) == ["0.0 kWh", "0.1 kWh", "10.0 kWh"]
expect [0, -50, 1200].map(decimal) == ["0", "-0.05", "1.2"]
