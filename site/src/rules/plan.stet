// Everything that the owner has entered, which is saved and undone as one value.
import json { Json }
import unicode
import ./battery { Battery }
import ./home { Conditions, Home, TypicalWeek }
import ./painting { Painting, Stroke }
import ./presets { Preset }
import ./season {
  Calendar, Months, Name, Place, Refusal, Season, is_name, is_same_name, max_seasons, names_differ,
}
import ./series { Series }
import ./timer { Timer }
import ./week { week_size }

pub table Currency | symbol: Str | small_symbol: Str | small_name: Str | label: Str {
  pound            | "£"         | "p"               | "pence"         | "Pounds and pence"
  euro             | "€"         | "c"               | "cents"         | "Euros and cents"
  dollar           | "$"         | "¢"               | "cents"         | "Dollars and cents"
}

pub type Plan {
  pub battery: Battery,
  pub timer: Timer,
  pub currency: Currency,
  pub readonly seasons: List<Season>,
  pub readonly calendar: Calendar,
} where 1 <= seasons.size <= max_seasons, seasons.size == 1 or names_differ(seasons)
  // Every month belongs to a season, and every season has a month.
  claim every month in 0..12 { @calendar[month] < @seasons.size }
  claim every place in 0..@seasons.size {
    any month in 0..12 { @calendar[month] == place }
  }
  // allow(slow-guard): there are four seasons at most.
  claim every later in 0..@seasons.size {
    every earlier in 0..later { @seasons[earlier].id != @seasons[later].id }
  }

pub Plan is Json {
  is_saved = true
  version = 2
  fn upgrade(take old: PlanV1) -> Plan { old.as_all_year() }
}

// A plan as it was saved before there were seasons. It's only for reading those saves.
pub data PlanV1 is Json { home: Home, timer: Timer, painting: Painting, currency: Currency }

fn PlanV1.as_all_year(self) -> Plan {
  claim result.seasons.size == 1 and result.seasons[0].name == "All year"
  claim result.home(0) == @home and result.seasons[0].painting == @painting
  claim result.timer == @timer and result.currency == @currency

  Plan.all_year(@home, @timer, @painting, @currency)
}

const whole_year: Name = "All year"

// A plan of one season.
pub fn Plan.all_year(home: Home, timer: Timer, painting: Painting, currency: Currency) -> Plan {
  Plan {
    battery: home.battery,
    timer,
    currency,
    seasons: [Season { id: 0, name: whole_year, week: home.week, painting }],
    calendar: [0; 12],
  }
}

pub fn Plan.home(self, place: Place) -> Home {
  require place < @seasons.size

  Home { battery: @battery, week: @seasons[place].week }
}

pub fn Plan.homes(self) -> List<Home> { List.filled_by(@seasons.size, place => @home(place)) }

pub fn Plan.paintings(self) -> List<Painting> { @seasons.map(each => each.painting) }

// Only the season at `place` differs from what it was in `before`.
spec fn Plan.only_differs_at(self, place: Place, before: Plan) -> Bool {
  @shares_with(before)
    and @calendar == before.calendar
    and @seasons.size == before.seasons.size
    and every other, each in @seasons { other == place or each == before.seasons[other] }
}

// allow(slow-guard): there are four names at most to compare.
pub fn Plan.set_week(edit self, place: Place, typical: TypicalWeek) {
  require place < @seasons.size
  claim @seasons[place] == Season { ..(old @seasons)[place], week: typical }
  claim @only_differs_at(place, old self)

  @seasons[place].week = typical
}

// allow(slow-guard): there are four names at most to compare.
pub fn Plan.set_painting(edit self, place: Place, painting: Painting) {
  require place < @seasons.size
  claim @seasons[place] == Season { ..(old @seasons)[place], painting }
  claim @only_differs_at(place, old self)

  @seasons[place].painting = painting
}

pub fn Plan.set_paintings(edit self, paintings: [Painting]) {
  require paintings.size == @seasons.size
  claim @shares_with(old self) and @calendar == old @calendar and @seasons.size == paintings.size
  claim every place, each in @seasons {
    each == Season { ..(old @seasons)[place], painting: paintings[place] }
  }

  seasons = List.filled_by(paintings.size, place => Season {
    ..@seasons[place],
    painting: paintings[place],
  })

  self = Plan { ..self, seasons }
}

// Gives every season the amounts that the one at `source` has for a series.
pub fn Plan.copy_to_all(edit self, series: Series, source: Place) {
  require source < @seasons.size
  spec before = old self
  claim @shares_with(before)
    and @calendar == before.calendar
    and @seasons.size == before.seasons.size
  claim every place, now in @seasons {
    then = before.seasons[place]
    now == Season { ..then, week: now.week } and every other: Series {
      from = if other == series { before.seasons[source] } else { then }
      every slot in 0..week_size { other.at(now.week[slot]) == other.at(from.week[slot]) }
    }
  }

  from = @seasons[source].week
  seasons = @seasons.map(each => Season { ..each, week: series.copied(from, each.week) })
  self = Plan { ..self, seasons }
}

pub fn Plan.place_of(self, id: Int) -> Place? { try @seasons.find_where(each => each.id == id) }

pub fn Plan.months_of(self, place: Place) -> Months {
  var months = [false; 12]
  for month in 0..12 { months[month] = @calendar[month] == place }
  months
}

spec fn Plan.shares_with(self, before: Plan) -> Bool {
  @battery == before.battery and @timer == before.timer and @currency == before.currency
}

// Whether `name` would do for the season at `place`, which may be a new one.
spec fn Plan.allows_name(self, place: Int, name: Str) -> Bool {
  is_name(name)
    and every other, each in @seasons { other == place or not is_same_name(each.name, name) }
}

fn Plan.checked_name(self, place: Int, typed: Str) -> Name fails Refusal {
  claim succeeds == @allows_name(place, unicode.trim(typed))
  claim if succeeds { result == unicode.trim(typed) }

  trimmed = unicode.trim(typed)
  name = Name.of(trimmed) else fail if trimmed.is_empty() { Refusal.no_name } else { :long_name }
  for other, each in @seasons {
    if other != place and is_same_name(each.name, name) { fail Refusal.name_is_taken(each.name) }
  }

  name
}

fn Plan.check_each_has_a_month(self, calendar: Calendar) fails Refusal {
  claim succeeds == every place in 0..@seasons.size {
    any month in 0..12 { calendar[month] == place }
  }

  for place, each in @seasons {
    if not calendar.has(place) { fail Refusal.left_without_months(each.name) }
  }
}

// Adds a copy of the season at `source`, which takes over `months`, and puts it last.
pub fn Plan.add_season(edit self, source: Place, name: Str, months: Months) fails Refusal {
  require source < @seasons.size
  spec before = old self
  spec count = before.seasons.size
  claim succeeds
    == (count < max_seasons
      and before.allows_name(count, unicode.trim(name))
      and months.has(true)
      and every place in 0..count {
        any month in 0..12 { before.calendar[month] == place and not months[month] }
      })

  claim if fails { self == before }
  claim if succeeds {
    @shares_with(before)
      and @seasons.size == count + 1
      and @seasons[..count] == before.seasons
      and @seasons[count].name == unicode.trim(name)
      and @seasons[count].week == before.seasons[source].week
      and @seasons[count].painting == before.seasons[source].painting
      and every month in 0..12 {
        @calendar[month] == if months[month] { count } else { before.calendar[month] }
      }
  }

  place = Place.of(@seasons.size) else fail Refusal.too_many
  checked = @checked_name(place, name)
  if not months.has(true) { fail Refusal.no_months }
  var calendar = @calendar
  for month in 0..12 {
    if months[month] { calendar[month] = place }
  }

  @check_each_has_a_month(calendar)
  var id = 0
  while @seasons.any(each => each.id == id) { id += 1 }
  added = Season { ..@seasons[source], id, name: checked }
  self = Plan { ..self, seasons: @seasons + [added], calendar }
}

// allow(slow-guard): there are four names at most to compare.
pub fn Plan.rename_season(edit self, place: Place, name: Str) fails Refusal {
  require place < @seasons.size
  claim succeeds == (old self).allows_name(place, unicode.trim(name))
  claim if fails { self == old self } else { @seasons[place].name == unicode.trim(name) }
  claim @seasons[place] == Season { ..(old @seasons)[place], name: @seasons[place].name }
  claim @only_differs_at(place, old self)

  checked = @checked_name(place, name)
  @seasons[place].name = checked
}

pub fn Plan.move_months(edit self, calendar: Calendar) fails Refusal {
  require calendar.all(place => place < @seasons.size)
  claim succeeds == every place in 0..old @seasons.size { calendar.has(place) }
  claim if fails { self == old self } else { @calendar == calendar }
  claim @shares_with(old self) and @seasons == old @seasons

  @check_each_has_a_month(calendar)
  @calendar = calendar
}

// The season at `heir` gets the months. A plan's only season has no heir, so it can't be removed.
pub fn Plan.remove_season(edit self, place: Place, heir: Place) {
  require place < @seasons.size and heir < @seasons.size and heir != place
  spec before = old self
  claim @shares_with(before) and @seasons == before.seasons[..place] + before.seasons[place + 1..]
  claim every month in 0..12 {
    owner = before.calendar[month]
    @seasons[@calendar[month]] == before.seasons[if owner == place { heir } else { owner }]
  }

  var seasons = copy @seasons, calendar = @calendar
  _ = seasons.remove(place)
  for month in 0..12 { calendar[month] = handed_on(@calendar[month], place, heir) }

  prove every kept in 0..seasons.size {
    any month in 0..12 { calendar[month] == kept }
  }

  self = Plan { ..self, seasons, calendar }
}

// The place of the season that has one of `owner`'s months, once `removed` has left the list.
fn handed_on(owner: Place, removed: Place, heir: Place) -> Place {
  kept = if owner == removed { heir } else { owner }
  if kept > removed { kept - 1 } else { kept }
}

// The id of the one season that's new since `before`, or has other amounts or another painting.
// It's none if there are several.
pub fn Plan.only_change_from(self, before: Plan) -> Int? {
  changed = @seasons.filter(
    now => not before.seasons.any(
      then => then.id == now.id and then.week == now.week and then.painting == now.painting
    )
  )
  if changed.size == 1 { changed[0].id } else { none }
}

// The first visit shows the setting that most people begin with: charge while it's cheap, and
// supply the house from then on. On dull days, that leaves little for the evening.
pub fn example() -> Plan {
  battery = Battery {
    capacity: 6500,
    reserve_percent: 10,
    charge_watts: 2600,
    supply_watts: 2600,
    efficiency_percent: 90,
    stores_sun_on_hold: true,
  }

  nothing = Conditions { use: 0, sun: 0, price: 0, export_price: 0 }
  var home = Home { battery, week: [nothing; week_size] }
  for preset in [Preset.three_rates, :out_by_day, :autumn, :low_export] {
    preset.apply(edit home.week)
  }

  timer = Timer {
    window_count: 3,
    day_choice: :week_and_weekend,
    can_cross_midnight: true,
    idle_mode: :supply,
  }

  night = Stroke { mode: :charge, period: week.between(week.every_day, 1, 11) }
  Plan.all_year(home, timer, painting.painted(painting.filled(:supply), night), :pound)
}

test "a preset replaces the one before it, and leaves the other series alone" (preset: Preset) {
  var home = example().home(0)
  preset.apply(edit home.week)
  expect Preset.all.filter(other => other.series == preset.series and other.is_applied(home.week))
    == [preset]
  expect Preset.all.count(other => other.is_applied(home.week)) == 4
}

expect json.try_decode<Plan>(json.encode(example())) == example()
