// The half hours of a week that repeats. A slot is one of them, counted from midnight on Monday.

pub const day_size = 48
pub const week_size = 7 * day_size

pub type Slot = Int where 0 <= it < week_size
pub type Day = Int where 0 <= it < 7
pub type HalfHour = Int where 0 <= it < day_size
pub type Length = Int where 1 <= it <= day_size

// Which days are meant, from Monday to Sunday.
pub type Days = [Bool; 7]

pub const times_of_day: List<HalfHour> = List.filled_by(day_size, at => at)

pub const every_day: Days = [true; 7]
pub const weekdays: Days = [true, true, true, true, true, false, false]
pub const weekend: Days = [false, false, false, false, false, true, true]

pub fn only(day: Day) -> Days {
  var days = [false; 7]
  days[day] = true
  days
}

pub fn slot_at(day: Day, half_hour: HalfHour) -> Slot { day * day_size + half_hour }

pub fn slots_of(day: Day) -> List<Slot> { List.filled_by(day_size, at => slot_at(day, at)) }

// A stretch that starts at the same time on each of `days`. It may run on past midnight, and
// Sunday's runs on into Monday.
pub data Period { days: Days, start: HalfHour, length: Length }

pub fn Period.end(self) -> Int { @start + @length }
pub fn Period.crosses_midnight(self) -> Bool { @end() > day_size }

pub fn Period.covers(self, slot: Slot) -> Bool {
  // A period covers the half hours that follow its start on one of its days, and no others.
  claim result == any day in 0..7 {
    @days[day] and (slot - slot_at(day, @start)).floor_mod(week_size) < @length
  }

  since_first = if slot < @start { slot - @start + week_size } else { slot - @start }
  @days[since_first / day_size] and since_first % day_size < @length
}

// The period from one time of day until the next time that the clock shows `end`.
pub fn between(days: Days, start: HalfHour, end: HalfHour) -> Period {
  Period { days, start, length: if end > start { end - start } else { end - start + day_size } }
}

test "Sunday night runs on into Monday morning" {
  night = between(only(6), 46, 3)
  expect List.filled_by(week_size, slot => slot).filter(slot => night.covers(slot))
    == [0, 1, 2, 334, 335]
}

expect between(every_day, 10, 10).length == 48
