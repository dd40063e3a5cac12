// Turns a drag over the board into the period that it paints.
import ./week { Day, Days, HalfHour, Period }

// How far a stroke spreads beyond the days that it touches.
pub table Reach | label: Str {
  every_day     | "Every day"
  like_days     | "Weekdays or weekend"
  single_days   | "Single days"
}

pub data Cell { day: Day, at: HalfHour }

pub fn Cell.slot(self) -> week.Slot { week.slot_at(@day, @at) }

pub fn Cell.moved(self, days: Int, half_hours: Int) -> Cell {
  Cell { day: (@day + days).clamp(0, 6), at: (@at + half_hours).clamp(0, week.day_size - 1) }
}

pub fn Reach.days(self, from: Day, to: Day) -> Days {
  (first, last) = (min(from, to), max(from, to))
  var days = week.every_day
  for day in 0..7 {
    days[day] = match self {
      :every_day => true
      :like_days => if week.weekdays[day] { week.weekdays[first] } else { week.weekend[last] }
      :single_days => first <= day <= last
    }
  }

  days
}

// The two cells are opposite corners of a rectangle.
pub fn Reach.period(self, from: Cell, to: Cell) -> Period {
  Period {
    days: @days(from.day, to.day),
    start: min(from.at, to.at),
    length: (from.at - to.at).abs() + 1,
  }
}

expect Reach.like_days.days(2, 2) == week.weekdays and Reach.like_days.days(6, 5) == week.weekend
expect Reach.like_days.days(5, 4) == week.every_day

expect Reach.single_days.period(Cell { day: 6, at: 9 }, Cell { day: 5, at: 4 })
  == week.between(week.weekend, 4, 10)
