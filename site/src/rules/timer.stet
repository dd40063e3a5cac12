// What the battery's timer can be set to, and the windows that a painting takes on it.
import json { Json }
import ./battery { Mode }
import ./painting { Painting, Stroke }
import ./runs { Run, runs }
import ./week { Days, Period, day_size, week_size }

pub const max_windows = 8

pub type WindowCount = Int where 1 <= it <= max_windows

// What the battery does when no window is open.
pub type IdleMode = Mode where it != :charge

// Which days a window can be set for.
pub table DayChoice | label: Str {
  every_day         | "Every day alike"
  week_and_weekend  | "Weekdays or weekend"
  any_days          | "Any days"
}

pub data Timer is Json {
  window_count: WindowCount,
  day_choice: DayChoice,
  can_cross_midnight: Bool,
  idle_mode: IdleMode,
}

pub fn Timer.allows_days(self, days: Days) -> Bool {
  match @day_choice {
    :every_day => days == week.every_day
    :week_and_weekend => days == week.every_day or days == week.weekdays or days == week.weekend
    :any_days => true
  }
}

// As many of these days as one window can be set for.
pub fn Timer.most_of(self, days: Days) -> Days {
  claim every day in 0..7 { days[day] or not result[day] }
  claim if result.has(true) { @allows_days(result) }
  claim every other: Days {
    if @allows_days(other) and (every day in 0..7 { days[day] or not other[day] }) {
      every day in 0..7 { result[day] or not other[day] }
    }
  }

  if @allows_days(days) { return days }
  if @day_choice == :every_day { return [false; 7] }
  if not days[..5].has(false) { return week.weekdays }
  if not days[5..].has(false) { week.weekend } else { [false; 7] }
}

pub fn Timer.allows(self, period: Period) -> Bool {
  @allows_days(period.days) and (@can_cross_midnight or not period.crosses_midnight())
}

pub fn Timer.allows_all(self, windows: [Stroke]) -> Bool {
  windows.all(window => @allows(window.period))
}

pub fn Timer.accepts(self, windows: [Stroke]) -> Bool {
  claim if result { windows.size <= @window_count }
  claim if result and not @can_cross_midnight {
    every window in windows { window.period.start + window.period.length <= day_size }
  }

  claim if result and @day_choice == :every_day {
    every window in windows {
      every day in 0..7 { window.period.days[day] }
    }
  }

  claim if result and @day_choice == :week_and_weekend {
    every window in windows {
      every day in 0..7 {
        window.period.days[day] == window.period.days[if day < 5 { 0 } else { 5 }]
      }
    }
  }

  // Those are the only reasons for which it refuses.
  claim result or windows.size > @window_count or any window in windows {
    days = window.period.days
    (not @can_cross_midnight and window.period.start + window.period.length > day_size)
      or (@day_choice == :every_day and days.has(false))
      or (@day_choice == :week_and_weekend
        and not (days.has(true) and every day in 0..7 {
          days[day] == days[if day < 5 { 0 } else { 5 }]
        }))
  }

  windows.size <= @window_count and @allows_all(windows)
}

// Whether the timer, once it's set to `windows`, does just what's painted.
pub fn Timer.reproduces(self, windows: [Stroke], painting: Painting) -> Bool {
  claim result == every slot in 0..week_size {
    (every window in windows {
      not window.period.covers(slot) or painting[slot] == window.mode
    }) and (painting[slot] == @idle_mode or any window in windows { window.period.covers(slot) })
  }

  for slot in 0..week_size {
    mode = painting[slot]
    if windows.any(window => window.period.covers(slot) and window.mode != mode) { return false }
    if mode != @idle_mode and not windows.any(window => window.period.covers(slot)) { return false }
  }

  true
}

// The plain way to read a painting as windows, whether or not the timer can take them. Stretches
// that have the same mode and times share a window. setting.stet has the cleverer ways.
pub fn Timer.stretches(self, painting: Painting) -> List<Stroke> {
  by_day = List.filled_by(7, day => runs(painting[day * day_size..(day + 1) * day_size]))
  cut = @gather(by_day)
  if not @can_cross_midnight { return cut }

  // Joining isn't always better. Five weekday mornings and the evenings before them would make a
  // window from Sunday to Thursday, which few timers have.
  joined = @gather(joined_at_midnight(by_day))
  if (@misfits(joined), joined.size) <= (@misfits(cut), cut.size) { joined } else { cut }
}

fn Timer.misfits(self, windows: [Stroke]) -> Int {
  windows.count(window => not @allows(window.period))
}

fn Timer.gather(self, by_day: [List<Run<Mode>>]) -> List<Stroke> {
  var windows = List<Stroke>()
  for day, day_runs in by_day {
    for run in day_runs {
      if run.value == @idle_mode { continue }
      if windows.find_where(window => has_same_times(window, run)) is some(at) {
        windows[at].period.days[day] = true
      } else {
        period = Period { days: week.only(day), start: run.start, length: run.length }
        windows.push(Stroke { mode: run.value, period })
      }
    }
  }

  windows.sorted_by(window => window.period.start)
}

fn has_same_times(window: Stroke, run: Run<Mode>) -> Bool {
  window.mode == run.value
    and window.period.start == run.start
    and window.period.length == run.length
}

// Moves each day's first run onto the end of the day before, if it carries on from there and the
// two together last no more than a day.
fn joined_at_midnight(by_day: [List<Run<Mode>>]) -> List<List<Run<Mode>>> {
  List.filled_by(7, day => {
    var today = copy by_day[day]
    tomorrow = by_day[(day + 1) % 7]
    if carries_on(today, tomorrow) { today[today.size - 1].length += tomorrow[0].length }
    if carries_on(by_day[(day + 6) % 7], by_day[day]) { _ = today.remove(0) }
    today
  })
}

fn carries_on(today: [Run<Mode>], tomorrow: [Run<Mode>]) -> Bool {
  (evening, morning) = (today[today.size - 1], tomorrow[0])
  evening.value == morning.value and evening.length + morning.length <= day_size
}
