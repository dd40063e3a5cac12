// The windows that are worth trying for a painting. Windows of one mode may overlap, so any window
// can be made as wide as the painting lets it be.
import ./battery { Mode }
import ./painting { Painting, Stroke }
import ./timer { Timer }
import ./week { Day, Days, HalfHour, Length, Period, Slot, day_size, week_size }

// The timer allows the window, and the painting has its mode throughout.
pub spec fn is_possible(window: Stroke, timer: Timer, painting: Painting) -> Bool {
  timer.allows(window.period) and every day in 0..7 {
    not window.period.days[day] or every time in window.period.start..window.period.end() {
      mode_at(painting, day, time) == window.mode
    }
  }
}

pub spec fn is_useful(window: Stroke, timer: Timer, painting: Painting) -> Bool {
  is_possible(window, timer, painting)
    and window.mode != timer.idle_mode
    and window.period.days.has(true)
}

pub spec fn is_inside(narrow: Period, wide: Period) -> Bool {
  wide.start <= narrow.start
    and narrow.end() <= wide.end()
    and every day in 0..7 { wide.days[day] or not narrow.days[day] }
}

pub spec fn has_wider(options: [Stroke], window: Stroke) -> Bool {
  any option in options { is_inside(window.period, option.period) }
}

// Every window that could be part of a setting is inside one of these.
pub fn widest_windows(timer: Timer, painting: Painting) -> List<Stroke> {
  claim every window in result { is_possible(window, timer, painting) }
  claim every window: Stroke {
    not is_useful(window, timer, painting) or has_wider(result, window)
  }

  var found = List<Stroke>()
  for start in 0..day_size {
    // The prover finds this by itself, but it's the heart of the argument.
    invariant every window: Stroke {
      if window.period.start < start and is_useful(window, timer, painting) {
        has_wider(found, window)
      }
    }

    opening = longest_windows(timer, painting, start)
    spec before = found
    found.append(opening.filter(window => not can_start_earlier(painting, window)))
    prove every window: Stroke {
      if window.period.start <= start and is_useful(window, timer, painting) {
        has_wider(found, window)
      }
    } by {
      // An option that's left out is inside one that starts earlier, which has been dealt with.
      if opening.first_where(option => is_inside(window.period, option.period)) is some(option) {
        if can_start_earlier(painting, option) {
          earlier = Stroke {
            mode: option.mode,
            period: Period {
              days: option.period.days,
              start: start - 1,
              length: option.period.length + 1,
            },
          }

          prove is_useful(earlier, timer, painting)
          prove has_wider(before, earlier)
        }
      }
    }
  }

  found
}

// The windows that open at `start`, and can't last longer without giving up a day.
fn longest_windows(timer: Timer, painting: Painting, start: HalfHour) -> List<Stroke> {
  claim every window in result {
    window.period.start == start and is_useful(window, timer, painting)
  }

  claim every window: Stroke {
    if window.period.start == start and is_useful(window, timer, painting) {
      has_wider(result, window)
    }
  }

  lengths = List.filled_by(7, day => longest(timer, painting, day, start))
  var found = List<Stroke>()
  for day in 0..7 {
    invariant every window in found {
      window.period.start == start and is_useful(window, timer, painting)
    }

    invariant every window: Stroke {
      if window.period.start == start
          and is_useful(window, timer, painting)
          and shortest_day(window.period.days, lengths, 6) < day {
        has_wider(found, window)
      }
    }

    mode = mode_at(painting, day, start)
    if mode == timer.idle_mode { continue }
    var open = week.every_day
    for other in 0..7 {
      open[other] = mode_at(painting, other, start) == mode and lengths[other] >= lengths[day]
    }

    window = Stroke {
      mode,
      period: Period { days: timer.most_of(open), start, length: lengths[day] },
    }

    if window.period.days[day] and not found.has(window) { found.push(window) }
  }

  found
}

// Of these days, up to `last`, the one on which a window has to close first.
spec fn shortest_day(days: Days, lengths: [Length], last: Day) -> Day {
  require lengths.size == 7
  claim every day in 0..=last {
    not days[day] or (days[result] and lengths[result] <= lengths[day])
  }

  if last == 0 { return 0 }
  earlier = shortest_day(days, lengths, last - 1)
  if days[last] and (not days[earlier] or lengths[last] < lengths[earlier]) {
    last
  } else {
    earlier
  }
}

// A time past the end of `day` is on the day after.
fn mode_at(painting: Painting, day: Day, time: Size) -> Mode {
  painting[(day * day_size + time) % week_size]
}

// How long a window that opens then could stay open.
fn longest(timer: Timer, painting: Painting, day: Day, start: HalfHour) -> Length {
  spec mode = mode_at(painting, day, start)
  claim every time in start..start + result { mode_at(painting, day, time) == mode }
  claim timer.can_cross_midnight or start + result <= day_size
  claim result == day_size
    or (start + result == day_size and not timer.can_cross_midnight)
    or mode_at(painting, day, start + result) != mode

  limit = if timer.can_cross_midnight { start + day_size } else { day_size }
  for time in start + 1..limit {
    if mode_at(painting, day, time) != mode_at(painting, day, start) { return time - start }
  }

  limit - start
}

fn can_start_earlier(painting: Painting, window: Stroke) -> Bool {
  claim if result {
    window.period.start > 0 and window.period.length < day_size and every day in 0..7 {
      not window.period.days[day] or mode_at(painting, day, window.period.start - 1) == window.mode
    }
  }

  period = window.period
  if period.start == 0 or period.length == day_size { return false }
  for day in 0..7 {
    if period.days[day] and mode_at(painting, day, period.start - 1) != window.mode { return false }
  }

  true
}

pub proof fn possible_means_painted(window: Stroke, timer: Timer, painting: Painting) {
  require timer.allows(window.period)
  claim is_possible(window, timer, painting) == every slot in 0..week_size {
    not window.period.covers(slot) or painting[slot] == window.mode
  }

  period = window.period
  prove every slot in 0..week_size {
    if period.covers(slot) and is_possible(window, timer, painting) {
      painting[slot] == window.mode
    }
  } by {
    since = (slot - period.start).floor_mod(week_size)
    prove mode_at(painting, since / day_size, period.start + since % day_size) == painting[slot]
  }
}

pub proof fn wider_covers_more(narrow: Period, wide: Period, slot: Slot) {
  require is_inside(narrow, wide) and narrow.covers(slot)
  claim wide.covers(slot)
}
