// Finds a way to set the timer to a painting, if there's any.
import ./battery { Mode }
import ./cover
import ./painting { Painting, Stroke }
import ./timer { Timer, max_windows }
import ./week { Day, Days, HalfHour, Length, Period, day_size, week_size }

// The windows to set for a painting, whether or not the timer has room for them. They're its
// stretches, unless the timer can't take those and there's a better way.
pub fn windows_for(timer: Timer, painting: Painting) -> List<Stroke> {
  plain = timer.stretches(painting)
  is_usable = timer.allows_all(plain) and timer.reproduces(plain, painting)
  if is_usable and plain.size <= timer.window_count { return plain }
  fewest = fewest_windows(timer, painting) else return plain
  if is_usable and plain.size <= fewest.size { plain } else { trimmed(timer, painting, fewest) }
}

// It's none if no timer of this kind could do it, however many windows that held.
fn fewest_windows(timer: Timer, painting: Painting) -> List<Stroke>? {
  options = widest_windows(timer, painting)
  var needs = List<cover.Need>()
  for slot in 0..week_size {
    if painting[slot] == timer.idle_mode { continue }
    var need = List<Int>()
    for index, option in options {
      if option.period.covers(slot) { need.push(index) }
    }

    needs.push(need)
  }

  (try cover.fewest(needs, max_windows)).map(index => options[index])
}

// Windows of one mode may overlap, so any window can be made as wide as the painting lets it be.
// These are the ones that can't be made wider.
fn widest_windows(timer: Timer, painting: Painting) -> List<Stroke> {
  var found = List<Stroke>()
  for start in 0..day_size {
    lengths = List.filled_by(7, day => longest(timer, painting, day, start))
    for day in 0..7 {
      mode = mode_at(painting, day, start)
      if mode == timer.idle_mode { continue }
      var open = week.every_day
      for other in 0..7 {
        open[other] = mode_at(painting, other, start) == mode and lengths[other] >= lengths[day]
      }

      days = timer.most_of(open)
      window = Stroke { mode, period: Period { days, start, length: lengths[day] } }
      if days[day] and not can_start_earlier(painting, window) and not found.has(window) {
        found.push(window)
      }
    }
  }

  found
}

// A time past the end of `day` is on the day after.
fn mode_at(painting: Painting, day: Day, time: Size) -> Mode {
  painting[(day * day_size + time) % week_size]
}

// How long a window that opens then could stay open.
fn longest(timer: Timer, painting: Painting, day: Day, start: HalfHour) -> Length {
  limit = if timer.can_cross_midnight { day_size } else { day_size - start }
  for length in 1..limit {
    if mode_at(painting, day, start + length) != mode_at(painting, day, start) { return length }
  }

  limit
}

fn can_start_earlier(painting: Painting, window: Stroke) -> Bool {
  period = window.period
  if period.start == 0 or period.length == day_size { return false }
  for day in 0..7 {
    if period.days[day] and mode_at(painting, day, period.start - 1) != window.mode { return false }
  }

  true
}

// Takes from each window what the others already do, so that they overlap as little as they can.
fn trimmed(timer: Timer, painting: Painting, take windows: List<Stroke>) -> List<Stroke> {
  for index in 0..windows.size {
    var next = copy windows
    next[index].period = own_part(windows, index) else continue
    if timer.allows_all(next) and timer.reproduces(next, painting) { windows = next }
  }

  windows.sorted_by(window => window.period.start)
}

// The smallest period that has every half hour which only this window covers.
fn own_part(windows: [Stroke], index: Size) -> Period? {
  period = windows[index].period
  var days = [false; 7], first = period.end(), end: Int = period.start
  for day in 0..7 {
    if not period.days[day] { continue }
    for time in period.start..period.end() {
      slot = (day * day_size + time) % week_size
      if windows.count(window => window.period.covers(slot)) > 1 { continue }
      (days[day], first, end) = (true, min(first, time), max(end, time + 1))
    }
  }

  start = min(first, day_size - 1)
  Period { days, start, length: try Length.of(end - start) }
}
