// Finds a way to set the timer to a painting, if there's any.
import ./cover
import ./painting { Painting, Stroke }
import ./timer { Timer, max_windows }
import ./week { Length, Period, Slot, day_size, week_size }
import ./widest {
  has_wider, is_inside, is_possible, is_useful, possible_means_painted, wider_covers_more,
  widest_windows,
}

// The timer could be set to `windows`, if it had room for them all, and they give the painting.
pub spec fn gives(timer: Timer, windows: [Stroke], painting: Painting) -> Bool {
  timer.allows_all(windows) and timer.reproduces(windows, painting)
}

// The windows to set for a painting, whether or not the timer has room for them. They're its
// stretches, unless the timer can't take those and there's a better way.
pub fn windows_for(timer: Timer, painting: Painting) -> List<Stroke> {
  // If any setting gives the painting, so do these. They only overfill the timer if that one does,
  // and then by no more.
  claim every other: List<Stroke> {
    if other.size <= max_windows and gives(timer, other, painting) {
      gives(timer, result, painting) and result.size <= max(other.size, timer.window_count)
    }
  }

  plain = timer.stretches(painting)
  is_usable = timer.allows_all(plain) and timer.reproduces(plain, painting)
  if is_usable and plain.size <= timer.window_count { return plain }
  fewest = fewest_windows(timer, painting) else return plain
  if is_usable and plain.size <= fewest.size { plain } else { trimmed(timer, painting, fewest) }
}

// The figure to give for a list of windows. There's none past `max_windows`, where the list may not
// be the fewest.
pub fn stated_count(windows: [Stroke]) -> Int? {
  if windows.size <= max_windows { windows.size } else { none }
}

// However else the timer could give her painting, she isn't told that it takes more than that.
pub proof fn count_is_never_overstated(timer: Timer, painting: Painting, other: List<Stroke>) {
  require gives(timer, other, painting)
  claim match stated_count(windows_for(timer, painting)) {
    some(count) =>
      count == windows_for(timer, painting).size and count <= max(other.size, timer.window_count)
    none => other.size > max_windows
  }
}

// It's none if no timer of this kind could do it, even with `max_windows`.
fn fewest_windows(timer: Timer, painting: Painting) -> List<Stroke>? {
  claim if result is some(windows) { gives(timer, windows, painting) }
  claim every other: List<Stroke> {
    if gives(timer, other, painting) {
      if result is some(windows) { windows.size <= other.size } else { other.size > max_windows }
    }
  }

  options = widest_windows(timer, painting)
  needs = needs_of(timer, painting, options)
  found = cover.fewest(needs, max_windows)
  prove every other: List<Stroke> {
    if gives(timer, other, painting) { not cover.takes_more_than(other.size, needs) }
  } by {
    widening_meets_needs(timer, painting, options, needs, other)
  }

  picked = try found
  windows = picked.map(index => options[index])
  proof picks_give_painting(timer, painting, options, needs, picked, windows)
  windows
}

// Each half hour that isn't idle needs one of the options that cover it.
fn needs_of(timer: Timer, painting: Painting, options: [Stroke]) -> List<cover.Need> {
  claim are_needs(result, timer, painting, options)

  var needs = List<cover.Need>()
  for slot in 0..week_size {
    if painting[slot] != timer.idle_mode { needs.push(covering(options, slot)) }
  }

  needs
}

spec fn are_needs(
  needs: [cover.Need],
  timer: Timer,
  painting: Painting,
  options: [Stroke],
) -> Bool {
  (every need in needs {
    any slot in 0..week_size {
      painting[slot] != timer.idle_mode and need == covering(options, slot)
    }
  })
    and every slot in 0..week_size {
      painting[slot] == timer.idle_mode or needs.has(covering(options, slot))
    }
}

fn covering(options: [Stroke], slot: Slot) -> cover.Need {
  claim every index in result {
    0 <= index < options.size and options[index].period.covers(slot)
  }

  claim every index, option in options { not option.period.covers(slot) or result.has(index) }

  var found = List<Int>()
  for index, option in options {
    if option.period.covers(slot) { found.push(index) }
  }

  found
}

// Takes from each window what the others already do. That may leave an overlap which some other
// choice of windows would have avoided.
fn trimmed(timer: Timer, painting: Painting, take windows: List<Stroke>) -> List<Stroke> {
  proved require gives(timer, windows, painting)
  claim gives(timer, result, painting) and result.size == old windows.size

  for index in 0..windows.size {
    var next = copy windows
    next[index].period = own_part(windows, index) else continue
    if timer.allows_all(next) and timer.reproduces(next, painting) { windows = next }
  }

  windows.sorted_by(window => window.period.start)
}

// The smallest period that has every half hour which only this window covers.
fn own_part(windows: [Stroke], index: Size) -> Period? {
  period = windows[index].period
  var days = [false; 7], first = period.end(), end: Int = period.start
  for day in 0..7 {
    if not period.days[day] { continue }
    for time in period.start..period.end() {
      slot = (day * day_size + time) % week_size
      if windows.count(window => window.period.covers(slot)) > 1 { continue }
      (days[day], first, end) = (true, min(first, time), max(end, time + 1))
    }
  }

  start = min(first, day_size - 1)
  Period { days, start, length: try Length.of(end - start) }
}

// Any setting stays a setting when each of its windows is swapped for a wider option.
proof fn widening_meets_needs(
  timer: Timer,
  painting: Painting,
  options: [Stroke],
  needs: [cover.Need],
  setting: [Stroke],
) {
  require are_needs(needs, timer, painting, options) and gives(timer, setting, painting)
  require every window: Stroke {
    not is_useful(window, timer, painting) or has_wider(options, window)
  }

  claim not cover.takes_more_than(setting.size, needs)

  picked = setting.map(window => wider_option(options, window))
  prove every slot in 0..week_size {
    if painting[slot] != timer.idle_mode {
      any index in covering(options, slot) { picked.has(index) }
    }
  } by {
    if setting.first_where(window => window.period.covers(slot)) is some(window) {
      possible_means_painted(window, timer, painting)
      index = wider_option(options, window)
      wider_covers_more(window.period, options[index].period, slot)
    }
  }
}

spec fn wider_option(options: [Stroke], window: Stroke) -> Int {
  claim if has_wider(options, window) {
    0 <= result < options.size and is_inside(window.period, options[result].period)
  }

  options.find_where(option => is_inside(window.period, option.period)) else 0
}

// Options that meet every need leave no half hour out, and none of them strays from the painting.
proof fn picks_give_painting(
  timer: Timer,
  painting: Painting,
  options: [Stroke],
  needs: [cover.Need],
  picked: [Int],
  windows: [Stroke],
) {
  require are_needs(needs, timer, painting, options) and cover.meets(picked, needs)
  require every window in options { is_possible(window, timer, painting) }
  require every window in windows { options.has(window) }
  require every index in picked { 0 <= index < options.size and windows.has(options[index]) }
  claim gives(timer, windows, painting)

  prove every window in windows {
    every slot in 0..week_size {
      not window.period.covers(slot) or painting[slot] == window.mode
    }
  } by {
    possible_means_painted(window, timer, painting)
  }
}
