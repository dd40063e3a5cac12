import ./battery { Mode }
import ./fixtures { over, plain_timer, stroke }
import ./proposal { fits }

const weekend_timer = Timer { ..plain_timer, day_choice: :week_and_weekend }

// Sets the timer to as many of these as it takes, after bending each to the days and the hours that
// it allows. Times are multiples of `step`, since windows that meet are the hard case.
fn any_setting(timer: Timer, wishes: [Stroke], step: Int) -> List<Stroke> {
  var windows = List<Stroke>()
  for wish in wishes {
    days = match timer.day_choice {
      :every_day => week.every_day
      :week_and_weekend =>
        [week.every_day, week.weekdays, week.weekend][wish.period.days.count(it => it) % 3]
      :any_days => wish.period.days
    }

    start = wish.period.start / step * step
    limit = if timer.can_cross_midnight { day_size } else { day_size - start }
    length = min(wish.period.length.ceil_div(step) * step, limit)
    next = windows + [Stroke { mode: wish.mode, period: Period { days, start, length } }]
    if timer.accepts(next) and timer.reproduces(next, over(timer.idle_mode, next)) {
      windows = next
    }
  }

  windows
}

test "a daily window that the weekend carries on from counts as two" {
  windows = [stroke(:charge, 11, 16, days: week.weekend), stroke(:charge, 47, 11)]
  expect weekend_timer.stretches(over(:supply, windows)).size == 3
  expect windows_for(weekend_timer, over(:supply, windows)) == windows
}

test "Friday night's window may overlap Saturday morning's" {
  windows = [
    stroke(:charge, 0, 16, days: week.weekend),
    stroke(:charge, 44, 12, days: week.weekdays),
  ]
  expect windows_for(weekend_timer, over(:supply, windows)) == windows
}

test "whatever the timer can be set to is read as fitting it" (
  timer: Timer,
  wishes: [Stroke; 16],
  is_coarse: Bool,
) {
  windows = any_setting(timer, wishes, if is_coarse { 6 } else { 1 })
  tight = Timer { ..timer, window_count: max(windows.size, 1) }
  expect fits(tight, over(timer.idle_mode, windows))
}

test "stretches on different days can share the hours that they have in common" {
  // Monday has the first window, Wednesday the second, and Tuesday both.
  windows = [
    stroke(:charge, 2, 6, days: [true, true, false, false, false, false, false]),
    stroke(:charge, 6, 9, days: [false, true, true, false, false, false, false]),
  ]
  timer = Timer { ..plain_timer, day_choice: :any_days }
  expect windows_for(timer, over(:supply, windows)) == windows

  // With room for a window a day, those are easier to follow.
  expect windows_for(Timer { ..timer, window_count: 3 }, over(:supply, windows)).size == 3
}

test "a painting that doesn't fit is still counted in the fewest windows" {
  painting = over(:supply, [stroke(:charge, 47, 11), stroke(:charge, 11, 16, days: week.weekend)])
  timer = Timer { ..weekend_timer, window_count: 1 }
  expect windows_for(timer, painting).size == 2 and not fits(timer, painting)
}

test "the windows give back any painting, whether it fits or not" (
  timer: Timer,
  background: Mode,
  strokes: List<Stroke>,
) {
  painting = over(background, strokes)
  expect over(timer.idle_mode, windows_for(timer, painting)) == painting
}
