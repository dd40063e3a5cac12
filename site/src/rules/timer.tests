import ./fixtures { over, plain_timer, stroke }

// This asks more than `fits` in proposal.stet, which allows any way to choose the windows.
fn accepts_stretches(timer: Timer, painting: Painting) -> Bool {
  timer.accepts(timer.stretches(painting))
}

test "only what differs from the idle mode takes a window" {
  painting = over(:supply, [stroke(:charge, 4, 10)])
  expect plain_timer.stretches(over(:supply, [])).is_empty()
  expect plain_timer.stretches(painting) == [stroke(:charge, 4, 10)]
  expect Timer { ..plain_timer, idle_mode: :hold }.stretches(painting)
    == [stroke(:charge, 4, 10), stroke(:supply, 10, 4)]
}

test "a night is one window, or two if the timer stops at midnight" {
  painting = over(:supply, [stroke(:charge, 47, 11)])
  expect plain_timer.stretches(painting) == [stroke(:charge, 47, 11)]
  expect Timer { ..plain_timer, can_cross_midnight: false }.stretches(painting)
    == [stroke(:charge, 0, 11), stroke(:charge, 47, 0)]
}

test "a mode that lasts all week is one window of a whole day" {
  expect plain_timer.stretches(over(:hold, [])) == [stroke(:hold, 0, 0)]
}

test "one window too many doesn't fit" {
  two = [stroke(:charge, 4, 10), stroke(:hold, 10, 32)]
  expect accepts_stretches(plain_timer, over(:supply, two))
  expect not accepts_stretches(plain_timer, over(:supply, two + [stroke(:hold, 44, 46)]))
}

test "days that differ fit only a timer that can tell them apart" {
  weekdays = over(:supply, [stroke(:charge, 4, 10, days: week.weekdays)])
  tuesday = over(:supply, [stroke(:charge, 4, 10, days: week.only(1))])
  timers = DayChoice.all.map(day_choice => Timer { ..plain_timer, day_choice })
  expect timers.map(timer => accepts_stretches(timer, weekdays)) == [false, true, true]
  expect timers.map(timer => accepts_stretches(timer, tuesday)) == [false, false, true]
}

test "stretches aren't joined at midnight if the timer has no such days" {
  strokes = [stroke(:charge, 0, 10, days: week.weekdays), stroke(:charge, 46, 0)]
  timer = Timer { ..plain_timer, day_choice: :week_and_weekend }
  expect timer.stretches(over(:supply, strokes)) == strokes
}

test "windows that leave out or contradict a half hour don't reproduce the painting" {
  painting = over(:supply, [stroke(:charge, 4, 10)])
  expect not plain_timer.reproduces([stroke(:charge, 4, 9)], painting)
  expect not plain_timer.reproduces([stroke(:charge, 4, 10), stroke(:hold, 9, 10)], painting)
}

test "a painting's windows give it back, and never overlap" (timer: Timer, strokes: List<Stroke>) {
  painting = over(:hold, strokes)
  windows = timer.stretches(painting)
  expect over(timer.idle_mode, windows) == painting
  expect timer.reproduces(windows, painting)
  for slot in 0..week_size {
    expect windows.count(window => window.period.covers(slot)) <= 1
  }
}
