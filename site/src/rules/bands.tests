test "a choice of modes is counted as the windows that its painting takes" (timer: Timer) {
  starts: List<HalfHour> = [0, 5, 6, 30, 47]
  for modes in every_choice(starts.size) {
    windows = timer.stretches(daily(starts, modes))
    expect windows_needed(timer, modes) == windows.size and timer.allows_all(windows)
  }
}
