import ./fixtures { over, plain_home, plain_timer, stroke }
import ./search

const night_only = over(:supply, [stroke(:charge, 0, 8)])
const night_and_hold = over(:supply, [stroke(:charge, 0, 8), stroke(:hold, 8, 32)])

test "a cheaper painting is proposed, with its windows" {
  proposal = propose(plain_home(), plain_timer, night_only, [night_and_hold])
  expect proposal.windows == [stroke(:charge, 0, 8), stroke(:hold, 8, 32)]
  expect weekly_pennies(plain_home(), proposal.painting) == 7 * 410
}

test "a painting with too many windows is passed over, however cheap and whoever's it is" {
  timer = Timer { ..plain_timer, window_count: 1 }
  expect propose(plain_home(), timer, night_only, [night_and_hold]).painting == night_only
  expect propose(plain_home(), timer, night_and_hold, [night_only]).painting == night_only
  expect propose(plain_home(), timer, night_and_hold, []).windows.is_empty()
}

test "her own painting wins a tie" {
  own = over(:supply, [stroke(:charge, 1, 7), stroke(:hold, 7, 32)])
  expect propose(plain_home(), plain_timer, own, [night_and_hold]).painting == own
}

test "once a proposal is taken it fits the timer, and nothing else is proposed" (
  day_choice: timer.DayChoice,
  can_cross_midnight: Bool,
  idle_mode: timer.IdleMode,
) {
  timer = Timer { window_count: 2, day_choice, can_cross_midnight, idle_mode }
  found = search.cheapest_paintings(plain_home(), timer)
  taken = propose(plain_home(), timer, night_only, found).painting
  expect fits(timer, taken)
  expect propose(plain_home(), timer, taken, found).painting == taken
}
