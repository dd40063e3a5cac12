import ../wording
import ./fixtures { stroke }

fn when(windows: [Stroke]) -> Text? { first_overlap(windows).map(wording.overlap) }

fn marks(windows: [Stroke]) -> List<Bool> {
  List.filled_by(windows.size, index => overlaps_another(windows, index))
}

test "the earliest overlap is given, and only the windows that have one are marked" {
  windows = [
    stroke(:charge, 2, 8, days: week.weekend),
    stroke(:hold, 8, 20),
    stroke(:charge, 30, 40, days: week.only(1)),
    stroke(:charge, 0, 3, days: week.only(5)),
    stroke(:charge, 35, 44, days: week.weekdays),
  ]
  expect when(windows) == "Tuesday 17:30–20:00"
    and marks(windows) == [true, false, true, true, true]
}

test "an overlap can pass midnight, but the week begins on Monday" {
  for (day, expected) in [(4, "Friday 23:00–02:00"), (6, "Monday 00:00–02:00")] {
    expect when([stroke(:charge, 44, 4), stroke(:charge, 46, 6, days: week.only(day))]) == expected
  }

  expect when([stroke(:charge, 44, 0), stroke(:charge, 46, 6, days: week.only(6))])
    == "Sunday 23:00–24:00"
}

test "an overlap that lasts more than a day says on which day it ends" {
  expect when([stroke(:hold, 0, 0), stroke(:hold, 0, 0, days: week.only(2))])
    == "Wednesday 00:00–24:00"
  expect when([stroke(:hold, 0, 0), stroke(:hold, 0, 0, days: week.weekend)])
    == "Saturday 00:00–Sunday 24:00"
}

test "a window doesn't overlap itself" {
  expect when([]) is none and when([stroke(:hold, 10, 10)]) is none
}
