import random
import ./fixtures { add_sunny_season, one_season, over, search_year, stroke, two_seasons }
import ./proposal { weekly_pennies }

// Each kind's cost and number of changes.
fn summary(plan: Plan) -> List<(Int, Int)> {
  cheapest_schedules(plan, search_year(plan))
    .map(each => (each.pennies, count_changes(plan.calendar, each.paintings)))
}

test "a second setting pays, and a third season makes four changes pay" {
  var plan = two_seasons()
  expect summary(plan) == [(134_073, 0), (124_973, 2), (124_973, 2)]
  add_sunny_season(edit plan, "Spring and autumn", [3, 4, 5, 9, 10, 11], 800)
  expect summary(plan) == [(120_120, 0), (114_478, 2), (111_748, 4)]
}

test "a summer in two parts takes four changes, or none" {
  var plan = two_seasons()
  plan.move_months([0, 0, 0, 0, 1, 1, 0, 1, 1, 1, 0, 0])
  expect summary(plan) == [(134_073, 0), (134_073, 0), (124_973, 4)]
}

test "of equal costs her paintings win, and otherwise fewer changes do" {
  var plan = one_season()
  add_sunny_season(edit plan, "Twin", [6], 0)
  plan.set_painting(0, over(:supply, [stroke(:charge, 1, 32)]))
  expect summary(plan) == [(149_240, 0); 3]
  plan.set_painting(1, over(:supply, [stroke(:charge, 2, 32)]))
  expect summary(plan) == [(149_240, 0), (149_240, 2), (149_240, 2)]
  expect cheapest_schedules(plan, [])[1].paintings == plan.paintings()
}

test "with nothing that fits, the timer is left with no windows" {
  var plan = two_seasons()
  misfit = over(:supply, [stroke(:charge, 0, 8), stroke(:hold, 8, 32)])
  for place in 0..2 { plan.set_painting(place, misfit) }
  expect cheapest_schedules(plan, [misfit]).all(each => each.paintings == [over(:supply, []); 2])
}

// So few paintings and homes make for many ties. The last painting doesn't fit.
const paintings: List<Painting> = [
  over(:supply, []),
  over(:supply, [stroke(:charge, 0, 32)]),
  over(:supply, [stroke(:charge, 2, 32)]),
  over(:supply, [stroke(:charge, 0, 10)]),
  over(:supply, [stroke(:charge, 27, 32)]),
  over(:supply, [stroke(:charge, 0, 8), stroke(:hold, 30, 32)]),
]

fn drawn_plan(seed: u32) -> Plan {
  var rng = random.new(seed), plan = one_season()
  for place in 1..2 + rng.below(3) {
    add_sunny_season(edit plan, "Season {place}", [place], [0, 800, 1500][rng.below(3)])
  }

  // Mostly in long runs, as real seasons are.
  var calendar = copy plan.calendar
  for month in 4..12 {
    calendar[month] = if rng.below(6) == 0 {
      rng.below(plan.seasons.size)
    } else {
      calendar[month - 1]
    }
  }

  plan.move_months(calendar)
  for place in 0..plan.seasons.size {
    plan.set_painting(place, paintings[rng.below(paintings.size)])
  }

  plan
}

// A year's cost and changes, worked out afresh from README.md's rules. The paintings are given by
// their places in `paintings`.
fn cost_and_changes(plan: Plan, weekly: [List<Int>], picks: [Int]) -> (Int, Int) {
  var total = 0, changes = 0, before = picks[plan.calendar[11]]
  for place in plan.calendar {
    total += weekly[place][picks[place]]
    if picks[place] != before { changes += 1 }
    before = picks[place]
  }

  ((F64(total) * 52.0 / 12.0).round().to_int() else panic("it's small"), changes)
}

test "each schedule is the best of every way to give the seasons their paintings" (seed: u32) {
  plan = drawn_plan(seed)
  weekly = plan.homes().map(home => paintings.map(painting => weekly_pennies(home, painting)))
  var every_way: List<List<Int>> = [[]]
  for _ in plan.seasons {
    every_way = every_way.flat_map(picks => List.filled_by(5, pick => picks + [pick]))
  }

  own = plan.paintings().filter_map(painting => paintings.find(painting)).map(it => Int(it))
  for index, schedule in cheapest_schedules(plan, paintings) {
    allowed =
      every_way.filter(picks => cost_and_changes(plan, weekly, picks).1 <= [0, 2, 12][index])
    best = allowed.map(picks => cost_and_changes(plan, weekly, picks)).min() else panic("none")
    picks = schedule.paintings.filter_map(painting => paintings.find(painting)).map(it => Int(it))
    expect schedule.pennies == best.0 and allowed.has(picks)
    if allowed.has(own) and cost_and_changes(plan, weekly, own).0 == best.0 {
      expect picks == own
    } else {
      expect cost_and_changes(plan, weekly, picks) == best
    }
  }
}
