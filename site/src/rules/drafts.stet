// Narrows all the ways to give the seasons their paintings down to a few that are worth comparing.
//
// Trying every painting in every season would be too slow. But a schedule's changes only depend on
// which seasons share a painting. So this tries each way of grouping the seasons, and gives each
// group the painting that's cheapest for it.
import ./painting { Painting }
import ./plan { Plan }
import ./proposal { fits, weekly_pennies }
import ./season { Place, max_seasons }
import ./year { changes_in, count_changes, total_of_months }

// Whether each season has a painting that's known and fits.
pub spec fn is_made_from(plan: Plan, known: [Painting], paintings: [Painting]) -> Bool {
  paintings.size == plan.seasons.size
    and every each in paintings { known.has(each) and fits(plan.timer, each) }
}

// A painting for each season, with the sum of the months' weekly costs and the number of changes.
pub data Draft { paintings: List<Painting>, total: Int, changes: Int }

spec fn Draft.is_right(self, plan: Plan) -> Bool {
  @total == total_of_months(plan, @paintings) and @changes == changes_in(plan.calendar, @paintings)
}

spec fn Draft.is_as_good_as(self, plan: Plan, other: [Painting]) -> Bool {
  @total <= total_of_months(plan, other) and @changes <= changes_in(plan.calendar, other)
}

// Whatever else could be made from the known paintings, one of the drafts is as good.
pub spec fn are_enough(plan: Plan, known: [Painting], drafts: [Draft]) -> Bool {
  (every draft in drafts {
    is_made_from(plan, known, draft.paintings) and draft.is_right(plan)
  })
    and every other: List<Painting> {
      not is_made_from(plan, known, other)
        or any draft in drafts { draft.is_as_good_as(plan, other) }
    }
}

pub fn all_drafts(plan: Plan, known: [Painting]) -> List<Draft> {
  claim are_enough(plan, known, result)

  options = priced_options(plan, known)
  drafts = List.filled_by(grouping_count, index => draft_for(plan, options, grouping(index)))
  prove every other: List<Painting> {
    if is_made_from(plan, known, other) {
      any draft in drafts { draft.is_as_good_as(plan, other) }
    }
  } by {
    prove is_among(plan, options, other)
    prove drafts[grouping_of(other)].is_as_good_as(plan, other)
  }

  drafts
}

// For each season, the place of the first season in its group.
type Leaders = [Place; max_seasons]

// A season's leader is itself or one before it, which makes 1 × 2 × 3 × 4 ways.
const grouping_count = 24

fn grouping(index: Int) -> Leaders {
  require 0 <= index < grouping_count

  [0, index % 2, index / 2 % 3, index / 6]
}

// Whether the groups are just the seasons that share a painting.
spec fn groups_alike(leaders: Leaders, paintings: [Painting]) -> Bool {
  (every place in 0..max_seasons { leaders[place] <= place })
    and paintings.size <= max_seasons
    and every one in 0..paintings.size {
      paintings[leaders[one]] == paintings[one] and every other in 0..paintings.size {
        paintings[one] != paintings[other] or leaders[one] == leaders[other]
      }
    }
}

spec fn grouping_of(paintings: [Painting]) -> Int {
  require paintings.size <= max_seasons
  claim 0 <= result < grouping_count and groups_alike(grouping(result), paintings)

  first_alike(paintings, 1) + 2 * first_alike(paintings, 2) + 6 * first_alike(paintings, 3)
}

spec fn first_alike(paintings: [Painting], place: Place) -> Int {
  if place >= paintings.size or paintings[0] == paintings[place] { return 0 }
  if paintings[1] == paintings[place] {
    1
  } else if paintings[2] == paintings[place] {
    2
  } else {
    3
  }
}

fn draft_for(plan: Plan, options: [Option], leaders: Leaders) -> Draft {
  proved require are_priced(plan, options)
  claim is_among(plan, options, result.paintings) and result.is_right(plan)
  claim every other: List<Painting> {
    if is_among(plan, options, other) and groups_alike(leaders, other) {
      result.is_as_good_as(plan, other)
    }
  }

  by_group = List.filled_by(max_seasons, leader => best_for_group(plan, options, leaders, leader))
  picks = List.filled_by(max_seasons, place => by_group[leaders[place]])
  paintings = List.filled_by(plan.seasons.size, place => options[picks[place]].painting)
  total = options[picks[0]].parts[0]
    + options[picks[1]].parts[1]
    + options[picks[2]].parts[2]
    + options[picks[3]].parts[3]
  proof total_is_its_parts(plan, paintings)
  prove every other: List<Painting> {
    if is_among(plan, options, other) and groups_alike(leaders, other) {
      total <= total_of_months(plan, other)
        and changes_in(plan.calendar, paintings) <= changes_in(plan.calendar, other)
    }
  } by {
    total_is_its_parts(plan, other)
    is_best_for_group(plan, options, leaders, other, 0, by_group[0])
    is_best_for_group(plan, options, leaders, other, 1, by_group[1])
    is_best_for_group(plan, options, leaders, other, 2, by_group[2])

    // The prover doesn't need this one, but the argument is the same for all four groups.
    is_best_for_group(plan, options, leaders, other, 3, by_group[3])
    year.sharing_adds_no_changes(plan.calendar, other, paintings)
  }

  Draft { paintings, total, changes: count_changes(plan.calendar, paintings) }
}

// Of paintings that cost the same, the group keeps its leader's own.
fn best_for_group(plan: Plan, options: [Option], leaders: Leaders, leader: Place) -> Size {
  require options.size > 0
  claim is_least(options, leaders, leader, result)

  var best =
    options.find_where(option => plan.seasons.get(leader)?.painting == option.painting) else 0
  for index, option in options {
    if in_group(option.parts, leaders, leader) < in_group(options[best].parts, leaders, leader) {
      best = index
    }
  }

  best
}

spec fn is_least(options: [Option], leaders: Leaders, leader: Place, best: Int) -> Bool {
  0 <= best < options.size and every option in options {
    in_group(options[best].parts, leaders, leader) <= in_group(option.parts, leaders, leader)
  }
}

fn in_group(parts: Parts, leaders: Leaders, leader: Place) -> Int {
  (if leaders[0] == leader { parts[0] } else { 0 })
    + (if leaders[1] == leader { parts[1] } else { 0 })
    + (if leaders[2] == leader { parts[2] } else { 0 })
    + (if leaders[3] == leader { parts[3] } else { 0 })
}

// The group shares one of the options in `other` too, so it can't do better there.
proof fn is_best_for_group(
  plan: Plan,
  options: [Option],
  leaders: Leaders,
  other: [Painting],
  leader: Place,
  best: Int,
) {
  require are_priced(plan, options) and is_least(options, leaders, leader, best)
  require is_among(plan, options, other) and groups_alike(leaders, other)
  claim in_group(options[best].parts, leaders, leader)
    <= (if leaders[0] == leader { part_in(plan, other, 0) } else { 0 })
      + (if leaders[1] == leader { part_in(plan, other, 1) } else { 0 })
      + (if leaders[2] == leader { part_in(plan, other, 2) } else { 0 })
      + (if leaders[3] == leader { part_in(plan, other, 3) } else { 0 })

  if leader < other.size
      and options.first_where(it => it.painting == other[leader]) is some(shared) {
    prove in_group(options[best].parts, leaders, leader) <= in_group(shared.parts, leaders, leader)
  }
}

// What each season would add to the twelve months' total.
type Parts = [Int; max_seasons]

data Option { painting: Painting, parts: Parts }

spec fn are_priced(plan: Plan, options: [Option]) -> Bool {
  every option in options {
    every place in 0..max_seasons {
      option.parts[place] == exact_part(plan, option.painting, place)
    }
  }
}

spec fn is_among(plan: Plan, options: [Option], paintings: [Painting]) -> Bool {
  paintings.size == plan.seasons.size and every each in paintings {
    any option in options { option.painting == each }
  }
}

// The known paintings that fit, once each.
fn priced_options(plan: Plan, known: [Painting]) -> List<Option> {
  claim are_priced(plan, result)
  claim every option in result {
    known.has(option.painting) and fits(plan.timer, option.painting)
  }

  claim every each in known {
    not fits(plan.timer, each) or any option in result { option.painting == each }
  }

  var options = List<Option>()
  for painting in known {
    invariant are_priced(plan, options)
    invariant every option in options {
      known.has(option.painting) and fits(plan.timer, option.painting)
    }

    if options.any(option => option.painting == painting) { continue }
    if not fits(plan.timer, painting) { continue }
    parts = [
      part(plan, painting, 0),
      part(plan, painting, 1),
      part(plan, painting, 2),
      part(plan, painting, 3),
    ]
    options.push(Option { painting, parts })
  }

  options
}

fn part(plan: Plan, painting: Painting, place: Place) -> Int {
  claim result == exact_part(plan, painting, place)

  if place >= plan.seasons.size { return 0 }
  plan.calendar.count(owner => owner == place) * weekly_pennies(plan.home(place), painting)
}

spec fn exact_part(plan: Plan, painting: Painting, place: Place) -> Int {
  opaque

  claim place < plan.seasons.size or result == 0

  if place >= plan.seasons.size { return 0 }
  months_in(plan.calendar, place) * weekly_pennies(plan.home(place), painting)
}

spec fn part_in(plan: Plan, paintings: [Painting], place: Place) -> Int {
  if place < paintings.size { exact_part(plan, paintings[place], place) } else { 0 }
}

proof fn total_is_its_parts(plan: Plan, paintings: [Painting]) {
  require paintings.size == plan.seasons.size
  claim total_of_months(plan, paintings)
    == part_in(plan, paintings, 0)
      + part_in(plan, paintings, 1)
      + part_in(plan, paintings, 2)
      + part_in(plan, paintings, 3)

  weekly = [
    weekly_in(plan, paintings, 0),
    weekly_in(plan, paintings, 1),
    weekly_in(plan, paintings, 2),
    weekly_in(plan, paintings, 3),
  ]
  splits_by_season(plan.calendar, weekly)
}

spec fn weekly_in(plan: Plan, paintings: [Painting], place: Place) -> Int {
  if place < paintings.size { weekly_pennies(plan.home(place), paintings[place]) } else { 0 }
}

proof fn splits_by_season(calendar: [Place], weekly: [Int]) {
  require weekly.size == max_seasons
  claim calendar.sum(place => weekly[place])
    == months_in(calendar, 0) * weekly[0]
      + months_in(calendar, 1) * weekly[1]
      + months_in(calendar, 2) * weekly[2]
      + months_in(calendar, 3) * weekly[3]

  if calendar.size > 0 { splits_by_season(calendar[..calendar.size - 1], weekly) }
}

spec fn months_in(calendar: [Place], place: Place) -> Int {
  calendar.count(owner => owner == place)
}
