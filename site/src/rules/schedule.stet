// Picks the cheapest schedule of each kind from the paintings that are known.
//
// Trying every painting in every season would be too slow. But a schedule's changes only depend on
// which seasons share a painting. So this tries each way of grouping the seasons, and gives each
// group the painting that's cheapest for it.
import ./painting { Painting, Stroke }
import ./plan { Plan }
import ./proposal { fits, weekly_pennies }
import ./season { Calendar, Month, Place, max_seasons }
import ./setting { windows_for }
import ./timer { Timer }
import ./year { count_changes, total_of_months }

pub table Kind | label: Str            | most_changes: Int {
  once         | "Set it once"         | 0
  twice        | "Twice a year"        | 2
  freely       | "As often as it pays" | 12
}

pub type Schedule {
  pub readonly kind: Kind,
  pub readonly timer: Timer,
  pub readonly calendar: Calendar,
  // One for each season.
  pub readonly paintings: List<Painting>,
  pub readonly pennies: Int,
}
  // It fits the timer in every month, and never changes more often than it says.
  claim every place in @calendar { place < @paintings.size and fits(@timer, @paintings[place]) }
  claim count_changes(@calendar, @paintings) <= @kind.most_changes

// The windows to set on the first of a month, or for all year if `from` is none.
pub data Setting { from: Month?, windows: List<Stroke> }

// One for each change, from January on, or just one if there are no changes.
pub fn Schedule.settings(self) -> List<Setting> {
  months = year.change_months(@calendar, @paintings)
  if months.is_empty() { return [Setting { from: none, windows: @windows_in(0) }] }
  months.map(month => Setting { from: month, windows: @windows_in(month) })
}

fn Schedule.windows_in(self, month: Month) -> List<Stroke> {
  claim @timer.accepts(result) and @timer.reproduces(result, @paintings[@calendar[month]])

  windows_for(@timer, @paintings[@calendar[month]])
}

// Whether `paintings` is a schedule of this kind, which only uses paintings that are known and fit.
pub spec fn qualifies(plan: Plan, known: [Painting], kind: Kind, paintings: [Painting]) -> Bool {
  paintings.size == plan.seasons.size
    and (every each in paintings { known.has(each) and fits(plan.timer, each) })
    and count_changes(plan.calendar, paintings) <= kind.most_changes
}

// Her paintings, what the search found, and setting no windows at all, which always fits.
pub fn known_paintings(plan: Plan, found: [Painting]) -> List<Painting> {
  plan.paintings() + found + [painting.filled(plan.timer.idle_mode)]
}

// One schedule of each kind, in the order of `Kind`.
pub fn cheapest_schedules(plan: Plan, found: [Painting]) -> List<Schedule> {
  options = priced_options(plan, known_paintings(plan, found))
  drafts = groupings().map(leaders => draft_for(plan, options, leaders))
  Kind.all.map(kind => choose(plan, drafts, kind))
}

// A painting that fits, and the part of the twelve months' total that it would be in each season.
data Option { painting: Painting, parts: [Int; max_seasons] }

fn priced_options(plan: Plan, known: [Painting]) -> List<Option> {
  var options = List<Option>()
  for painting in known {
    if options.any(option => option.painting == painting) or not fits(plan.timer, painting) {
      continue
    }

    parts = [
      part(plan, painting, 0),
      part(plan, painting, 1),
      part(plan, painting, 2),
      part(plan, painting, 3),
    ]
    options.push(Option { painting, parts })
  }

  options
}

fn part(plan: Plan, painting: Painting, place: Place) -> Int {
  if place >= plan.seasons.size { return 0 }
  weekly = weekly_pennies(plan.home(place), painting)
  plan.calendar.sum(owner => if owner == place { weekly } else { 0 })
}

// For each season, the place of the first season in its group.
type Leaders = [Place; max_seasons]

fn groupings() -> List<Leaders> {
  List.filled_by(24, index => [0, index % 2, index / 2 % 3, index / 6])
}

data Draft { paintings: List<Painting>, total: Int }

fn draft_for(plan: Plan, options: [Option], leaders: Leaders) -> Draft {
  picks =
    List.filled_by(max_seasons, place => best_for_group(plan, options, leaders, leaders[place]))
  Draft {
    paintings: List.filled_by(plan.seasons.size, place => options[picks[place]].painting),
    total: options[picks[0]].parts[0]
      + options[picks[1]].parts[1]
      + options[picks[2]].parts[2]
      + options[picks[3]].parts[3],
  }
}

// Of paintings that cost the same, the group keeps the leader's own.
fn best_for_group(plan: Plan, options: [Option], leaders: Leaders, leader: Place) -> Size {
  var best =
    options.find_where(option => plan.seasons.get(leader)?.painting == option.painting) else 0
  for index, option in options {
    if option.for_group(leaders, leader) < options[best].for_group(leaders, leader) { best = index }
  }

  best
}

fn Option.for_group(self, leaders: Leaders, leader: Place) -> Int {
  (if leaders[0] == leader { @parts[0] } else { 0 })
    + (if leaders[1] == leader { @parts[1] } else { 0 })
    + (if leaders[2] == leader { @parts[2] } else { 0 })
    + (if leaders[3] == leader { @parts[3] } else { 0 })
}

fn choose(plan: Plan, drafts: [Draft], kind: Kind) -> Schedule {
  best = drafts
      .filter(draft => count_changes(plan.calendar, draft.paintings) <= kind.most_changes)
      .min_by(draft => (draft.total, count_changes(plan.calendar, draft.paintings)))
    else panic("one group of all the seasons has no changes")
  pennies = year.yearly_pennies(best.total)

  own = plan.paintings()
  is_hers = count_changes(plan.calendar, own) <= kind.most_changes
    and year.cost(plan, own) == pennies
    and own.all(painting => fits(plan.timer, painting))
  paintings = if is_hers { own } else { best.paintings }
  Schedule { kind, timer: plan.timer, calendar: plan.calendar, paintings, pennies }
}
