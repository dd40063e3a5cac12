// Picks the cheapest schedule of each kind from the paintings that are known.
import ./drafts { Draft, all_drafts, are_enough, is_made_from }
import ./home { Home }
import ./painting { Painting, Stroke }
import ./plan { Plan }
import ./proposal { fits, propose, weekly_pennies }
import ./season { Calendar, Month, Place }
import ./setting { windows_for }
import ./timer { Timer }
import ./year { changes_in, count_changes, total_of_months }

pub table Kind | label: Str            | most_changes: Int {
  once         | "Set it once"         | 0
  twice        | "Twice a year"        | 2
  freely       | "As often as it pays" | 12
}

pub type Schedule {
  pub readonly kind: Kind,
  pub readonly timer: Timer,
  pub readonly calendar: Calendar,
  // One for each season.
  pub readonly paintings: List<Painting>,
  pub readonly pennies: Int,
}
  // It fits the timer in every month, and never changes more often than it says.
  claim every place in @calendar { place < @paintings.size and fits(@timer, @paintings[place]) }
  claim changes_in(@calendar, @paintings) <= @kind.most_changes

// The windows to set on the first of a month, or for all year if `from` is none.
pub data Setting { from: Month?, windows: List<Stroke> }

// One for each change, from January on, or just one if there are no changes.
pub fn Schedule.settings(self) -> List<Setting> {
  spec changes = year.change_months(@calendar, @paintings)
  claim result.size == max(changes.size, 1)
  claim every index, setting in result {
    setting.from == changes.get(index)
      and @timer.accepts(setting.windows)
      and @timer.reproduces(setting.windows, @paintings[@calendar[setting.from else 0]])
  }

  months = year.change_months(@calendar, @paintings)
  if months.is_empty() { return [Setting { from: none, windows: @windows_in(0) }] }
  months.map(month => Setting { from: month, windows: @windows_in(month) })
}

fn Schedule.windows_in(self, month: Month) -> List<Stroke> {
  claim @timer.accepts(result) and @timer.reproduces(result, @paintings[@calendar[month]])

  windows_for(@timer, @paintings[@calendar[month]])
}

spec fn qualifies(plan: Plan, known: [Painting], kind: Kind, paintings: [Painting]) -> Bool {
  is_made_from(plan, known, paintings) and changes_in(plan.calendar, paintings) <= kind.most_changes
}

spec fn is_cheapest(plan: Plan, known: [Painting], schedule: Schedule) -> Bool {
  own = plan.paintings()
  changes = changes_in(plan.calendar, schedule.paintings)

  // It's for this plan, and its cost is that of its paintings.
  schedule.timer == plan.timer
    and schedule.calendar == plan.calendar
    and qualifies(plan, known, schedule.kind, schedule.paintings)
    and year.is_cost(plan, schedule.paintings, schedule.pennies)
    // Her paintings only lose to something cheaper.
    and (schedule.paintings == own
      or not qualifies(plan, known, schedule.kind, own)
      or total_of_months(plan, schedule.paintings) < total_of_months(plan, own))
    // Nothing else is cheaper, or as cheap with fewer changes.
    and every other: List<Painting> {
      if qualifies(plan, known, schedule.kind, other) {
        saving = total_of_months(plan, other) - total_of_months(plan, schedule.paintings)
        saving > 0
          or (saving == 0
            and (schedule.paintings == own or changes <= changes_in(plan.calendar, other)))
      }
    }
}

// Her paintings, what the search found, and setting no windows at all, which always fits.
fn known_paintings(plan: Plan, found: [Painting]) -> List<Painting> {
  claim every season in plan.seasons { result.has(season.painting) }
  claim every each in found { result.has(each) }
  claim result.has(painting.filled(plan.timer.idle_mode))

  plan.paintings() + found + [painting.filled(plan.timer.idle_mode)]
}

// One schedule of each kind, in the order of `Kind`.
pub fn cheapest_schedules(plan: Plan, found: [Painting]) -> List<Schedule> {
  claim result.size == 3
  claim result[0].kind == :once and result[1].kind == :twice and result[2].kind == :freely
  claim every each in result { is_cheapest(plan, known_paintings(plan, found), each) }

  // Allowing more changes never costs more.
  claim result[0].pennies >= result[1].pennies >= result[2].pennies

  known = known_paintings(plan, found)
  drafts = all_drafts(plan, known)
  [
    choose(plan, known, drafts, :once),
    choose(plan, known, drafts, :twice),
    choose(plan, known, drafts, :freely),
  ]
}

// What a season's proposal is chosen from, besides her painting. `search` is that season's own.
pub fn proposal_choices(search: [Painting], schedules: [Schedule]) -> List<Painting> {
  claim every each in search { result.has(each) }
  claim every schedule in schedules {
    every each in schedule.paintings { result.has(each) }
  }

  claim every each in result {
    search.has(each) or any schedule in schedules { schedule.paintings.has(each) }
  }

  // Each choice is priced again at every move of a stroke, and the schedules share many.
  Set.of(search + schedules.flat_map(schedule => schedule.paintings)).keys()
}

// Whichever season is on show, no painting that a schedule lists is cheaper than its proposal.
pub proof fn no_listed_painting_is_cheaper(
  home: Home,
  own: Painting,
  search: [Painting],
  schedules: [Schedule],
  schedule: Schedule,
  month: Month,
) {
  require schedules.has(schedule)

  spec listed = schedule.paintings[schedule.calendar[month]]
  claim if proposal_choices(search, schedules) returns choices {
    if propose(home, schedule.timer, own, choices) returns proposed {
      weekly_pennies(home, proposed.painting) <= weekly_pennies(home, listed)
    }
  }

  prove fits(schedule.timer, listed)
}

// A season's proposal is known and fits, given that `found` has what the season's search found.
// That holds before the schedules have come, and after.
pub proof fn proposal_can_be_used(
  plan: Plan,
  found: [Painting],
  place: Place,
  search: [Painting],
  schedules: [Schedule],
) {
  require place < plan.seasons.size and every each in search { found.has(each) }
  require every each in schedules {
    is_made_from(plan, known_paintings(plan, found), each.paintings)
  }

  spec own = plan.seasons[place].painting
  claim if proposal_choices(search, schedules) returns choices {
    if propose(plan.home(place), plan.timer, own, choices) returns proposed {
      fits(plan.timer, proposed.painting)
        and if known_paintings(plan, found) returns known { known.has(proposed.painting) }
    }
  }
}

// She can't do better by mixing her own paintings and the proposals, or any others that are known.
pub proof fn no_mix_by_hand_is_cheaper(plan: Plan, found: [Painting], mix: List<Painting>) {
  require mix.size == plan.seasons.size
  require every each in mix {
    known_paintings(plan, found).has(each) and fits(plan.timer, each)
  }

  claim every schedule in cheapest_schedules(plan, found) {
    changes_in(plan.calendar, mix) > schedule.kind.most_changes
      or total_of_months(plan, schedule.paintings) <= total_of_months(plan, mix)
  }

  prove is_made_from(plan, known_paintings(plan, found), mix)
}

fn choose(plan: Plan, known: [Painting], drafts: [Draft], kind: Kind) -> Schedule {
  proved require are_enough(plan, known, drafts)
  proved require every each in plan.paintings() { known.has(each) }
  claim result.kind == kind and is_cheapest(plan, known, result)

  best = drafts
      .filter(draft => draft.changes <= kind.most_changes)
      .min_by(draft => (draft.total, draft.changes))
    else panic("one group of all the seasons has no changes")
  pennies = year.yearly_pennies(best.total)

  own = plan.paintings()
  is_hers = count_changes(plan.calendar, own) <= kind.most_changes
    and year.cost(plan, own) == pennies
    and own.all(painting => fits(plan.timer, painting))
  paintings = if is_hers { own } else { best.paintings }
  Schedule { kind, timer: plan.timer, calendar: plan.calendar, paintings, pennies }
}
