// What a year costs, and when its painting changes. A list of paintings has one for each season.
import ./home { Home }
import ./ledger
import ./painting { Painting }
import ./plan { Plan }
import ./proposal { weekly_pennies }
import ./season { Calendar, Month }

pub const weeks_in_year = 52

const all_months: List<Month> = List.filled_by(12, month => month)

// `total` is the sum of the twelve months' weekly costs.
pub fn yearly_pennies(total: Int) -> Int {
  claim -6 <= total * 52 - result * 12 < 6

  (total * weeks_in_year + 6).floor_div(12)
}

// Each season's week settles by itself, so a month's cost only depends on its own season.
pub spec fn total_of_months(plan: Plan, paintings: [Painting]) -> Int {
  plan.calendar.sum(place => weekly_pennies(plan.home(place), paintings[place]))
}

pub spec fn is_cost(plan: Plan, paintings: [Painting], pennies: Int) -> Bool {
  -6 <= total_of_months(plan, paintings) * 52 - pennies * 12 < 6
}

pub fn cost(plan: Plan, paintings: [Painting]) -> Int {
  require paintings.size == plan.seasons.size
  claim is_cost(plan, paintings, result)

  weekly =
    List.filled_by(paintings.size, place => weekly_pennies(plan.home(place), paintings[place]))
  yearly_pennies(plan.calendar.sum(place => weekly[place]))
}

pub fn cost_without_battery(plan: Plan) -> Int {
  spec total = plan.calendar.sum(place => week_without_battery(plan.home(place)))
  claim -6 <= total * 52 - result * 12 < 6

  weekly = List.filled_by(plan.seasons.size, place => week_without_battery(plan.home(place)))
  yearly_pennies(plan.calendar.sum(place => weekly[place]))
}

fn week_without_battery(home: Home) -> Int {
  claim never panics

  ledger.pennies(ledger.without_battery(home).cost)
}

// A month's painting differs from the month before's. December comes before January.
pub spec fn is_change(calendar: Calendar, paintings: [Painting], month: Month) -> Bool {
  paintings[calendar[month]] != paintings[calendar[if month == 0 { 11 } else { month - 1 }]]
}

pub spec fn changes_in(calendar: Calendar, paintings: [Painting]) -> Int {
  all_months.count(month => is_change(calendar, paintings, month))
}

pub fn change_months(calendar: Calendar, paintings: [Painting]) -> List<Month> {
  require calendar.all(place => place < paintings.size)
  claim result == all_months.filter(month => is_change(calendar, paintings, month))

  all_months.filter(month => paintings[calendar[month]] != paintings[calendar[(month + 11) % 12]])
}

pub fn count_changes(calendar: Calendar, paintings: [Painting]) -> Int {
  require calendar.all(place => place < paintings.size)
  claim result == changes_in(calendar, paintings)

  change_months(calendar, paintings).size
}

// Seasons that share a painting in `before` also share one in `after`.
pub proof fn sharing_adds_no_changes(calendar: Calendar, before: [Painting], after: [Painting]) {
  require before.size == after.size and every place in calendar { place < before.size }
  require every one in 0..before.size {
    every other in 0..before.size { before[one] != before[other] or after[one] == after[other] }
  }

  claim changes_in(calendar, after) <= changes_in(calendar, before)
}

expect [0, 1, 2, -1, -2].map(yearly_pennies) == [0, 4, 9, -4, -9]
