// What a year costs, and when its painting changes. A list of paintings has one for each season.
import ./ledger
import ./painting { Painting }
import ./plan { Plan }
import ./proposal { weekly_pennies }
import ./season { Calendar, Month }

pub const weeks_in_year = 52

const all_months: List<Month> = List.filled_by(12, month => month)

// `total` is the sum of the twelve months' weekly costs.
pub fn yearly_pennies(total: Int) -> Int {
  claim -6 <= total * 52 - result * 12 < 6

  (total * weeks_in_year + 6).floor_div(12)
}

// Each season's week settles by itself, so a month's cost only depends on its own season.
pub spec fn total_of_months(plan: Plan, paintings: [Painting]) -> Int {
  plan.calendar.sum(place => weekly_pennies(plan.home(place), paintings[place]))
}

pub fn cost(plan: Plan, paintings: [Painting]) -> Int {
  require paintings.size == plan.seasons.size
  claim -6 <= total_of_months(plan, paintings) * 52 - result * 12 < 6

  weekly =
    List.filled_by(paintings.size, place => weekly_pennies(plan.home(place), paintings[place]))
  yearly_pennies(plan.calendar.sum(place => weekly[place]))
}

pub fn cost_without_battery(plan: Plan) -> Int {
  spec total =
    plan.calendar.sum(place => ledger.pennies(ledger.without_battery(plan.home(place)).cost))
  claim -6 <= total * 52 - result * 12 < 6

  weekly = plan.homes().map(home => ledger.pennies(ledger.without_battery(home).cost))
  yearly_pennies(plan.calendar.sum(place => weekly[place]))
}

// The months whose painting differs from the month before's. December comes before January.
pub fn change_months(calendar: Calendar, paintings: [Painting]) -> List<Month> {
  all_months.filter(month => paintings[calendar[month]] != paintings[calendar[(month + 11) % 12]])
}

pub fn count_changes(calendar: Calendar, paintings: [Painting]) -> Int {
  change_months(calendar, paintings).size
}

expect [0, 1, 2, -1, -2].map(yearly_pennies) == [0, 4, 9, -4, -9]
