// Finds paintings to make schedules from: those that suit each season, and the one that best suits
// each group of seasons. It goes a search at a time, so that the page can get on in between.
import ./painting { Painting }
import ./plan { Plan }
import ./pricer { Share }
import ./search { cheapest_paintings, cheapest_shared }
import ./timer { Timer }

// All that the search depends on, which leaves out her paintings and the seasons' names.
pub data Question { shares: List<Share>, timer: Timer }

pub fn Question.new(plan: Plan) -> Question {
  shares = List.filled_by(plan.seasons.size, place => Share {
    home: plan.home(place),
    months: plan.calendar.count(owner => owner == place),
  })

  Question { shares, timer: plan.timer }
}

// The places of each season by itself, and then of the larger groups.
pub fn Question.groups(self) -> List<List<Int>> {
  var groups: List<List<Int>> = [[]]
  for place in 0..@shares.size { groups += groups.map(group => group + [place]) }
  groups[1..].sorted_by(group => group.size)
}

// For a group of several, `found` has to begin with the answers for each season by itself.
pub fn Question.answer(self, group: [Int], found: [List<Painting>]) -> List<Painting> {
  // This is the search behind a season's proposal, so a schedule can always use that.
  if group is [place] { return cheapest_paintings(@shares[place].home, @timer) }
  leads = group.map(place => found[place])
  cheapest_shared(group.map(place => @shares[place]), @timer, leads)[@timer.window_count - 1..]
}
