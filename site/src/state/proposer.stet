// Keeps the proposal up to date with the home, the timer, the owner's painting and the schedules.
import worker
import ../rules/painting { Painting }
import ../rules/proposal { propose }
import ../rules/schedule { proposal_choices }
import ../rules/search { cheapest_paintings }
import ./brush
import ./saved
import ./scheduler

// The best paintings of the last search, by their number of windows. While a new search runs they
// may be out of date, which is safe, since `propose` checks and prices them afresh.
var found: List<Painting> = []
pub var is_searching = true

pub live choices = proposal_choices(@found, scheduler.schedules else [])
pub live proposal = propose(saved.home, saved.timer, brush.painting, @choices)

task keep_searching {
  restart on saved.home, saved.timer

  @is_searching = true
  (home, timer) = (saved.home, saved.timer)

  // If the worker's script can't be loaded, as when the page has gone offline, the page searches.
  @found =
    await worker.run(() => cheapest_paintings(home, timer)) else cheapest_paintings(home, timer)
  @is_searching = false
}
