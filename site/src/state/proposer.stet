// Runs the searches, and keeps the season's proposal and the year's schedules up to date. Each of
// them is none while it's being worked out.
import worker
import ../rules/painting { Painting }
import ../rules/proposal { Proposal, by_count, propose }
import ../rules/schedule { Schedule, cheapest_schedules, proposal_choices }
import ../rules/search { cheapest_paintings }
import ../rules/year_search { Question }
import ./brush
import ./saved

// This leaves one of four cores to the page and the proposal.
const year_searches_at_once = 3

// The best paintings of the last search for a season, by their number of windows. While a new one
// runs they may be another season's, which is safe, since `propose` checks and prices them afresh.
var season_found: List<Painting> = []
var is_searching_season = true

// What the last search for the year was asked, and the paintings that it found. Painting doesn't
// change the question, so it needs no new search.
var year_found: (Question, List<Painting>)? = none
live question: Question? = if saved.has_seasons { Question(saved.plan) } else { none }
live is_year_answered = @year_found?.0 == @question

pub live schedules: List<Schedule>? = if @is_year_answered and @year_found is some((_, found)) {
  cheapest_schedules(saved.plan, found)
} else {
  none
}

live choices = proposal_choices(@season_found, @schedules else [])
live best_known = propose(saved.home, saved.timer, brush.painting, @choices)

pub live proposal: Proposal? = if @is_searching_season { none } else { @best_known }

// What would be proposed for one window, for two, and so on.
pub live proposals_by_count: List<Proposal>? = if @is_searching_season {
  none
} else {
  by_count(saved.home, saved.timer, saved.painting, @choices)
}

// The proposal's painting, or the best that's known until there is one. It keeps the board and the
// bars from going blank at each change, and is never to be listed, copied or used.
pub live preview = @best_known.painting

task search_season {
  restart on saved.home, saved.timer

  @is_searching_season = true
  (home, timer) = (saved.home, saved.timer)
  @season_found = await run_search(() => cheapest_paintings(home, timer))
  @is_searching_season = false
}

task search_year {
  restart on @question

  asked = copy (@question else return)
  if @is_year_answered { return }

  // The larger groups start from what each season's own search has found.
  groups = asked.groups()
  batches =
    [groups[..asked.shares.size]] + groups[asked.shares.size..].chunks(year_searches_at_once).list()
  var found = List<List<Painting>>()
  for batch in batches {
    // She's waiting for the proposal, so that goes first.
    await until not @is_searching_season

    // There are many of these, so a page that has to run them itself pauses to hear any input.
    answers =
      await all_of(batch, group => run_search(() => asked.answer(group, found), pause: 50ms))
    found += answers
  }

  @year_found = (asked, found.flat_map(paintings => paintings))
}

// If the worker's script can't be loaded, as when the page has gone offline, the page itself
// searches, after the pause.
fn run_search(
  search: pure fn() -> List<Painting> uses nothing,
  pause: Duration = 0ms,
) -> List<Painting> {
  if await worker.run(search) is some(found) { return found }
  await sleep(pause)
  search()
}
