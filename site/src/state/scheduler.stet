// Keeps the year's schedules up to date with the seasons, the timer and the owner's paintings.
import worker
import ../rules/painting { Painting }
import ../rules/schedule { Schedule, cheapest_schedules }
import ../rules/year_search { Question }
import ./proposer
import ./saved

// This leaves one of four cores to the page and the proposal.
const searches_at_once = 3

live question: Question? = if saved.has_seasons { Question(saved.plan) } else { none }

// What the last search was asked, and the paintings that it found.
var answered: (Question, List<Painting>)? = none
live is_answered = @answered?.0 == @question

// It's none while they're being worked out. Painting doesn't change the question, so it needs no
// new search.
pub live schedules: List<Schedule>? = if @is_answered and @answered is some((_, found)) {
  cheapest_schedules(saved.plan, found)
} else {
  none
}

task keep_searching {
  restart on @question

  asked = copy (@question else return)
  if @is_answered { return }

  // The larger groups start from what each season's own search has found.
  groups = asked.groups()
  batches =
    [groups[..asked.shares.size]] + groups[asked.shares.size..].chunks(searches_at_once).list()
  var found = List<List<Painting>>()
  for batch in batches {
    await until not proposer.is_searching
    answers = await all_of(batch, group => search(asked, group, found))
    found += answers
  }

  @answered = (asked, found.flat_map(paintings => paintings))
}

fn search(asked: Question, group: [Int], found: [List<Painting>]) -> List<Painting> {
  if await worker.run(() => asked.answer(group, found)) is some(answer) { return answer }

  // The worker's script couldn't be loaded. So the page searches, once it has heard any input.
  await sleep(50ms)
  asked.answer(group, found)
}
