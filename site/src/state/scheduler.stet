// Keeps the year's schedules up to date with the seasons, the timer and the owner's paintings.
import worker
import ../rules/painting { Painting }
import ../rules/schedule { Schedule, cheapest_schedules }
import ../rules/year_search { Question }
import ./saved

live question: Question? = if saved.has_seasons { Question(saved.plan) } else { none }

// What the last search was asked, and the paintings that it found.
var answered: (Question, List<Painting>)? = none
live is_answered = @answered?.0 == @question

// It's none while they're being worked out. Painting doesn't change the question, so it needs no
// new search.
pub live schedules: List<Schedule>? = if @is_answered and @answered is some((_, found)) {
  cheapest_schedules(saved.plan, found)
} else {
  none
}

// It takes one worker at a time, so that the proposal's search isn't kept waiting.
task keep_searching {
  restart on @question

  asked = copy (@question else return)
  if @is_answered { return }
  var found = List<List<Painting>>()
  for group in asked.groups() {
    answer = await worker.run(() => asked.answer(group, found))

    // If the worker's script can't be loaded, the page searches, and takes input between groups.
    if answer is none { await sleep(50ms) }
    found.push(answer else asked.answer(group, found))
  }

  @answered = (asked, found.flat_map(paintings => paintings))
}
