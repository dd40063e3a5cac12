// Looks for the cheapest painting that a timer accepts. It may miss the very best, and nothing here
// is trusted: proposal.stet checks whatever it finds.
//
// There's a round for one window, then for two, and so on, each of which builds on the last. A
// round has two stages. It climbs by small steps, and then leaps to where those can't reach. The
// moves themselves are in round.stet.
import ./bands { cheapest_in_bands }
import ./home { Home }
import ./landmarks { Landmarks }
import ./painting { Painting }
import ./pricer { Blend, Share }
import ./round { Candidate, Round }
import ./timer { Timer }

// The best painting found for one window, for two, and so on up to the number that the timer holds.
pub fn cheapest_paintings(home: Home, timer: Timer) -> List<Painting> {
  cheapest_shared([Share { home, months: 1 }], timer, [])
}

// The same for a painting that's kept through several seasons. `leads` has other answers for this
// timer to start from, such as each season's own.
pub fn cheapest_shared(shares: [Share], timer: Timer, leads: [List<Painting>]) -> List<Painting> {
  (blend, landmarks) = (Blend(shares), Landmarks(shares, timer))
  openings = landmarks.band_starts.map(starts => cheapest_in_bands(blend, timer, starts)) + leads

  // A leap that wins one round may be a worse start for the next. So each climb carries on from the
  // last climb, and not from `best`, and no leap can make a later answer worse than climbing alone.
  var climbed = Candidate.idle(blend, timer)
  var best = copy climbed
  var found = List<Painting>()
  for window_count in 1..=timer.window_count {
    var round = Round(blend, landmarks, Timer { ..timer, window_count })
    climb(edit round, openings.map(paintings => paintings[window_count - 1]), edit climbed)
    leap(edit round, climbed, edit best)
    found.push(best.painting)
  }

  found
}

// Takes `climbed` on from its answer for one window fewer. Small steps never find windows that only
// pay together, so this also starts afresh from each of the openings.
fn climb(edit round: Round, openings: [Painting], edit climbed: Candidate) {
  round.improve(edit climbed)
  for opening in openings { round.try_opening(opening, edit climbed) }
  polish(round, edit climbed)
}

// Takes `best` from the answer for one window fewer to one that's at least as good as `climbed`. A
// climb can settle on the wrong single window, and can't put a Charge inside another window when
// the timer has no room for the pieces.
fn leap(edit round: Round, climbed: Candidate, edit best: Candidate) {
  with_one_fewer = copy best.painting
  if climbed.score <= best.score { best = climbed }
  if round.timer.window_count == 1 { round.try_every_daily_window(edit best) }
  round.make_room_to_charge(with_one_fewer, edit best)

  // The climb's answer has been improved and polished already.
  if best == climbed { return }

  // With many windows, improving a second answer would double the wait for very little.
  if round.has_few_windows() { round.improve(edit best) }
  polish(round, edit best)
}

// She has to key the answer in, so it should have no odd times or windows that save nothing.
fn polish(round: Round, edit answer: Candidate) {
  round.tidy(edit answer)
  round.drop_needless(edit answer)
}
