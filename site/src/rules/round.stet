// One round of the search, which is for one number of windows, and the moves that it can make. A
// move that's given `current` replaces it only with a candidate that scores at least as well.
// search.stet says in which order they're made, and why.
import ./battery { Mode }
import ./landmarks { Landmarks }
import ./ledger { penny }
import ./painting { Painting, Stroke, painted }
import ./pricer { Blend }
import ./timer { Timer }
import ./week { Days, HalfHour, Period, day_size, times_of_day }

// A window has to save this much in a week to be worth setting.
const window_worth = penny

// With up to this many windows, where each one goes matters most, so the search tries harder.
const few_windows = 4

const no_limit = Int.max_value()

// A painting that the round's timer accepts. Candidates are compared by `score`, which is the cost
// with `window_worth` added for each window, and the lower is the better.
//
// A move only looks at the paintings that cost less than some limit. With a candidate's `score` as
// the limit, it misses none that scores better, since even a dearer one may if it has fewer
// windows. With its `cost`, it only looks at those that save money, which is quicker.
pub data Candidate { painting: Painting, windows: List<Stroke>, cost: Int, score: Int }

pub fn Candidate.idle(blend: Blend, timer: Timer) -> Candidate {
  idle = painting.filled(timer.idle_mode)
  cost = blend.cost(idle)
  Candidate { painting: idle, windows: [], cost, score: cost }
}

pub type Round {
  blend: read Blend,
  landmarks: read Landmarks,
  // It's like hers, but holds only this round's number of windows.
  pub readonly timer: Timer,
  // `window_worth` for each of the months that the blend adds up.
  worth: Int,
  // Many starts lead to the same place, so these note what the round has already tried.
  bases: Set<Painting> = Set(),
  adjusted: Set<List<Stroke>> = Set(),
}

pub fn Round.new(blend: Blend, landmarks: Landmarks, timer: Timer) -> Round {
  Round { blend, landmarks, timer, worth: window_worth * blend.months() }
}

pub fn Round.has_few_windows(self) -> Bool { @timer.window_count <= few_windows }

// Adds a window, and then tries each of them somewhere else for as long as that pays.
pub fn Round.improve(edit self, edit current: Candidate) {
  start = copy current
  @add_stroke(start.painting, edit current)

  // Neither charging nor supplying saves anything without the other, so a timer that idles on Hold
  // would never take a first step. Filling its gaps with Supply takes both steps at once.
  @add_stroke(@with_gaps_filled(current.painting), edit current)

  // With too few windows, one may have done two jobs, such as charging and then keeping the charge.
  for window in start.windows {
    if not @has_few_windows() { break }
    length = @landmarks.first_jump_in(window.period) else continue
    first_part = retimed(window, window.period.start, window.period.start + length)
    @add_stroke(painted(@erased(start.painting, window), first_part), edit current)
  }

  loop {
    before = copy current
    for window in before.windows { @add_stroke(@erased(before.painting, window), edit current) }
    if @has_few_windows() { @move_gaps(edit current) }
    if current.score > before.score - @worth { return }
  }
}

// Carries on from `opening` in place of `current`, if it's the better once it has been adjusted.
pub fn Round.try_opening(edit self, opening: Painting, edit current: Candidate) {
  var candidate = @as_candidate(opening, @blend.cost(opening))
    else panic("the bands and the leads only have paintings that fit")
  @adjust(edit candidate)
  if candidate.score >= current.score { return }
  current = candidate
  @improve(edit current)
}

// There are few enough of these to be sure of the best.
pub fn Round.try_every_daily_window(edit self, edit current: Candidate) {
  idle = painting.filled(@timer.idle_mode)
  for mode in Mode.all {
    if mode == @timer.idle_mode { continue }
    windows =
      strokes_between(times_of_day, mode, week.every_day).filter(it => @timer.allows(it.period))

    // This is only done twice in a search, so it can afford the wider limit. A window that merely
    // ties may yet win, once it's adjusted to other days.
    @try_best_of(idle, windows, edit current, cost_limit: current.score)
  }
}

// A Charge in the middle of another window cuts it up, and the timer may not hold the pieces. So
// this also tries each Charge with more cleared: its whole days, its times on every day, or all
// that's before or after it.
pub fn Round.make_room_to_charge(edit self, base: Painting, edit current: Candidate) {
  for period in copy @landmarks.one_price_periods {
    charge = Stroke { mode: :charge, period }
    for room in [
      period,
      week.between(period.days, 0, 0),
      Period { ..period, days: week.every_day },
      week.between(week.every_day, 0, period.end() % day_size),
      week.between(week.every_day, period.start, 0),
    ] {
      cleared = @erased(base, Stroke { ..charge, period: room })

      // There can be hundreds of these. Adjusting those that merely tie would make the year's
      // search a fifth slower, so the limit is the narrower one.
      @try_best_of(cleared, [charge], edit current, cost_limit: current.cost)
    }
  }
}

// Many timings often cost the same. Of those, a window that starts and ends as the price changes is
// the easiest to make sense of.
pub fn Round.tidy(self, edit current: Candidate) {
  before = copy current.windows
  for window in before {
    if not current.windows.has(window) { continue }
    (start, end) = (window.period.start, window.period.end() % day_size)
    (near_start, near_end) = (@landmarks.nearest_jump(start), @landmarks.nearest_jump(end))
    strokes = [(near_start, near_end), (near_start, end), (start, near_end)].map(
      ((from, until)) => retimed(window, from, until)
    )
    base = @erased(current.painting, window)
    tidied = @best_stroke(base, strokes, cost_limit: current.score) else continue
    if tidied.score <= current.score { current = tidied }
  }
}

// A window may no longer be worth setting, once others have taken over its job.
pub fn Round.drop_needless(self, edit current: Candidate) {
  loop {
    erasures = current.windows.map(window => Stroke { ..window, mode: @timer.idle_mode })
    simpler = @best_stroke(current.painting, erasures) else return
    if simpler.score >= current.score { return }
    current = simpler
  }
}

// Tries the most promising stroke of each kind on `base`. A stroke has to save something there, but
// needn't beat `current` until it has been adjusted.
fn Round.add_stroke(edit self, base: Painting, edit current: Candidate) {
  if @bases.has(base) { return }
  @bases.add(base)
  base_cost = @blend.cost(base)
  for days in copy @landmarks.day_sets {
    for mode in Mode.all {
      strokes = strokes_between(@landmarks.edges, mode, days)
      @try_best_of(base, strokes, edit current, cost_limit: base_cost)

      // An hour of Charge can pay where three would leave no room for the sun.
      if @has_few_windows() {
        @try_best_of(base, short_strokes(mode, days), edit current, cost_limit: base_cost)
      }
    }
  }
}

// Slides the gap after each window, or closes it. Moving just one of its ends may not help.
fn Round.move_gaps(edit self, edit current: Candidate) {
  before = copy current
  for index, earlier in before.windows {
    later = before.windows[(index + 1) % before.windows.size]
    if later == earlier { continue }
    base = @erased(@erased(before.painting, earlier), later)
    (from, until) = (earlier.period.end(), later.period.start)
    for (new_from, new_until) in [(from - 1, until - 1), (from + 1, until + 1), (from, from)] {
      first = retimed(earlier, earlier.period.start, new_from)
      second = retimed(later, new_until, later.period.end())
      @try_best_of(painted(base, first), [second], edit current)
    }
  }
}

// Adjusts the cheapest result of one of these strokes, and keeps it if it then beats `current`.
// Adjusting is slow, so a result only gets that chance if it's under `cost_limit`.
fn Round.try_best_of(
  edit self,
  base: Painting,
  strokes: [Stroke],
  edit current: Candidate,
  cost_limit: Int = no_limit,
) {
  var candidate = @best_stroke(base, strokes, cost_limit) else return
  @adjust(edit candidate)
  if candidate.score < current.score { current = candidate }
}

// Makes small changes to the windows for as long as one of them helps.
fn Round.adjust(edit self, edit current: Candidate) {
  var turn = 0, turns_in_vain = 0
  while turns_in_vain < current.windows.size {
    if turns_in_vain == 0 {
      if @adjusted.has(current.windows) { return }
      @adjusted.add(current.windows)
    }

    window = copy current.windows[turn % current.windows.size]
    strokes = @nudges(window.period).map(period => Stroke { ..window, period })
    next = @best_stroke(@erased(current.painting, window), strokes, cost_limit: current.score)
    if next is some(nudged) and nudged.score < current.score {
      (current, turns_in_vain) = (nudged, 0)
    } else {
      (turn, turns_in_vain) = (turn + 1, turns_in_vain + 1)
    }
  }
}

// The periods that differ a little from this one, in their times or their days.
fn Round.nudges(self, period: Period) -> List<Period> {
  var periods = @landmarks.day_sets.map(days => Period { ..period, days })
  for step in [-3, -1, 1, 3] {
    start = (period.start + step).floor_mod(day_size)
    periods.push(Period { ..period, start })
    periods.push(week.between(period.days, start, period.end() % day_size))
    periods.push(week.between(period.days, period.start, (period.end() + step).floor_mod(day_size)))
  }

  for day in 0..7 {
    var days = period.days
    days[day] = not days[day]
    periods.push(Period { ..period, days })
  }

  periods.filter(other => other != period and @timer.allows(other))
}

fn Round.with_gaps_filled(self, take painting: Painting) -> Painting {
  filler: Mode = if @timer.idle_mode == :supply { :hold } else { :supply }
  for edit mode in painting {
    if mode == @timer.idle_mode { mode = filler }
  }

  painting
}

fn Round.erased(self, base: Painting, window: Stroke) -> Painting {
  painted(base, Stroke { ..window, mode: @timer.idle_mode })
}

// The cheapest result of one of these strokes that the timer accepts, if it's under `cost_limit`.
fn Round.best_stroke(
  self,
  base: Painting,
  strokes: [Stroke],
  cost_limit: Int = no_limit,
) -> Candidate? {
  priced = strokes.map(stroke => (@blend.cost(painted(base, stroke)), stroke))
  for (cost, stroke) in priced.filter(it => it.0 < cost_limit).sorted_by(it => it.0) {
    if @as_candidate(painted(base, stroke), cost) is some(candidate) { return candidate }
  }

  none
}

// It's none if the timer doesn't accept the painting's stretches.
fn Round.as_candidate(self, painting: Painting, cost: Int) -> Candidate? {
  windows = @timer.stretches(painting)
  if not @timer.accepts(windows) { return none }
  Candidate { painting, windows, cost, score: cost + windows.size * @worth }
}

fn retimed(window: Stroke, start: Int, end: Int) -> Stroke {
  period = week.between(window.period.days, start.floor_mod(day_size), end.floor_mod(day_size))
  Stroke { ..window, period }
}

fn strokes_between(edges: [HalfHour], mode: Mode, days: Days) -> List<Stroke> {
  edges.flat_map(start => edges.map(end => Stroke { mode, period: week.between(days, start, end) }))
}

fn short_strokes(mode: Mode, days: Days) -> List<Stroke> {
  List.filled_by(day_size, start => Stroke { mode, period: Period { days, start, length: 1 } })
}
