// Looks for the cheapest painting that a timer accepts. It adds one window at a time, tries each of
// them somewhere else, and also starts afresh from the best that bands.stet finds. Then it tries
// some leaps that small steps can't make. It may miss the very best, and nothing here is trusted:
// proposal.stet checks whatever it finds.
import ./bands { cheapest_in_bands }
import ./battery { Mode }
import ./home { Home }
import ./ledger { penny }
import ./painting { Painting, Stroke, painted }
import ./pricer { Blend, Share }
import ./runs { runs }
import ./timer { Timer }
import ./week { Days, HalfHour, Period, day_size, week_size }

// A window has to save this much in a week to be worth setting.
const window_worth = penny

// New windows start and end at these intervals, or where the price jumps, before they're adjusted.
const edge_spacing = 6
const price_jumps_tried = 6

// With up to this many windows, where each one goes matters most, so the search tries harder.
const few_windows = 4

// A candidate's score is its cost, with the search's `worth` added for each window.
data Candidate { painting: Painting, windows: List<Stroke>, score: Int }

data Search {
  pricer: Blend,
  // `window_worth` for each of the months that the pricer adds up.
  worth: Int,
  timer: Timer,
  jumps: List<HalfHour>,
  edges: List<HalfHour>,
  day_sets: List<Days>,
  rates: List<Period>,
  // What's been tried with this number of windows. Many starts lead to the same place.
  bases: Set<Painting> = Set(),
  adjusted: Set<List<Stroke>> = Set(),
}

// The best painting found for one window, for two, and so on up to the number that the timer holds.
pub fn cheapest_paintings(home: Home, timer: Timer) -> List<Painting> {
  cheapest_shared([Share { home, months: 1 }], timer, [])
}

// The same for a painting that's kept through several seasons. `leads` has other answers for this
// timer to start from, such as each season's own.
pub fn cheapest_shared(shares: [Share], timer: Timer, leads: [List<Painting>]) -> List<Painting> {
  jumps = largest_jumps(shares)
  prices = List.filled_by(week_size, slot => shares.sum(it => it.home.week[slot].price * it.months))
  times = List.filled_by(day_size, at => HalfHour(at))
  var search = Search {
    pricer: Blend(shares),
    worth: window_worth * shares.sum(share => share.months),
    timer,
    jumps,
    edges: times.filter(at => at % edge_spacing == 0 or jumps.has(at)),
    day_sets: likely_days(prices).filter(days => timer.allows_days(days)),
    rates: periods_at_one_rate(prices, timer),
  }

  // Bands that begin at the jumps suit a tariff with a few rates, and even ones suit a market.
  banded = [
    times.filter(at => at == 0 or jumps.has(at)),
    times.filter(at => at % edge_spacing == 0),
  ].map(starts => cheapest_in_bands(search.pricer, timer, starts))
  openings = banded + leads

  idle = painting.filled(timer.idle_mode)
  var best = Candidate { painting: idle, windows: [], score: search.pricer.cost(idle) }

  // What looks better now may lead somewhere worse, so `best` carries on without the leaps.
  var with_leaps = copy best
  var found = List<Painting>()
  for window_count in 1..=timer.window_count {
    search.timer.window_count = window_count
    (search.bases, search.adjusted) = (Set(), Set())
    search.improve(edit best)
    for paintings in openings { search.start_from(paintings[window_count - 1], edit best) }
    search.tidy(edit best)
    search.drop_needless(edit best)
    search.leap(best, edit with_leaps)
    found.push(with_leaps.painting)
  }

  found
}

// The usual groups of days, and the day with the lowest price, which may deserve its own window.
fn likely_days(prices: [Int]) -> List<Days> {
  var cheapest = 0
  for slot, price in prices {
    if price < prices[cheapest] { cheapest = slot }
  }

  [week.every_day, week.weekdays, week.weekend, week.only(cheapest / day_size)]
}

// Each stretch of a day that has one price, with as few other days as the timer allows.
fn periods_at_one_rate(prices: [Int], timer: Timer) -> List<Period> {
  var periods = List<Period>()
  for day in 0..7 {
    days = [week.only(day), week.weekdays, week.weekend].first_where(
      it => it[day] and timer.allows_days(it)
    ) else week.every_day
    for run in runs(prices[day * day_size..(day + 1) * day_size]) {
      period = Period { days, start: run.start, length: run.length }
      if not periods.has(period) { periods.push(period) }
    }
  }

  periods
}

fn largest_jumps(shares: [Share]) -> List<HalfHour> {
  sizes = List.filled_by(day_size, at => shares.sum(it => price_jump(it.home, at) * it.months))
  times = List.filled_by(day_size, at => HalfHour(at)).sorted_by(at => -sizes[at])
  times[..price_jumps_tried].filter(at => sizes[at] > 0)
}

// How much the price changes at this time of day, over the whole week.
fn price_jump(home: Home, at: HalfHour) -> Int {
  var total = 0
  for day in 0..7 {
    slot = week.slot_at(day, at)
    total += (home.week[slot].price - home.week[(slot - 1).floor_mod(week_size)].price).abs()
  }

  total
}

fn Search.improve(edit self, edit best: Candidate) {
  start = copy best
  @add_stroke(start.painting, edit best)

  // Neither charging nor supplying saves anything without the other, so a timer that idles on Hold
  // would never take a first step. Filling its gaps with Supply takes both steps at once.
  @add_stroke(@with_gaps_filled(best.painting), edit best)

  // With too few windows, one may have done two jobs, such as charging and then keeping the charge.
  for window in start.windows {
    if not @has_few_windows() { break }
    first_part = @until_first_jump(window) else continue
    @add_stroke(painted(@erased(start.painting, window), first_part), edit best)
  }

  loop {
    before = copy best
    for window in before.windows { @add_stroke(@erased(before.painting, window), edit best) }
    if @has_few_windows() { @move_gaps(edit best) }
    if best.score > before.score - @worth { return }
  }
}

// Carries on from `painting` in place of `best`, if it's the better once it has been adjusted.
fn Search.start_from(edit self, painting: Painting, edit best: Candidate) {
  var candidate = @as_candidate(painting, @pricer.cost(painting))
    else panic("the bands and the leads only have paintings that fit")
  @adjust(edit candidate)
  if candidate.score >= best.score { return }
  best = candidate
  @improve(edit best)
}

// Takes `best` from its answer for one window fewer to one that's at least as good as `rival`.
fn Search.leap(edit self, rival: Candidate, edit best: Candidate) {
  fewer = copy best.painting
  if rival.score <= best.score { best = rival }
  if @timer.window_count == 1 { @try_every_daily_window(edit best) }
  @make_room_to_charge(fewer, edit best)
  if best == rival { return }

  // With many windows, improving both would double the wait for very little.
  if @has_few_windows() { @improve(edit best) }
  @tidy(edit best)
  @drop_needless(edit best)
}

// There are few enough of these to be sure of the best.
fn Search.try_every_daily_window(edit self, edit best: Candidate) {
  times = List.filled_by(day_size, at => HalfHour(at))
  for mode in Mode.all {
    if mode == @timer.idle_mode { continue }
    windows = strokes_between(times, mode, week.every_day).filter(it => @timer.allows(it.period))
    @try_best_of(painting.filled(@timer.idle_mode), windows, best.score, edit best)
  }
}

// A Charge in the middle of another window cuts it up, and the timer may not hold the pieces. So
// this also tries each Charge with more cleared: its whole days, its times on every day, or all
// that's before or after it.
fn Search.make_room_to_charge(edit self, base: Painting, edit best: Candidate) {
  for period in copy @rates {
    charge = Stroke { mode: :charge, period }
    for room in [
      period,
      week.between(period.days, 0, 0),
      Period { ..period, days: week.every_day },
      week.between(week.every_day, 0, period.end() % day_size),
      week.between(week.every_day, period.start, 0),
    ] {
      cleared = @erased(base, Stroke { ..charge, period: room })
      @try_best_of(cleared, [charge], best.score - best.windows.size * @worth, edit best)
    }
  }
}

fn Search.has_few_windows(self) -> Bool { @timer.window_count <= few_windows }

// Tries the most promising stroke of each kind on `base`, and keeps the result if it beats `best`.
fn Search.add_stroke(edit self, base: Painting, edit best: Candidate) {
  if @bases.has(base) { return }
  @bases.add(base)
  base_cost = @pricer.cost(base)
  for days in copy @day_sets {
    for mode in Mode.all {
      @try_best_of(base, strokes_between(@edges, mode, days), base_cost, edit best)

      // An hour of Charge can pay where three would leave no room for the sun.
      if @has_few_windows() {
        @try_best_of(base, short_strokes(mode, days), base_cost, edit best)
      }
    }
  }
}

fn Search.try_best_of(
  edit self,
  base: Painting,
  strokes: [Stroke],
  cost_limit: Int,
  edit best: Candidate,
) {
  var candidate = @best_stroke(base, strokes, cost_limit) else return
  @adjust(edit candidate)
  if candidate.score < best.score { best = candidate }
}

// Slides the gap after each window, or closes it. Moving just one of its ends may not help.
fn Search.move_gaps(edit self, edit best: Candidate) {
  before = copy best
  for index, earlier in before.windows {
    later = before.windows[(index + 1) % before.windows.size]
    if later == earlier { continue }
    base = @erased(@erased(before.painting, earlier), later)
    (from, until) = (earlier.period.end(), later.period.start)
    for (new_from, new_until) in [(from - 1, until - 1), (from + 1, until + 1), (from, from)] {
      first = retimed(earlier, earlier.period.start, new_from)
      second = retimed(later, new_until, later.period.end())
      @try_best_of(painted(base, first), [second], Int.max_value(), edit best)
    }
  }
}

fn retimed(window: Stroke, start: Int, end: Int) -> Stroke {
  period = week.between(window.period.days, start.floor_mod(day_size), end.floor_mod(day_size))
  Stroke { ..window, period }
}

// It's none if the price doesn't jump while the window is open.
fn Search.until_first_jump(self, window: Stroke) -> Stroke? {
  start = window.period.start
  length = try @jumps
    .map(jump => (jump - start).floor_mod(day_size))
    .filter(it => 0 < it < window.period.length)
    .min()
  retimed(window, start, start + length)
}

fn strokes_between(edges: [HalfHour], mode: Mode, days: Days) -> List<Stroke> {
  edges.flat_map(start => edges.map(end => Stroke { mode, period: week.between(days, start, end) }))
}

fn short_strokes(mode: Mode, days: Days) -> List<Stroke> {
  List.filled_by(day_size, start => Stroke { mode, period: Period { days, start, length: 1 } })
}

// Makes small changes to the windows for as long as one of them helps.
fn Search.adjust(edit self, edit candidate: Candidate) {
  var turn = 0, turns_in_vain = 0
  while turns_in_vain < candidate.windows.size {
    if turns_in_vain == 0 {
      if @adjusted.has(candidate.windows) { return }
      @adjusted.add(candidate.windows)
    }

    window = copy candidate.windows[turn % candidate.windows.size]
    strokes = @nudges(window.period).map(period => Stroke { ..window, period })
    next = @best_stroke(@erased(candidate.painting, window), strokes, candidate.score)
    if next is some(nudged) and nudged.score < candidate.score {
      (candidate, turns_in_vain) = (nudged, 0)
    } else {
      (turn, turns_in_vain) = (turn + 1, turns_in_vain + 1)
    }
  }
}

// Many timings often cost the same. Of those, a window that starts and ends as the price changes is
// the easiest to make sense of.
fn Search.tidy(self, edit best: Candidate) {
  before = copy best.windows
  for window in before {
    if not best.windows.has(window) { continue }
    (start, end) = (window.period.start, window.period.end() % day_size)
    (near_start, near_end) = (@nearest_jump(start), @nearest_jump(end))
    strokes = [(near_start, near_end), (near_start, end), (start, near_end)].map(
      ((from, until)) => retimed(window, from, until)
    )
    tidied = @best_stroke(@erased(best.painting, window), strokes, best.score) else continue
    if tidied.score <= best.score { best = tidied }
  }
}

// A window may no longer be worth setting, once others have taken over its job.
fn Search.drop_needless(self, edit best: Candidate) {
  loop {
    erasures = best.windows.map(window => Stroke { ..window, mode: @timer.idle_mode })
    simpler = @best_stroke(best.painting, erasures, Int.max_value()) else return
    if simpler.score >= best.score { return }
    best = simpler
  }
}

fn Search.nearest_jump(self, at: HalfHour) -> HalfHour {
  @jumps.min_by(jump => (jump - at).abs()) else at
}

// The periods that differ a little from this one, in their times or their days.
fn Search.nudges(self, period: Period) -> List<Period> {
  var periods = @day_sets.map(days => Period { ..period, days })
  for step in [-3, -1, 1, 3] {
    start = (period.start + step).floor_mod(day_size)
    periods.push(Period { ..period, start })
    periods.push(week.between(period.days, start, period.end() % day_size))
    periods.push(week.between(period.days, period.start, (period.end() + step).floor_mod(day_size)))
  }

  for day in 0..7 {
    var days = period.days
    days[day] = not days[day]
    periods.push(Period { ..period, days })
  }

  periods.filter(other => other != period and @timer.allows(other))
}

fn Search.with_gaps_filled(self, take painting: Painting) -> Painting {
  filler: Mode = if @timer.idle_mode == :supply { :hold } else { :supply }
  for edit mode in painting {
    if mode == @timer.idle_mode { mode = filler }
  }

  painting
}

fn Search.erased(self, base: Painting, window: Stroke) -> Painting {
  painted(base, Stroke { ..window, mode: @timer.idle_mode })
}

// The cheapest result of one of these strokes that the timer accepts, if it's under `cost_limit`.
fn Search.best_stroke(self, base: Painting, strokes: [Stroke], cost_limit: Int) -> Candidate? {
  priced = strokes.map(stroke => (@pricer.cost(painted(base, stroke)), stroke))
  for (cost, stroke) in priced.filter(it => it.0 < cost_limit).sorted_by(it => it.0) {
    if @as_candidate(painted(base, stroke), cost) is some(candidate) { return candidate }
  }

  none
}

// It's none if the timer doesn't accept the painting's stretches.
fn Search.as_candidate(self, painting: Painting, cost: Int) -> Candidate? {
  windows = @timer.stretches(painting)
  if not @timer.accepts(windows) { return none }
  Candidate { painting, windows, score: cost + windows.size * @worth }
}
