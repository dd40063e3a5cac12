// Cuts the day into a few bands, and tries every way to give each band a mode. That finds settings
// whose windows only pay together, such as a second charge and the supply that uses it.
import ./battery { Mode }
import ./painting { Painting }
import ./pricer { Blend }
import ./runs { runs }
import ./timer { Timer }
import ./week { HalfHour, day_size, week_size }

// Each band triples the work.
const max_bands = 8

// The cheapest daily painting for one window, for two, and so on up to the number that the timer
// holds. `starts` has the time at which each band begins, in order from midnight.
pub fn cheapest_in_bands(blend: Blend, timer: Timer, starts: [HalfHour]) -> List<Painting> {
  require starts.size <= max_bands and starts.first() == 0

  idle = painting.filled(timer.idle_mode)
  var best = List.filled(timer.window_count, (blend.cost(idle), idle))
  for modes in every_choice(starts.size) {
    needed = windows_needed(timer, modes)
    if not 1 <= needed <= timer.window_count { continue }
    painting = daily(starts, modes)
    cost = blend.cost(painting)
    for edit kept in best[needed - 1..] {
      if cost < kept.0 { kept = (cost, painting) }
    }
  }

  best.map(kept => kept.1)
}

fn every_choice(band_count: Size) -> List<List<Mode>> {
  var choices: List<List<Mode>> = [[]]
  for _ in 0..band_count {
    choices = choices.flat_map(modes => Mode.all.map(mode => modes + [mode]))
  }

  choices
}

fn windows_needed(timer: Timer, modes: [Mode]) -> Int {
  count = runs(modes).count(run => run.value != timer.idle_mode)
  spans_midnight = count > 1 and modes.first() == modes.last() and modes.first() != timer.idle_mode
  if spans_midnight and timer.can_cross_midnight { count - 1 } else { count }
}

fn daily(starts: [HalfHour], modes: [Mode]) -> Painting {
  var painting = [Mode.hold; week_size], band = 0
  for at in 0..day_size {
    if starts.get(band + 1) == at { band += 1 }
    for day in 0..7 { painting[week.slot_at(day, at)] = modes[band] }
  }

  painting
}
