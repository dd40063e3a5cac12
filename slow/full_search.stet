// Tries every way to set two daily windows, for every mix of the examples, and prints the cheapest
// weeks. It takes a few minutes, so search.tests compares the search with a saved copy:
//
//     stet build slow/full_search.stet && tmp/full_search > site/src/rules/cheapest_weeks.txt
//
// A line has the examples, the mode between windows, and then the pennies for a timer that passes
// midnight and for one that doesn't.
import parallel
import /site/src/rules/battery { Mode }
import /site/src/rules/home { Home }
import /site/src/rules/ledger { pennies }
import /site/src/rules/painting { Stroke, painted }
import /site/src/rules/plan
import /site/src/rules/presets { Preset }
import /site/src/rules/pricer { Pricer }
import /site/src/rules/series { Series }
import /site/src/rules/week { Period, day_size }

fn main() {
  var mixes: List<List<Preset>> = [[]]
  for series in Series.all {
    choices = Preset.all.filter(preset => preset.series == series)
    mixes = mixes.flat_map(mix => choices.map(preset => mix + [preset]))
  }

  for idle_mode in [Mode.supply, :hold] {
    for line in parallel.map(mixes, mix => report(mix, idle_mode)) { Console.print(line) }
  }
}

fn report(mix: [Preset], idle_mode: Mode) -> Text {
  var home = plan.example().home(0)
  for preset in mix { preset.apply(edit home.week) }
  (crossing, within_day) = cheapest(home, idle_mode)
  names = mix.map(preset => Text(preset.name)).join(" ")
  "{names} {idle_mode.name} {pennies(crossing)} {pennies(within_day)}"
}

// Of two windows, the second starts after the first ends, so only it can pass midnight.
fn cheapest(home: Home, idle_mode: Mode) -> (Int, Int) {
  (pricer, idle) = (Pricer(home), painting.filled(idle_mode))
  windows = daily_windows(Mode.all.filter(mode => mode != idle_mode))
  var crossing = pricer.cost(idle), within_day = crossing
  for first in windows {
    one = painted(idle, first)
    crossing = min(crossing, pricer.cost(one))
    if first.period.crosses_midnight() { continue }
    within_day = min(within_day, pricer.cost(one))
    for second in windows {
      if second.period.start < first.period.end() { continue }
      if second.period.end() > first.period.start + day_size { continue }
      cost = pricer.cost(painted(one, second))
      crossing = min(crossing, cost)
      if not second.period.crosses_midnight() { within_day = min(within_day, cost) }
    }
  }

  (crossing, within_day)
}

fn daily_windows(modes: [Mode]) -> List<Stroke> {
  var all = List<Stroke>()
  for mode in modes {
    for start in 0..day_size {
      for length in 1..=day_size {
        all.push(Stroke { mode, period: Period { days: week.every_day, start, length } })
      }
    }
  }

  all
}
