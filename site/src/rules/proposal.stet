// Decides what the page proposes. The search only suggests paintings. Here each one is checked
// against the timer, and priced by the same ledger as the owner's own.
import ./home { Home }
import ./ledger
import ./painting { Painting, Stroke }
import ./setting { windows_for }
import ./timer { Timer }

pub type Proposal {
  pub readonly timer: Timer,
  pub readonly windows: List<Stroke>,
  pub readonly painting: Painting,
}
  // A proposal never uses more windows than the timer holds, or a window that it can't be set to.
  claim @windows.size <= @timer.window_count and @timer.accepts(@windows)
  // Those windows are all that it takes to get the painting that's shown and priced.
  claim @timer.reproduces(@windows, @painting)

pub fn fits(timer: Timer, painting: Painting) -> Bool {
  // A painting fits exactly when there's some way to set the timer to it.
  claim result == any setting: List<Stroke> {
    timer.accepts(setting) and timer.reproduces(setting, painting)
  }

  windows = windows_for(timer, painting)
  timer.accepts(windows) and timer.reproduces(windows, painting)
}

// What the page shows as a painting's cost for the week.
pub fn weekly_pennies(home: Home, painting: Painting) -> Int {
  claim never panics

  // The claims below compare paintings by this, so it has to be the ledger's cost and no other.
  claim -500_000 <= ledger.follow(home, painting).cost - result * 1_000_000 < 500_000

  ledger.pennies(ledger.follow(home, painting).cost)
}

// Picks the cheapest choice that fits. Of two that cost the same to the penny, it takes the
// earlier. If none fits, the timer is left with no windows.
pub fn choose(home: Home, timer: Timer, choices: [Painting]) -> Proposal {
  claim result.timer == timer
  claim every choice in choices {
    not fits(timer, choice) or weekly_pennies(home, result.painting) <= weekly_pennies(home, choice)
  }

  claim if choices.size > 0 and fits(timer, choices[0]) {
    result.painting == choices[0]
      or weekly_pennies(home, result.painting) < weekly_pennies(home, choices[0])
  }

  best = choices
      .filter(choice => fits(timer, choice))
      .min_by(choice => weekly_pennies(home, choice))
    else return Proposal { timer, windows: [], painting: painting.filled(timer.idle_mode) }
  Proposal { timer, windows: windows_for(timer, best), painting: best }
}

// The owner's painting goes first, so that she's only asked to change it for a real saving.
pub fn propose(home: Home, timer: Timer, own: Painting, found: [Painting]) -> Proposal {
  claim result.windows.size <= timer.window_count and result.timer == timer

  claim fits(timer, result.painting)

  // It's hers, or one that was found, or no windows at all.
  claim result.painting == own
    or found.has(result.painting)
    or result.painting == painting.filled(timer.idle_mode)

  // If her painting fits her timer, taking the proposal never costs her more.
  claim if fits(timer, own) {
    weekly_pennies(home, result.painting) <= weekly_pennies(home, own)
  }

  // Nor is she asked to change it for nothing.
  claim if fits(timer, own) and result.painting != own {
    weekly_pennies(home, result.painting) < weekly_pennies(home, own)
  }

  // Nothing that the search found is passed over for a dearer painting, unless it doesn't fit.
  claim every other in found {
    not fits(timer, other) or weekly_pennies(home, result.painting) <= weekly_pennies(home, other)
  }

  choose(home, timer, [own] + found)
}

// What would be proposed if the timer held one window, or two, and so on up to those that it does.
pub fn by_count(home: Home, timer: Timer, own: Painting, found: [Painting]) -> List<Proposal> {
  claim result.size == timer.window_count
  claim every index, proposed in result {
    proposed.timer == Timer { ..timer, window_count: index + 1 }
  }

  // No painting that the page knows of does better with so few windows.
  claim every proposed in result {
    every known in [own] + found {
      not fits(proposed.timer, known)
        or weekly_pennies(home, proposed.painting) <= weekly_pennies(home, known)
    }
  }

  List.filled_by(timer.window_count, index => {
    propose(home, Timer { ..timer, window_count: index + 1 }, own, found)
  })
}
