// How the proposal compares with the owner's painting. The amounts are pennies a week.
import ./home { Home }
import ./painting { Painting }
import ./proposal { Proposal, fits, weekly_pennies }
import ./timer { Timer }

pub type Verdict = saves(Int) | already_best | fits_for(extra: Int)

pub fn judge(home: Home, own: Painting, proposed: Proposal) -> Verdict {
  spec gain = weekly_pennies(home, own) - weekly_pennies(home, proposed.painting)

  // A saving is announced whenever there is one, and it's the difference between the two figures.
  claim (result is :saves(_)) == (gain > 0)
  claim if result is :saves(amount) { amount == gain }

  // She's never told to keep a painting that her timer can't run.
  claim if result == :already_best { fits(proposed.timer, own) and gain <= 0 }

  // She's only told that it doesn't fit if that's so, and then what fitting would cost.
  claim if result is :fits_for(extra) {
    not fits(proposed.timer, own) and extra == -gain and extra >= 0
  }

  saving = weekly_pennies(home, own) - weekly_pennies(home, proposed.painting)
  if saving > 0 { return :saves(saving) }
  if fits(proposed.timer, own) { :already_best } else { :fits_for(-saving) }
}

// When nothing cheaper was found, the page says that the proposal is her own painting.
pub proof fn already_best_is_her_own(home: Home, timer: Timer, own: Painting, found: [Painting]) {
  spec proposed = proposal.propose(home, timer, own, found)
  claim if judge(home, own, proposed) == :already_best { proposed.painting == own }
}
