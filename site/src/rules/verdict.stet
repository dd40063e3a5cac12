// How the proposal compares with the owner's painting. The amounts are pennies a week.

pub type Verdict = saves(Int) | already_best | fits_for(extra: Int)

pub fn judge(own_fits: Bool, own_pennies: Int, proposed_pennies: Int) -> Verdict {
  // A saving is only announced when there is one, and it's the difference between the two figures.
  claim if result is :saves(amount) { amount > 0 and proposed_pennies + amount == own_pennies }

  // She's never told to keep a painting that her timer can't run.
  claim if result == :already_best { own_fits and own_pennies <= proposed_pennies }

  if proposed_pennies < own_pennies { return :saves(own_pennies - proposed_pennies) }
  if own_fits { :already_best } else { :fits_for(proposed_pennies - own_pennies) }
}
