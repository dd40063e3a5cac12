// Which of the two paintings is on the board, and what follows from each.
import ../rules/ledger { follow, pennies, without_battery }
import ../rules/painting { Stroke }
import ../rules/setting { windows_for }
import ../rules/spells { find_spells }
import ../rules/verdict { judge }
import ./brush
import ./proposer
import ./saved

pub table Side | label: Str {
  own          | "Your painting"
  proposed     | "Proposal"
}

pub var side = Side.own

pub live bare_ledger = without_battery(saved.home)
pub live own_ledger = follow(saved.home, brush.painting)
pub live proposed_ledger = follow(saved.home, proposer.proposal.painting)
pub live own_windows = windows_for(saved.timer, brush.painting)

pub live pennies_without_battery = pennies(@bare_ledger.cost)
pub live own_pennies = pennies(@own_ledger.cost)
pub live proposed_pennies = pennies(@proposed_ledger.cost)
pub live verdict = judge(saved.home, brush.painting, proposer.proposal)

pub live painting = if @side == :own { brush.painting } else { proposer.proposal.painting }
pub live ledger = if @side == :own { @own_ledger } else { @proposed_ledger }
pub live other_ledger = if @side == :own { @proposed_ledger } else { @own_ledger }
pub live spells = find_spells(saved.home, @painting, @ledger)

// It's none while the proposal is being worked out, since it may still be another season's.
pub live windows: List<Stroke>? = match @side {
  :own => @own_windows
  :proposed => if proposer.is_searching { none } else { proposer.proposal.windows }
}

pub fn show(chosen: Side) {
  brush.cancel()
  @side = chosen
}

pub fn take_proposal() {
  saved.repaint(proposer.proposal.painting)
  show(:own)
}
