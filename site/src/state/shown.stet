// Which of the two paintings is on the board, and what follows from each.
import ../rules/ledger { Ledger, follow, pennies, without_battery }
import ../rules/painting { Stroke }
import ../rules/setting { windows_for }
import ../rules/spells { find_spells }
import ../rules/verdict { Verdict, judge }
import ./brush
import ./proposer
import ./saved

pub table Side | label: Str {
  own          | "Your painting"
  proposed     | "Proposal"
}

pub var side = Side.own

pub live bare_ledger = without_battery(saved.home)
pub live own_ledger = follow(saved.home, brush.painting)
live preview_ledger = follow(saved.home, proposer.preview)
pub live own_windows = windows_for(saved.timer, brush.painting)

pub live pennies_without_battery = pennies(@bare_ledger.cost)
pub live own_pennies = pennies(@own_ledger.cost)
pub live preview_pennies = pennies(@preview_ledger.cost)

// The board always has something to draw.
pub live painting = if @side == :own { brush.painting } else { proposer.preview }
pub live ledger = if @side == :own { @own_ledger } else { @preview_ledger }
pub live other_ledger = if @side == :own { @preview_ledger } else { @own_ledger }
pub live spells = find_spells(saved.home, @painting, @ledger)

// What follows from the proposal is none while that's being worked out.
pub live proposed_ledger: Ledger? = proposer.proposal.map(_ => @preview_ledger)
pub live verdict: Verdict? = proposer.proposal.map(it => judge(saved.home, brush.painting, it))

pub live windows: List<Stroke>? = match @side {
  :own => @own_windows
  :proposed => proposer.proposal?.windows
}

pub fn show(chosen: Side) {
  brush.cancel()
  @side = chosen
}

pub fn take_proposal() {
  saved.repaint(proposer.proposal?.painting else return)
  show(:own)
}
