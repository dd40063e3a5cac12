// The painting that's on the board, and what follows from it.
import ../rules/ledger { follow }
import ./saved

pub live painting = saved.plan.painting
pub live ledger = follow(saved.home, @painting)
