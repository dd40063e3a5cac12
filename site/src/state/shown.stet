// The painting that's on the board, and what follows from it.
import ../rules/ledger { follow }
import ../rules/painting { painted }
import ./brush
import ./saved

// A stroke that's under way is shown and priced as if it were finished.
pub live painting = if brush.stroke is some(stroke) {
  painted(saved.plan.painting, stroke)
} else {
  saved.plan.painting
}

pub live ledger = follow(saved.home, @painting)
