// What the keyboard's shortcuts do.
import widgets/shortcuts { Command }
import ./rules/battery { Mode }
import ./state/brush
import ./state/saved

pub type Action = pick(Mode) | undo | redo | cancel

pub const all: List<Command<Action>> = [
  Command { id: :pick(:charge), label: "Charge brush", keys: "c" },
  Command { id: :pick(:hold), label: "Hold brush", keys: "h" },
  Command { id: :pick(:supply), label: "Supply brush", keys: "s" },
  Command { id: :undo, label: "Undo", keys: "mod+z" },
  Command { id: :redo, label: "Redo", keys: "mod+shift+z" },
  Command { id: :cancel, label: "Drop a stroke that’s under way", keys: "escape" },
]

pub fn run(id: Action) {
  match id {
    :pick(mode) => brush.pick(mode)
    // Halfway through a stroke, the thing to take back is that stroke.
    :undo => if brush.stroke is none { saved.undo() } else { brush.cancel() }
    :redo => if brush.stroke is none { saved.redo() }
    :cancel => brush.cancel()
  }
}
