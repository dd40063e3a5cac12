// The brush, where it's pointing, and the stroke that's under way.
import ../rules/battery { Mode }
import ../rules/painting { Stroke, painted }
import ../rules/reach { Cell, Reach }
import ../rules/week { Period }
import ./saved

pub var mode = Mode.hold
pub var reach = Reach.every_day
pub var cursor = Cell { day: 0, at: 35 }

// Where the stroke began. Nothing is saved until it's finished.
var anchor: Cell? = none

pub live stroke = @anchor.map(from => Stroke { mode: @mode, period: @reach.period(from, @cursor) })

// What a stroke would cover if it ended now, or began and ended here.
pub live footprint = @reach.period(@anchor else @cursor, @cursor)

// A stroke that's under way is shown and priced as if it were finished.
pub live painting = if @stroke is some(stroke) {
  painted(saved.painting, stroke)
} else {
  saved.painting
}

// A stroke is only meant for the season that it began in.
task drop_stroke {
  restart on saved.season.id

  cancel()
}

pub fn pick(chosen: Mode) { @mode = chosen }
pub fn set_reach(chosen: Reach) { @reach = chosen }
pub fn point_at(cell: Cell) { @cursor = cell }
pub fn cancel() { @anchor = none }

pub fn begin() {
  if @anchor is none { @anchor = @cursor }
}

pub fn finish() {
  if @anchor is none { return }
  period = @footprint
  @anchor = none
  paint(period)
}

pub fn paint(period: Period) {
  finished = Stroke { mode: @mode, period }
  saved.repaint(painted(saved.painting, finished))
}
