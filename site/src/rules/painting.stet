// A painting gives each half hour of the week a mode.
import ./battery { Mode }
import ./week { Period, week_size }

pub type Painting = [Mode; week_size]

// One mode for one period, whether it's a stroke of the brush or a window of the timer.
pub data Stroke { mode: Mode, period: Period }

pub fn filled(mode: Mode) -> Painting { [mode; week_size] }

pub fn painted(base: Painting, stroke: Stroke) -> Painting {
  claim every slot in 0..week_size {
    result[slot] == if stroke.period.covers(slot) { stroke.mode } else { base[slot] }
  }

  var painting = base
  for slot in 0..week_size {
    if stroke.period.covers(slot) { painting[slot] = stroke.mode }
  }

  painting
}
