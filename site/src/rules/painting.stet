// A painting gives each half hour of the week a mode.
import ./battery { Mode }
import ./week { Period, Slot, day_size, week_size }

pub type Painting = [Mode; week_size]

// One mode for one period, whether it's a stroke of the brush or a window of the timer.
pub data Stroke { mode: Mode, period: Period }

pub fn filled(mode: Mode) -> Painting { [mode; week_size] }

pub fn painted(base: Painting, stroke: Stroke) -> Painting {
  claim every slot in 0..week_size {
    result[slot] == if stroke.period.covers(slot) { stroke.mode } else { base[slot] }
  }

  var painting = base
  for day in 0..7 {
    if not stroke.period.days[day] { continue }
    first = week.slot_at(day, stroke.period.start)
    for offset in 0..stroke.period.length {
      invariant every slot in 0..week_size {
        painting[slot]
          == if is_reached(stroke.period, slot, day, offset) { stroke.mode } else { base[slot] }
      }

      painting[(first + offset) % week_size] = stroke.mode
    }
  }

  painting
}

// Whether the brush has passed `slot` by the time that it's `offset` half hours into `day`'s
// stretch.
spec fn is_reached(period: Period, slot: Slot, day: Int, offset: Int) -> Bool {
  period.covers(slot) and (slot - period.start).floor_mod(week_size) < day * day_size + offset
}
