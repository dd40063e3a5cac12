// Finds where two windows are open at once, which some timers refuse.
import ./painting { Stroke }
import ./week { Slot, week_size }

// From the start of one half hour of the week until the start of another.
pub data Overlap { start: Slot, end: Int }

spec fn share(windows: [Stroke], one: Int, slot: Slot) -> Bool {
  any other in 0..windows.size {
    0 <= one < windows.size
      and other != one
      and windows[one].period.covers(slot)
      and windows[other].period.covers(slot)
  }
}

spec fn is_shared(windows: [Stroke], slot: Slot) -> Bool {
  any one in 0..windows.size { share(windows, one, slot) }
}

pub fn overlaps_another(windows: [Stroke], index: Size) -> Bool {
  require index < windows.size
  claim result == any slot in 0..week_size { share(windows, index, slot) }

  for slot in 0..week_size {
    if windows[index].period.covers(slot) and has_two_open(windows, slot) { return true }
  }

  false
}

// The first stretch, from midnight on Monday, all through which two or more windows are open.
pub fn first_overlap(windows: [Stroke]) -> Overlap? {
  claim (result is none) == every slot in 0..week_size { not is_shared(windows, slot) }
  claim if result is some(found) {
    found.start < found.end <= week_size
      and (every slot in 0..found.end { is_shared(windows, slot) == (slot >= found.start) })
      and (found.end == week_size or not is_shared(windows, found.end))
  }

  shared = List.filled_by(week_size, slot => has_two_open(windows, slot))
  start = try shared.find(true)
  Overlap { start, end: start + (shared[start..].find(false) else week_size - start) }
}

fn has_two_open(windows: [Stroke], slot: Slot) -> Bool {
  claim result == is_shared(windows, slot)

  first = windows.find_where(window => window.period.covers(slot)) else return false
  windows[first + 1..].any(window => window.period.covers(slot))
}
