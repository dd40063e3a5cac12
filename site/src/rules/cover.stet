// Picks a few options so that every need is met. A need lists the options that would meet it.

pub type Need = List<Int>

// The fewest options that meet all the needs, or none if that takes more than `limit`.
pub fn fewest(needs: [Need], limit: Int) -> List<Int>? {
  // A need with few options leaves few ways to go on, so those come first.
  var distinct = List<Need>()
  for need in needs {
    if not distinct.has(need) { distinct.push(need) }
  }

  distinct.sort_by(need => need.size)
  for room in 0..=limit {
    if pick(distinct, room) is some(picked) { return picked }
  }

  none
}

fn pick(needs: [Need], room: Int) -> List<Int>? {
  if needs.is_empty() { return [] }
  if is_hopeless(needs, room) { return none }
  for option in needs[0] {
    if pick(needs.filter(need => not need.has(option)), room - 1) is some(rest) {
      return [option] + rest
    }
  }

  none
}

// Whether `room` picks would be too few, even if each took all of a need's options at once.
fn is_hopeless(needs: [Need], room: Int) -> Bool {
  if needs.is_empty() { return false }
  if room <= 0 { return true }
  is_hopeless(needs.filter(need => not need.any(option => needs[0].has(option))), room - 1)
}
