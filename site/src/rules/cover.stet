// Picks a few options so that every need is met. A need lists the options that would meet it.

pub type Need = List<Int>

pub spec fn meets(picked: [Int], needs: [Need]) -> Bool {
  every need in needs {
    any option in need { picked.has(option) }
  }
}

// No way of picking `count` options, or fewer, meets all the needs.
pub spec fn takes_more_than(count: Int, needs: [Need]) -> Bool {
  every picked: List<Int> { picked.size > count or not meets(picked, needs) }
}

// The fewest options that meet all the needs, or none if that takes more than `limit`.
pub fn fewest(needs: [Need], limit: Size) -> List<Int>? {
  claim if result is some(picked) {
    meets(picked, needs) and takes_more_than(picked.size - 1, needs)
  }

  claim if result is none { takes_more_than(limit, needs) }

  // A need with few options leaves few ways to go on, so those come first.
  var distinct = List<Need>()
  for need in needs {
    if not distinct.has(need) { distinct.push(need) }
  }

  distinct.sort_by(need => need.size)
  prove every need in distinct { needs.has(need) }
  prove every need in needs { distinct.has(need) }
  for room in 0..limit + 1 {
    invariant takes_more_than(room - 1, needs)

    if pick(distinct, room) is some(picked) { return picked }
  }

  none
}

fn pick(needs: [Need], room: Int) -> List<Int>? {
  require room >= 0
  claim if result is some(picked) { picked.size <= room and meets(picked, needs) }
  claim if result is none { takes_more_than(room, needs) }

  if needs.is_empty() { return [] }
  if is_hopeless(needs, room) { return none }
  for option in needs[0] {
    unmet = needs.filter(need => not need.has(option))
    if pick(unmet, room - 1) is some(rest) { return [option] + rest }
    prove every picked: List<Int> {
      if picked.has(option) and meets(picked, needs) { picked.size > room }
    } by {
      without(option, picked, needs, unmet, room)
    }
  }

  none
}

// Whether `room` picks would be too few, even if each took all of a need's options at once.
fn is_hopeless(needs: [Need], room: Int) -> Bool {
  claim if result { takes_more_than(room, needs) } else { needs.is_empty() or room > 0 }

  if needs.is_empty() { return false }
  if room <= 0 { return true }
  apart = needs.filter(need => not need.any(option => needs[0].has(option)))
  if not is_hopeless(apart, room - 1) { return false }
  prove every picked: List<Int> {
    if meets(picked, needs) { picked.size > room }
  } by {
    if needs[0].first_where(option => picked.has(option)) is some(option) {
      without(option, picked, needs, apart, room)
    }
  }

  true
}

// Once an option is spent, the rest of what was picked has to meet the needs that it's no use to.
proof fn without(spent: Int, picked: [Int], needs: [Need], unmet: [Need], room: Int) {
  require picked.has(spent) and meets(picked, needs) and takes_more_than(room - 1, unmet)
  require every need in unmet { needs.has(need) and not need.has(spent) }
  claim picked.size > room

  rest = picked.filter(option => option != spent)
  prove rest.size < picked.size
  prove meets(rest, unmet)
}
