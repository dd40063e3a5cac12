// Follows the stored energy through a painted week, and prices it.
//
// A timer repeats its week, so Monday starts with whatever Sunday left. The ledger is of the week
// that the battery settles into, which ends with exactly the charge that it started with. A
// painting that drains the battery therefore starts empty too, and gains nothing by it.
import ./battery { Battery, Flow }
import ./home { Conditions, Home }
import ./painting { Painting }
import ./week { Day, Slot, week_size }

// A cost is watt-hours times a Price, which makes it millionths of a penny.
pub const penny = 1_000_000

// No half hour costs or earns this much, whatever the amounts.
const max_half_hour_cost = 100_000 * penny

pub data Ledger { start_level: Int, flows: List<Flow>, cost: Int } where flows.size == week_size

pub fn Ledger.end_level(self) -> Int { @flows[week_size - 1].level }

pub fn Ledger.level_before(self, slot: Slot) -> Int {
  claim if slot > 0 { result == @flows[slot - 1].level } else { result == @start_level }

  if slot == 0 { @start_level } else { @flows[slot - 1].level }
}

pub fn Ledger.day_cost(self, home: Home, day: Day) -> Int {
  claim result
    == range_list(day * 48, day * 48 + 48).sum(slot => cost_of(@flows[slot], home.week[slot]))

  week.slots_of(day).sum(slot => cost_of(@flows[slot], home.week[slot]))
}

pub fn cost_of(flow: Flow, now: Conditions) -> Int {
  // She pays for what the house and the battery take from the grid, and is paid for what's sold.
  claim result
    == (flow.grid_to_house + flow.grid_to_battery + flow.grid_to_standby) * now.price
      - flow.sold * now.export_price

  flow.bought() * now.price - flow.sold * now.export_price
}

// What a meter would charge for a half hour in which `net` came in from the grid. It's written from
// the meter's side, and knows nothing of a Flow.
spec fn metered(net: Int, now: Conditions) -> Int {
  net * if net > 0 { now.price } else { now.export_price }
}

// Rounds to the nearest penny, with a half going up.
pub fn pennies(cost: Int) -> Int {
  claim -500_000 <= cost - result * 1_000_000 < 500_000

  (cost + penny / 2).floor_div(penny)
}

pub fn follow(home: Home, painting: Painting) -> Ledger {
  // The year's claims add up weeks, so they need every week to have a cost.
  claim never panics
  claim result.cost.abs() <= week_size * max_half_hour_cost

  // The week ends with the charge that it started with.
  claim result.end_level() == result.start_level

  // The stored energy stays between the chosen share of the capacity and all of it.
  claim every flow in result.flows {
    home.battery.capacity * home.battery.reserve_percent <= flow.level * 100
      and flow.level <= home.battery.capacity
  }

  // Each half hour starts where the last one ended, and is run as it's painted.
  claim every slot in 0..week_size {
    home.battery.can_hold(result.level_before(slot))
      and result.flows[slot] == run(home, painting, slot, result.level_before(slot))
  }

  // Over the week, the house gets no more from the battery than went in, less the losses.
  claim result.flows.sum(flow => flow.battery_to_house) * 100
    <= result.flows.sum(flow => flow.drawn()) * home.battery.efficiency_percent

  // Nor is standby ever free. The battery takes in a whole week's, on top of what it supplies.
  claim result.flows.sum(flow => flow.taken())
    >= result.flows.sum(flow => flow.battery_to_house) + week_size * home.battery.standby()
  claim result.cost
    == range_list(0, week_size).sum(slot => cost_of(result.flows[slot], home.week[slot]))

  start_level = settled_level(home, painting)
  var flows = List<Flow>(), level = start_level, cost = 0
  for slot in 0..week_size {
    invariant level == level_after(home, painting, start_level, slot)
    invariant flows.size == slot
      and level == if slot == 0 { start_level } else { flows[slot - 1].level }
    invariant every past in 0..slot {
      before = if past == 0 { start_level } else { flows[past - 1].level }
      home.battery.can_hold(before) and flows[past] == run(home, painting, past, before)
    }

    invariant (level - start_level + flows.sum(flow => flow.battery_to_house)) * 100
      <= flows.sum(flow => flow.drawn()) * home.battery.efficiency_percent
    invariant flows.sum(flow => flow.taken())
      >= level
        - start_level
        + flows.sum(flow => flow.battery_to_house)
        + slot * home.battery.standby()
    invariant cost.abs() <= slot * max_half_hour_cost
    invariant cost == range_list(0, slot).sum(past => cost_of(flows[past], home.week[past]))

    flow = run(home, painting, slot, level)
    prove cost_of(flow, home.week[slot]).abs() <= max_half_hour_cost
    level = flow.level
    cost += cost_of(flow, home.week[slot])
    flows.push(flow)
  }

  Ledger { start_level, flows, cost }
}

// A battery that holds all week, leaves the sun alone and has no standby is the same as none.
pub fn without_battery(home: Home) -> Ledger {
  claim never panics
  claim result.cost.abs() <= week_size * max_half_hour_cost
  claim every flow in result.flows { flow.taken() == 0 and flow.battery_to_house == 0 }
  claim result.cost == range_list(0, week_size)
    .sum(slot => metered(home.week[slot].use - home.week[slot].sun, home.week[slot]))

  battery = Battery { ..home.battery, stores_sun_on_hold: false, standby_watts: 0 }
  follow(Home { ..home, battery }, painting.filled(:hold))
}

fn run(home: Home, painting: Painting, slot: Slot, level: Int) -> Flow {
  require home.battery.can_hold(level)
  spec now = home.week[slot]
  claim result == home.battery.run(level, painting[slot], now.use, now.sun)

  // No energy is free. A half hour is charged for all that the house used, and all that was lost or
  // added to the battery, less what the roof made.
  claim cost_of(result, now) == metered(now.use - now.sun + result.lost + result.level - level, now)

  home.battery.run(level, painting[slot], home.week[slot].use, home.week[slot].sun)
}

fn wanted_change(home: Home, painting: Painting, slot: Slot) -> Int {
  home.battery.wanted_change(painting[slot], home.week[slot].use, home.week[slot].sun)
}

// The level after the first `count` half hours.
spec fn level_after(home: Home, painting: Painting, start: Int, count: Int) -> Int {
  if count <= 0 or count > week_size { return start }
  (level_after(home, painting, start, count - 1) + wanted_change(home, painting, count - 1)).clamp(
    home.battery.reserve(),
    home.battery.capacity,
  )
}

// The level from which the week comes back to the same level.
//
// Any start is moved by the same total, except that it can't end lower than an empty start does, or
// higher than a full one. So if the total is a gain, repeating the week climbs to where a full
// start ends, and otherwise it sinks to where an empty one does.
fn settled_level(home: Home, painting: Painting) -> Int {
  claim home.battery.can_hold(result)
  claim level_after(home, painting, result, week_size) == result

  (reserve, capacity) = (home.battery.reserve(), home.battery.capacity)
  var from_empty = reserve, from_full: Int = capacity, total = 0
  for slot in 0..week_size {
    invariant reserve <= from_empty <= from_full <= capacity
    invariant every start in reserve..=capacity {
      level_after(home, painting, start, slot) == (start + total).clamp(from_empty, from_full)
    }

    change = wanted_change(home, painting, slot)
    from_empty = (from_empty + change).clamp(reserve, capacity)
    from_full = (from_full + change).clamp(reserve, capacity)
    total += change
  }

  if total > 0 { from_full } else { from_empty }
}
