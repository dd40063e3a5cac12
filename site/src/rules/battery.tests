// It holds from 1,000 to 5,000 Wh. In half an hour it draws up to 1,000 and gives up to 600.
const small = Battery {
  capacity: 5000,
  reserve_percent: 20,
  charge_watts: 2000,
  supply_watts: 1200,
  efficiency_percent: 80,
  stores_sun_on_hold: false,
}

test "charging takes spare sun first, buys the rest, and loses a fifth" {
  flow = small.run(2000, :charge, 200, 500)
  expect (flow.sun_to_battery, flow.grid_to_battery, flow.lost, flow.level) == (300, 700, 200, 2800)
}

test "a battery that's nearly full draws only what it has room for" {
  flow = small.run(4800, :charge, 100, 0)
  expect (flow.bought(), flow.lost, flow.level) == (350, 50, 5000)
}

test "supplying stops at the reserve" {
  flow = small.run(1150, :supply, 400, 0)
  expect (flow.battery_to_house, flow.grid_to_house, flow.level) == (150, 250, 1000)
}

test "the grid makes up what the battery is too weak to give" {
  flow = small.run(5000, :supply, 1000, 100)
  expect (flow.battery_to_house, flow.grid_to_house, flow.level) == (600, 300, 4400)
}

test "spare sun is stored on Supply, and sold once it's more than the battery can draw" {
  flow = small.run(1000, :supply, 100, 1400)
  expect (flow.sun_to_battery, flow.sold, flow.level) == (1000, 300, 1800)
}

test "on Hold, spare sun is stored only by a battery that's set to" {
  expect small.run(3000, :hold, 100, 600).sold == 500
  expect Battery { ..small, stores_sun_on_hold: true }.run(3000, :hold, 100, 600).level == 3400
  expect small.run(3000, :hold, 700, 0).level == 3000
}

test "a reserve that isn't a whole watt-hour is rounded up" {
  expect Battery { ..small, capacity: 1001, reserve_percent: 10 }.reserve() == 101
}

// It uses 20 Wh in each half hour.
const humming = Battery { ..small, standby_watts: 40 }

expect [0, 1, 39, 40, 200].map(watts => Battery { ..small, standby_watts: watts }.standby())
  == [0, 1, 20, 20, 100]

test "standby comes from the store, even with sun to sell, and leaves the house its full power" {
  held = humming.run(3000, :hold, 100, 600)
  expect (held.sold, held.lost, held.level) == (500, 20, 2980)
  supplied = humming.run(3000, :supply, 600, 0)
  expect (supplied.battery_to_house, supplied.bought(), supplied.level) == (600, 0, 2380)
}

test "charging makes up for standby with the usual loss, and within the usual power" {
  full = humming.run(5000, :charge, 0, 0)
  expect (full.bought(), full.lost, full.level) == (25, 25, 5000)
  filling = humming.run(2000, :charge, 0, 0)
  expect (filling.bought(), filling.lost, filling.level) == (1000, 220, 2780)
}

test "a battery can fill from nothing in a half hour, and pay its standby too" {
  tiny = Battery { ..humming, capacity: 500, reserve_percent: 0 }
  expect tiny.run(0, :charge, 0, 0).bought() == 650
}

test "standby has the last of the store before the house does" {
  flow = humming.run(1150, :supply, 400, 0)
  expect (flow.battery_to_house, flow.grid_to_house, flow.grid_to_standby) == (130, 270, 0)
}

test "at the reserve, standby takes spare sun and then buys, with no loss" {
  flow = humming.run(1005, :hold, 100, 104)
  expect (flow.sun_to_standby, flow.grid_to_standby, flow.sold) == (4, 11, 0)
  expect (flow.lost, flow.level) == (20, 1000)
}

test "a charger that's weaker than the standby leaves the rest to be bought" {
  flow = Battery { ..small, charge_watts: 100, standby_watts: 200 }.run(1000, :charge, 0, 0)
  expect (flow.grid_to_battery, flow.grid_to_standby, flow.lost, flow.level) == (50, 60, 110, 1000)
}

// A half hour worked out a step at a time, from the rules as README.md words them.
fn by_steps(battery: Battery, level: Int, mode: Mode, use: Int, sun: Int) -> Flow {
  standby = battery.standby_watts.ceil_div(2)
  (shortfall, spare) = (max(use - sun, 0), max(sun - use, 0))
  offered = match mode {
    :charge => Int.max_value()
    :hold if not battery.stores_sun_on_hold => 0
    else => spare
  }

  room = battery.capacity - level + standby
  stored = min(min(offered, battery.charge_watts / 2) * battery.efficiency_percent / 100, room)
  drawn = (stored * 100).ceil_div(battery.efficiency_percent)
  usable = level + stored - battery.reserve()
  from_store = min(standby, usable)
  asked = if mode == :supply { min(shortfall, battery.supply_watts / 2) } else { 0 }
  supplied = min(asked, usable - from_store)
  sun_left = max(spare - drawn, 0)
  sun_to_standby = min(sun_left, standby - from_store)
  Flow {
    sun_to_house: sun - spare,
    battery_to_house: supplied,
    grid_to_house: shortfall - supplied,
    sun_to_battery: spare - sun_left,
    grid_to_battery: max(drawn - spare, 0),
    sun_to_standby,
    grid_to_standby: standby - from_store - sun_to_standby,
    sold: sun_left - sun_to_standby,
    lost: drawn - stored + standby,
    level: level + stored - from_store - supplied,
  }
}

// Standby is small, so it matters most close to a limit, and where the sun nearly meets the use.
test "a half hour goes as it does a step at a time" (
  battery: Battery,
  use: Energy,
  sun: Energy,
  gap: u8,
) {
  (low, high) = (battery.reserve(), battery.capacity)
  for level in [low, min(low + gap, high), (low + high) / 2, max(high - gap, low), high] {
    for mode in Mode.all {
      for made in [Int(sun), min(use + gap, max_half_hour_energy), max(use - gap, 0)] {
        expect battery.run(level, mode, use, made) == by_steps(battery, level, mode, use, made)
      }
    }
  }
}
