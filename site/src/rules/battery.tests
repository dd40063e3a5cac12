// It holds from 1,000 to 5,000 Wh. In half an hour it draws up to 1,000 and gives up to 600.
const small = Battery {
  capacity: 5000,
  reserve_percent: 20,
  charge_watts: 2000,
  supply_watts: 1200,
  efficiency_percent: 80,
  stores_sun_on_hold: false,
}

test "charging takes spare sun first, buys the rest, and loses a fifth" {
  flow = small.run(2000, :charge, 200, 500)
  expect (flow.sun_to_battery, flow.grid_to_battery, flow.lost, flow.level) == (300, 700, 200, 2800)
}

test "a battery that's nearly full draws only what it has room for" {
  flow = small.run(4800, :charge, 100, 0)
  expect (flow.bought(), flow.lost, flow.level) == (350, 50, 5000)
}

test "supplying stops at the reserve" {
  flow = small.run(1150, :supply, 400, 0)
  expect (flow.battery_to_house, flow.grid_to_house, flow.level) == (150, 250, 1000)
}

test "the grid makes up what the battery is too weak to give" {
  flow = small.run(5000, :supply, 1000, 100)
  expect (flow.battery_to_house, flow.grid_to_house, flow.level) == (600, 300, 4400)
}

test "spare sun is stored on Supply, and sold once it's more than the battery can draw" {
  flow = small.run(1000, :supply, 100, 1400)
  expect (flow.sun_to_battery, flow.sold, flow.level) == (1000, 300, 1800)
}

test "on Hold, spare sun is stored only by a battery that's set to" {
  expect small.run(3000, :hold, 100, 600).sold == 500
  expect Battery { ..small, stores_sun_on_hold: true }.run(3000, :hold, 100, 600).level == 3400
  expect small.run(3000, :hold, 700, 0).level == 3000
}

test "a reserve that isn't a whole watt-hour is rounded up" {
  expect Battery { ..small, capacity: 1001, reserve_percent: 10 }.reserve() == 101
}
