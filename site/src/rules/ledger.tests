import ./battery { Battery }
import ./fixtures { over, plain_home, stroke }
import ./painting { Stroke }
import ./plan
import ./timer
import ./week

test "a battery that holds all week costs the same as none" {
  home = plain_home()
  expect pennies(without_battery(home).cost) == 7 * 520
  expect pennies(follow(home, over(:hold, [])).cost) == 7 * 520
}

test "charging at night for the evening saves £1.60 a day, and costs 50p" {
  ledger = follow(plain_home(), over(:hold, [stroke(:charge, 0, 8), stroke(:supply, 32, 40)]))
  expect pennies(ledger.cost) == 7 * (520 - 160 + 50)
  expect [0, 1, 4, 5, 32, 33, 40].map(slot => ledger.level_before(slot))
    == [1000, 1800, 4200, 5000, 5000, 4500, 1000]
}

test "draining a battery that's never charged saves nothing" {
  expect pennies(follow(plain_home(), over(:supply, [])).cost) == 7 * 520
}

test "a charge on Sunday night is there on Monday" {
  sunday_night = stroke(:charge, 46, 0, days: week.only(6))
  ledger = follow(plain_home(), over(:supply, [sunday_night]))
  expect (ledger.start_level, ledger.end_level()) == (2600, 2600)

  // It buys 2 kWh at 20p, and spares 1.6 kWh at 10p.
  expect pennies(ledger.cost) == 7 * 520 + 40 - 16
}

test "spare sun is sold at the export price, and a price below zero pays" {
  var home = plain_home()
  home.battery.stores_sun_on_hold = true
  home.week[0] = Conditions { use: 200, sun: 1200, price: 9, export_price: 5 }
  home.week[1] = Conditions { use: 200, sun: 0, price: -3, export_price: 5 }
  flows = without_battery(home).flows
  expect [0, 1].map(slot => cost_of(flows[slot], home.week[slot])) == [-5000, -600]
}

test "the ledger is of the week that repeating the painting settles into" (
  battery: Battery,
  strokes: List<Stroke>,
) {
  home = Home { ..plain_home(), battery }
  painting = over(:hold, strokes)
  var level = battery.reserve(), last_start = -1
  while level != last_start {
    last_start = level
    for slot in 0..week_size { level = battery.run(level, painting[slot], 500, 0).level }
  }

  expect follow(home, painting).start_level == level
}

expect [499_999, 500_000, -500_000, -500_001].map(pennies) == [0, 1, 0, -1]

test "the days' costs add up to the week's, before they're rounded" (strokes: List<Stroke>) {
  home = plan.example().home(0)
  ledger = follow(home, over(:supply, strokes))
  expect List.filled_by(7, day => ledger.day_cost(home, day)).sum() == ledger.cost
}

test "no battery is the same whatever the standby" (standby_watts: battery.StandbyWatts) {
  var home = plan.example().home(0)
  bare = without_battery(home)
  home.battery.standby_watts = standby_watts
  expect without_battery(home) == bare
}

test "a battery that's never charged sits at its reserve, and buys its standby" (
  mode: timer.IdleMode,
) {
  var home = plain_home()
  home.battery.standby_watts = 40
  ledger = follow(home, over(mode, []))
  expect ledger.flows.all(flow => (flow.level, flow.bought(), flow.lost) == (1000, 520, 20))

  // That's 4% on top of the house's £36.40.
  expect pennies(ledger.cost) == 3786
}
