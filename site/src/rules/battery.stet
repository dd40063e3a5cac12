// What a battery does in one half hour. Energy is counted in whole watt-hours, so none is made or
// lost by rounding.
import json { Json }

pub const max_half_hour_energy = 25_000

// What a house uses, or a roof makes, in half an hour.
pub type Energy = Int where 0 <= it <= max_half_hour_energy
pub type Capacity = Int where 500 <= it <= 100_000
pub type Watts = Int where 100 <= it <= 30_000
pub type ReservePercent = Int where 0 <= it <= 100
pub type EfficiencyPercent = Int where 50 <= it <= 100
pub type StandbyWatts = Int where 0 <= it <= 200

pub table Mode | label: Str {
  charge       | "Charge"
  hold         | "Hold"
  supply       | "Supply"
}

pub data Battery is Json {
  capacity: Capacity,
  reserve_percent: ReservePercent,
  charge_watts: Watts,
  supply_watts: Watts,
  // The whole round trip's loss is taken on the way in, so what's stored can all be given back.
  efficiency_percent: EfficiencyPercent,
  stores_sun_on_hold: Bool,
  // What its own electronics use, day and night.
  standby_watts: StandbyWatts = 0,
}

// Where one half hour's energy went, and the level at which it left the battery.
pub data Flow {
  sun_to_house: Int,
  battery_to_house: Int,
  grid_to_house: Int,
  sun_to_battery: Int,
  grid_to_battery: Int,
  // The standby that the store couldn't give, since it was down to the reserve.
  sun_to_standby: Int,
  grid_to_standby: Int,
  sold: Int,
  // The loss in charging, and all of the standby.
  lost: Int,
  level: Int,
}

pub fn Flow.bought(self) -> Int { @grid_to_house + @grid_to_battery + @grid_to_standby }
pub fn Flow.drawn(self) -> Int { @sun_to_battery + @grid_to_battery }

// All that went into the battery, whether to charge it or straight to its electronics.
pub fn Flow.taken(self) -> Int { @drawn() + @sun_to_standby + @grid_to_standby }

// The lowest that the battery may go. It's rounded up, so it's never under the chosen share.
pub fn Battery.reserve(self) -> Int {
  claim result * 100 >= @capacity * @reserve_percent > (result - 1) * 100
  claim 0 <= result <= @capacity

  (@capacity * @reserve_percent + 99) / 100
}

pub fn Battery.can_hold(self, level: Int) -> Bool { @reserve() <= level <= @capacity }

// A half hour's standby, rounded up to a whole watt-hour.
pub fn Battery.standby(self) -> Int {
  claim result * 2 >= @standby_watts > (result - 1) * 2

  (@standby_watts + 1) / 2
}

// How far the level would move if the battery could never be full or empty.
pub fn Battery.wanted_change(self, mode: Mode, use: Energy, sun: Energy) -> Int {
  @wanted_gain(mode, use, sun) - @standby()
}

// The part of that which the mode asks for. It's below zero when the house wants a supply.
pub fn Battery.wanted_gain(self, mode: Mode, use: Energy, sun: Energy) -> Int {
  // `run`'s claims fix the amount. These fix the direction, which also counts at a limit.
  claim (result < 0) == (mode == :supply and use > sun)
  claim if mode == :charge { result > 0 }
  claim if mode != :charge and result > 0 { sun > use and @stores_sun_on(mode) }

  most_drawn = @charge_watts / 2
  if mode == :charge { return most_drawn * @efficiency_percent / 100 }
  if use > sun {
    return if mode == :supply { -min(use - sun, @supply_watts / 2) } else { 0 }
  }

  if mode == :hold and not @stores_sun_on_hold { return 0 }
  min(sun - use, most_drawn) * @efficiency_percent / 100
}

spec fn Battery.stores_sun_on(self, mode: Mode) -> Bool { mode != :hold or @stores_sun_on_hold }

// Whether a half hour stored all that it could of `offered`. Either it filled the battery, or one
// more watt-hour would have taken more than was offered, or more than the battery can draw.
spec fn Battery.stored_all_of(self, offered: Int, flow: Flow) -> Bool {
  stored = flow.drawn() - (flow.lost - @standby())
  flow.level == @capacity
    or (stored + 1) * 100 > min(offered, @charge_watts / 2) * @efficiency_percent
}

// What the battery has to draw in order to store `gain`. Rounding counts as a loss.
pub fn Battery.draw_for(self, gain: Int) -> Int {
  require 0 <= gain <= @capacity + @standby()
  claim result * @efficiency_percent >= gain * 100 > (result - 1) * @efficiency_percent
  claim result >= gain

  (gain * 100 + @efficiency_percent - 1) / @efficiency_percent
}

// Runs one half hour from `level`. The sun serves the house first, and then the battery.
pub fn Battery.run(self, level: Int, mode: Mode, use: Energy, sun: Energy) -> Flow {
  require @can_hold(level)
  claim @can_hold(result.level)
  claim result.level == (level + @wanted_change(mode, use, sun)).clamp(@reserve(), @capacity)

  // Every watt-hour of the house, the roof and the battery is accounted for, and none runs
  // backward.
  claim result.sun_to_house + result.battery_to_house + result.grid_to_house == use
  claim result.sun_to_house + result.sun_to_battery + result.sun_to_standby + result.sold == sun
  claim result.level == level + result.taken() - result.lost - result.battery_to_house
  claim result.sun_to_house >= 0 and result.battery_to_house >= 0 and result.grid_to_house >= 0
  claim result.sun_to_battery >= 0 and result.grid_to_battery >= 0 and result.sold >= 0
  claim result.sun_to_standby >= 0 and result.grid_to_standby >= 0

  // The loss is all of the standby, and the battery's share of what it drew, to within a watt-hour
  // and never less.
  claim 0 <= (result.lost - @standby()) * 100 - result.drawn() * (100 - @efficiency_percent) < 100

  // Standby turns to the sun or the grid only once it has had all that the store can give, and no
  // more is taken than it needs. So that's no way to charge the battery, or to supply the house.
  spec from_outside = result.sun_to_standby + result.grid_to_standby
  claim from_outside <= @standby()
  claim if from_outside > 0 { result.level == @reserve() and result.battery_to_house == 0 }

  // The battery keeps to its power, and does only what the mode allows.
  claim result.drawn() * 2 <= @charge_watts and result.battery_to_house * 2 <= @supply_watts
  claim mode == :charge or result.grid_to_battery == 0
  claim mode == :supply or result.battery_to_house == 0

  // On Supply, the house buys only once the battery is at its reserve or at full power.
  claim if mode == :supply and result.grid_to_house > 0 {
    result.level == @reserve() or result.battery_to_house == @supply_watts / 2
  }

  // Charge runs at full power until the battery is full. Spare sun is stored in the same way,
  // unless the battery is set to leave it alone on Hold.
  claim if mode == :charge { @stored_all_of(@charge_watts / 2, result) }
  claim if @stores_sun_on(mode) { @stored_all_of(sun - use, result) }
  claim if not @stores_sun_on(mode) {
    result.drawn() == 0 and result.level == max(level - @standby(), @reserve())
  }

  // The sun serves the house first, and is never sold while anything is bought. Nor does the
  // battery lose energy by charging and supplying at once.
  claim result.sun_to_house == min(use, sun)
  claim result.sold == 0
    or result.grid_to_house + result.grid_to_battery + result.grid_to_standby == 0
  claim result.drawn() == 0 or result.battery_to_house == 0

  next = (level + @wanted_change(mode, use, sun)).clamp(@reserve(), @capacity)

  // What has to come in for the level to end there, with the standby paid. Charging brings in what
  // it can, and the rest is standby that the store couldn't give.
  needed = next - level + @standby()
  gain = max(min(needed, @wanted_gain(mode, use, sun)), 0)
  unmet_standby = max(needed, 0) - gain
  drawn = @draw_for(gain)
  battery_to_house = max(-needed, 0)
  sun_to_house = min(use, sun)
  sun_to_battery = min(sun - sun_to_house, drawn)
  sun_to_standby = min(sun - sun_to_house - sun_to_battery, unmet_standby)
  Flow {
    sun_to_house,
    battery_to_house,
    grid_to_house: use - sun_to_house - battery_to_house,
    sun_to_battery,
    grid_to_battery: drawn - sun_to_battery,
    sun_to_standby,
    grid_to_standby: unmet_standby - sun_to_standby,
    sold: sun - sun_to_house - sun_to_battery - sun_to_standby,
    lost: drawn - gain + @standby(),
    level: next,
  }
}
