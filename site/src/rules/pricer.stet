// Prices many paintings of one home quickly, for the search. It gives the ledger's cost without the
// ledger's detail. The numbers are floats, which a browser is fastest at, but all of them are whole
// and small enough to be exact.
import ./battery { Mode }
import ./home { Home }
import ./painting { Painting }
import ./week { week_size }

pub type Pricer {
  reserve: F64,
  capacity: F64,
  efficiency_percent: F64,
  standby: F64,
  // A week of wanted changes for each mode, one after another.
  changes: List<F64>,
  // What each of those half hours costs if the level makes all of its change, or none of it.
  moving_costs: List<F64> = [],
  resting_costs: List<F64> = [],
  shortfalls: List<F64>,
  prices: List<F64>,
  export_prices: List<F64>,
}

pub fn Pricer.new(home: Home) -> Pricer {
  battery = home.battery
  var pricer = Pricer {
    reserve: F64(battery.reserve()),
    capacity: F64(battery.capacity),
    efficiency_percent: F64(battery.efficiency_percent),
    standby: F64(battery.standby()),
    changes: Mode.all.flat_map(
      mode => home.week.map(now => F64(battery.wanted_change(mode, now.use, now.sun)))
    ),
    shortfalls: home.week.map(now => F64(now.use - now.sun)),
    prices: home.week.map(now => F64(now.price)),
    export_prices: home.week.map(now => F64(now.export_price)),
  }

  for index, change in copy pricer.changes {
    pricer.moving_costs.push(pricer.half_hour_cost(index % week_size, change, change))
    pricer.resting_costs.push(pricer.half_hour_cost(index % week_size, change, 0.0))
  }

  pricer
}

pub fn Pricer.cost(self, painting: Painting) -> Int {
  var (slot, level) = @foothold(painting)
  var total = 0.0
  for _ in 0..week_size {
    index = Int(painting[slot]) * week_size + slot
    change = @changes[index]
    next = @within_limits(level + change)
    total += if next == level + change {
      @moving_costs[index]
    } else if next == level {
      @resting_costs[index]
    } else {
      @half_hour_cost(slot, change, next - level)
    }

    level = next
    slot = if slot == week_size - 1 { 0 } else { slot + 1 }
  }

  total.to_int() else panic("a week's cost is a whole number")
}

// The level makes `moved` of the `change` that's wanted, before it comes to a limit.
fn Pricer.half_hour_cost(self, slot: Int, change: F64, moved: F64) -> F64 {
  needed = moved + @standby

  // Standby that the reserve keeps the store from giving isn't charging, and has no loss.
  gain = if moved > change { change + @standby } else { needed }
  loss = if gain > 0.0 { (gain * 100.0 / @efficiency_percent).ceil() - gain } else { 0.0 }
  bought = @shortfalls[slot] + needed + loss
  bought * if bought > 0.0 { @prices[slot] } else { @export_prices[slot] }
}

// Some half hour of the settled week, and the level at which it starts. Once an empty start and a
// full one have come to the same level, so has any other, and that's often on the first day.
fn Pricer.foothold(self, painting: Painting) -> (Int, F64) {
  var from_empty = @reserve, from_full = @capacity, total = 0.0
  for slot in 0..week_size {
    if from_empty == from_full { return (slot, from_empty) }
    change = @changes[Int(painting[slot]) * week_size + slot]
    from_empty = @within_limits(from_empty + change)
    from_full = @within_limits(from_full + change)
    total += change
  }

  (0, if total > 0.0 { from_full } else { from_empty })
}

fn Pricer.within_limits(self, level: F64) -> F64 {
  if level < @reserve { @reserve } else if level > @capacity { @capacity } else { level }
}

// A season's week, and the number of months that it stands for.
pub data Share { home: Home, months: Int }

// Prices one painting that's kept through several seasons, as the sum of their months' weeks.
pub type Blend { parts: List<(Pricer, Int)> }

pub fn Blend.new(shares: [Share]) -> Blend {
  Blend { parts: shares.map(share => (Pricer(share.home), share.months)) }
}

pub fn Blend.cost(self, painting: Painting) -> Int {
  @parts.sum(((pricer, months)) => pricer.cost(painting) * months)
}

pub fn Blend.months(self) -> Int { @parts.sum(((_, months)) => months) }
