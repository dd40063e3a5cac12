// The four things that vary through the week, and the ways to change one of them.
import ./battery { max_half_hour_energy }
import ./home { Conditions, Home, max_price }
import ./week { Period, Slot, week_size }

// Each is counted in thousandths: of a kilowatt-hour, or of a penny for one.
pub table Series | label: Str      | is_price: Bool {
  price          | "Prices"        | true
  use            | "Household use" | false
  sun            | "Solar"         | false
  export_price   | "Export prices" | true
}

pub fn Series.lowest(self) -> Int {
  if @is_price { -max_price } else { 0 }
}

pub fn Series.highest(self) -> Int {
  if @is_price { max_price } else { max_half_hour_energy }
}

pub fn Series.allows(self, amount: Int) -> Bool { @lowest() <= amount <= @highest() }

pub fn Series.at(self, now: Conditions) -> Int {
  match self {
    :price => now.price
    :use => now.use
    :sun => now.sun
    :export_price => now.export_price
  }
}

pub fn Series.amounts(self, home: Home) -> List<Int> { home.week.map(now => @at(now)) }

pub fn Series.set(self, edit home: Home, slot: Slot, amount: Int) {
  require @allows(amount)
  claim @at(home.week[slot]) == amount and home.battery == old home.battery
  claim every other: Series {
    every at in 0..week_size {
      (other == self and at == slot) or other.at(home.week[at]) == other.at((old home).week[at])
    }
  }

  match self {
    :price => home.week[slot].price = amount
    :use => home.week[slot].use = amount
    :sun => home.week[slot].sun = amount
    :export_price => home.week[slot].export_price = amount
  }
}

pub fn Series.set_period(self, edit home: Home, period: Period, amount: Int) {
  require @allows(amount)

  for slot in 0..week_size {
    if period.covers(slot) { @set(edit home, slot, amount) }
  }
}

// `onto`, with this series' amounts taken from another home.
pub fn Series.copied(self, from: Home, onto: Home) -> Home {
  claim every other: Series {
    every slot in 0..week_size {
      other.at(result.week[slot])
        == other.at(if other == self { from.week[slot] } else { onto.week[slot] })
    }
  }

  var home = copy onto
  for slot in 0..week_size { @set(edit home, slot, @at(from.week[slot])) }
  home
}

pub type ScaleRefusal = no_shape | too_large

// Stretches the week's shape until it adds up to exactly `total`. A refusal changes nothing.
pub fn Series.scale(self, edit home: Home, total: Int) {
  require not @is_price and total >= 0
  spec before = @amounts(old home)
  claim if fails { identical(home, old home) } else { @amounts(home).sum() == total }

  // Each half hour gets its share of the total, to within a watt-hour.
  claim if succeeds and total > 0 {
    every slot in 0..week_size {
      (@at(home.week[slot]) * before.sum() - before[slot] * total).abs() < before.sum()
    }
  }

  // It's only refused if there's no shape, or a half hour couldn't hold its share.
  claim if fails {
    (before.sum() == 0 and total > 0)
      or total > week_size * @highest()
      or any amount in before { amount * total > @highest() * before.sum() }
  }

  amounts = @amounts(home)
  old_total = amounts.sum()
  if old_total == 0 and total > 0 { fail ScaleRefusal.no_shape }
  if total > week_size * @highest() { fail ScaleRefusal.too_large }
  if old_total == 0 { return }

  // What rounding leaves over from one half hour is carried into the next.
  var scaled = List<Int>(), carry = 0
  for at, amount in amounts {
    invariant 0 <= carry < old_total
      and scaled.sum() * old_total + carry == total * amounts[..at].sum()
    invariant scaled.size == at and every past in 0..at {
      scaled[past] >= 0 and (scaled[past] * old_total - amounts[past] * total).abs() < old_total
    }

    due = amount * total + carry
    scaled.push(due / old_total)
    carry = due % old_total
  }

  if not scaled.all(amount => @allows(amount)) { fail ScaleRefusal.too_large }
  for slot, amount in scaled {
    invariant every past in 0..slot { @at(home.week[past]) == scaled[past] }

    @set(edit home, slot, amount)
  }

  prove @amounts(home) == scaled
}
