// The four things that vary through the week, and the ways to change one of them.
import ./battery { max_half_hour_energy }
import ./home { Conditions, TypicalWeek, max_price }
import ./week { Period, Slot, week_size }

// Each is counted in thousandths: of a kilowatt-hour, or of a penny for one.
pub table Series | label: Str      | is_price: Bool {
  price          | "Prices"        | true
  use            | "Household use" | false
  sun            | "Solar"         | false
  export_price   | "Export prices" | true
}

pub fn Series.lowest(self) -> Int {
  if @is_price { -max_price } else { 0 }
}

pub fn Series.highest(self) -> Int {
  if @is_price { max_price } else { max_half_hour_energy }
}

pub fn Series.allows(self, amount: Int) -> Bool { @lowest() <= amount <= @highest() }

pub fn Series.at(self, now: Conditions) -> Int {
  match self {
    :price => now.price
    :use => now.use
    :sun => now.sun
    :export_price => now.export_price
  }
}

pub fn Series.amounts(self, typical: TypicalWeek) -> List<Int> { typical.map(now => @at(now)) }

pub fn Series.set(self, edit typical: TypicalWeek, slot: Slot, amount: Int) {
  require @allows(amount)
  claim @at(typical[slot]) == amount
  claim every other: Series {
    every at in 0..week_size {
      (other == self and at == slot) or other.at(typical[at]) == other.at((old typical)[at])
    }
  }

  match self {
    :price => typical[slot].price = amount
    :use => typical[slot].use = amount
    :sun => typical[slot].sun = amount
    :export_price => typical[slot].export_price = amount
  }
}

pub fn Series.set_period(self, edit typical: TypicalWeek, period: Period, amount: Int) {
  require @allows(amount)

  for slot in 0..week_size {
    if period.covers(slot) { @set(edit typical, slot, amount) }
  }
}

// `onto`, with this series' amounts taken from another week.
pub fn Series.copied(self, from: TypicalWeek, onto: TypicalWeek) -> TypicalWeek {
  claim every other: Series {
    every slot in 0..week_size {
      other.at(result[slot]) == other.at(if other == self { from[slot] } else { onto[slot] })
    }
  }

  var typical = copy onto
  for slot in 0..week_size { @set(edit typical, slot, @at(from[slot])) }
  typical
}

pub type ScaleRefusal = no_shape | too_large

// Stretches the week's shape until it adds up to exactly `total`. A refusal changes nothing.
pub fn Series.scale(self, edit typical: TypicalWeek, total: Int) {
  require not @is_price and total >= 0
  spec before = @amounts(old typical)
  claim if fails { identical(typical, old typical) } else { @amounts(typical).sum() == total }

  // Each half hour gets its share of the total, to within a watt-hour.
  claim if succeeds and total > 0 {
    every slot in 0..week_size {
      (@at(typical[slot]) * before.sum() - before[slot] * total).abs() < before.sum()
    }
  }

  // It's only refused if there's no shape, or a half hour couldn't hold its share.
  claim if fails {
    (before.sum() == 0 and total > 0)
      or total > week_size * @highest()
      or any amount in before { amount * total > @highest() * before.sum() }
  }

  amounts = @amounts(typical)
  old_total = amounts.sum()
  if old_total == 0 and total > 0 { fail ScaleRefusal.no_shape }
  if total > week_size * @highest() { fail ScaleRefusal.too_large }
  if old_total == 0 { return }

  // What rounding leaves over from one half hour is carried into the next.
  var scaled = List<Int>(), carry = 0
  for at, amount in amounts {
    invariant 0 <= carry < old_total
      and scaled.sum() * old_total + carry == total * amounts[..at].sum()
    invariant scaled.size == at and every past in 0..at {
      scaled[past] >= 0 and (scaled[past] * old_total - amounts[past] * total).abs() < old_total
    }

    due = amount * total + carry
    scaled.push(due / old_total)
    carry = due % old_total
  }

  if not scaled.all(amount => @allows(amount)) { fail ScaleRefusal.too_large }
  for slot, amount in scaled {
    invariant every past in 0..slot { @at(typical[past]) == scaled[past] }

    @set(edit typical, slot, amount)
  }

  prove @amounts(typical) == scaled
}
