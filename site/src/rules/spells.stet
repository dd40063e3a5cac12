// Finds the spells in which the battery can't do as it's painted, because it's empty or full.
import ./home { Home }
import ./ledger { Ledger, cost_of }
import ./painting { Painting }
import ./runs { runs }
import ./week { Day, Days, HalfHour, Slot, week_size }

// It's `empty` while the house wants a supply, `charged` while it's still told to charge, or
// `sun_spilled` while it's full and would otherwise store the sun.
pub type Limit = empty | charged | sun_spilled

// A spell is cut at midnight. What follows is `is_continued`, since nothing new happened then.
pub data Spell { limit: Limit, day: Day, start: HalfHour, length: Int, is_continued: Bool }

pub fn Spell.slots(self) -> List<Slot> {
  List.filled_by(@length, offset => week.slot_at(@day, @start + offset))
}

pub fn find_spells(home: Home, painting: Painting, ledger: Ledger) -> List<Spell> {
  limits = List.filled_by(week_size, slot => limit_at(home, painting, ledger, slot))
  var found = List<Spell>()
  for day in 0..7 {
    for run in runs(week.slots_of(day).map(slot => limits[slot])) {
      limit = run.value else continue
      before = (week.slot_at(day, run.start) - 1).floor_mod(week_size)
      found.push(Spell {
        limit,
        day,
        start: run.start,
        length: run.length,
        is_continued: limits[before] == limit,
      })
    }
  }

  found
}

// Only a half hour that begins at the limit counts, so a spell's time is one by which it's certain.
fn limit_at(home: Home, painting: Painting, ledger: Ledger, slot: Slot) -> Limit? {
  spec mode = painting[slot]
  spec before = ledger.level_before(slot)
  spec spare = home.week[slot].sun - home.week[slot].use
  claim (result == :empty) == (mode == :supply and spare < 0 and before == home.battery.reserve())
  claim (result == :charged) == (mode == :charge and before >= home.battery.capacity)

  // Sun is only spilled if there's more to store, once the loss is taken, than the standby uses.
  spec is_spilling = before >= home.battery.capacity
    and (mode == :supply or (mode == :hold and home.battery.stores_sun_on_hold))
  spec storable = min(spare, home.battery.charge_watts / 2) * home.battery.efficiency_percent / 100
  claim (result == :sun_spilled) == (is_spilling and storable > home.battery.standby())

  (now, level) = (home.week[slot], ledger.level_before(slot))
  gain = home.battery.wanted_gain(painting[slot], now.use, now.sun)
  if gain < 0 and level == home.battery.reserve() { return :empty }
  if level < home.battery.capacity { return none }
  if painting[slot] == :charge { return :charged }
  if gain > home.battery.standby() { :sun_spilled } else { none }
}

// A dear half hour is in the top quarter of its day's range of prices. A flat day has none.
pub fn is_dear(home: Home, slot: Slot) -> Bool {
  prices = week.slots_of(slot / week.day_size).map(other => home.week[other].price)
  (lowest, highest) = (prices.min() else 0, prices.max() else 0)
  lowest < highest and (home.week[slot].price - lowest) * 4 >= (highest - lowest) * 3
}

// It's none if the week has no dear half hours.
pub fn bought_when_dear(home: Home, ledger: Ledger) -> Int? {
  dear = List.filled_by(week_size, slot => slot).filter(slot => is_dear(home, slot))
  if dear.is_empty() { none } else { dear.sum(slot => ledger.flows[slot].bought()) }
}

// Whether the battery is empty in any of the day's dear half hours.
pub fn Spell.is_costly(self, home: Home) -> Bool {
  @limit == :empty and @slots().any(slot => is_dear(home, slot))
}

// The time to give for a spell. One that began before midnight has none of its own, unless the
// battery is still empty when power next gets dear.
fn Spell.onset(self, home: Home) -> HalfHour? {
  if not @is_continued { return @start }
  if @limit != :empty { return none }
  first_dear = try @slots()
    .first_where(slot => is_dear(home, slot) and not is_dear(home, (slot - 1).floor_mod(week_size)))
  first_dear % week.day_size
}

// The spells of one kind, summed up over the week.
pub data Finding {
  limit: Limit,
  days: Days,
  earliest: HalfHour?,
  half_hours: Int,
  energy: Int,
  cost: Int,
}

// The energy and cost are of what's bought while the battery is empty in dear hours, or sold while
// it's full. Running out when power is cheap isn't worth a finding.
pub fn findings(home: Home, ledger: Ledger, all: [Spell]) -> List<Finding> {
  [Limit.empty, :sun_spilled, :charged].filter_map(limit => {
    chosen =
      all.filter(spell => spell.limit == limit and (limit != :empty or spell.is_costly(home)))
    if chosen.is_empty() { return none }
    slots =
      chosen.flat_map(spell => spell.slots()).filter(slot => limit != :empty or is_dear(home, slot))
    var days = [false; 7]
    for spell in chosen { days[spell.day] = true }
    Finding {
      limit,
      days,
      earliest: chosen.filter_map(spell => spell.onset(home)).min(),
      half_hours: slots.size,
      energy: slots.sum(slot => ledger.flows[slot].bought() + ledger.flows[slot].sold),
      cost: slots.sum(slot => cost_of(ledger.flows[slot], home.week[slot])),
    }
  })
}
