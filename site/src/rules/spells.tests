import ./battery
import ./fixtures { over, plain_home, stroke }
import ./painting { Stroke }
import ./plan
import ./presets { Preset }
import ./series { Series }

fn monday(home: Home, painting: Painting) -> List<(Limit, Int, Int)> {
  find_spells(home, painting, ledger.follow(home, painting))
    .filter(spell => spell.day == 0)
    .map(spell => (spell.limit, Int(spell.start), spell.length))
}

test "it's full before the charge ends, and empty four hours into the supply" {
  painting = over(:supply, [stroke(:charge, 0, 8)])
  expect monday(plain_home(), painting) == [(:charged, 5, 3), (:empty, 16, 32)]
}

test "holding an empty or a full battery is no spell, and nor is filling just in time" {
  painting = over(:hold, [stroke(:charge, 0, 5), stroke(:supply, 32, 40)])
  expect monday(plain_home(), painting).is_empty()
}

test "only the top of a day's prices is dear, and a flat day has no dear hours" {
  var home = plain_home()
  expect [0, 8, 31, 32, 39, 40].filter(slot => is_dear(home, slot)) == [32, 39]
  Preset.flat_price.apply(edit home.week)
  expect not is_dear(home, 32)
}

test "a spell that runs through midnight doesn't begin again" {
  painting = over(:supply, [stroke(:charge, 20, 25)])
  all = find_spells(plain_home(), painting, ledger.follow(plain_home(), painting))
  expect all[..2].map(spell => (Int(spell.start), spell.is_continued)) == [(0, true), (33, false)]
}

test "the spells are just the half hours in which the battery stood still at a limit" (
  presets: List<Preset>,
  background: battery.Mode,
  strokes: List<Stroke>,
) {
  var home = plan.example().home(0)
  for preset in presets { preset.apply(edit home.week) }
  painting = over(background, strokes)
  followed = ledger.follow(home, painting)
  var marks: List<Limit?> = List.filled(week_size, none)
  for spell in find_spells(home, painting, followed) {
    for slot in spell.slots() {
      expect marks[slot] is none
      marks[slot] = spell.limit
    }
  }

  // This goes by where the energy went, where the code goes by what the battery wanted.
  for slot, flow in followed.flows {
    is_still = flow.drawn() == 0 and flow.battery_to_house == 0
    mode = painting[slot]
    expect (marks[slot] == :empty) == (is_still and mode == :supply and flow.grid_to_house > 0)
    expect (marks[slot] == :charged) == (is_still and mode == :charge)
    if flow.sold != 1 {
      expect (marks[slot] == :sun_spilled) == (is_still and mode != :charge and flow.sold > 0)
    }
  }
}

test "she never starts to buy dear power for an empty battery before the time that she's told" (
  presets: List<Preset>,
  strokes: [Stroke; 3],
) {
  var home = plain_home()
  for preset in presets { preset.apply(edit home.week) }
  painting = over(:supply, strokes)
  followed = ledger.follow(home, painting)
  told = findings(home, followed, find_spells(home, painting, followed))
    .first_where(finding => finding.limit == :empty)
  is_caught_out = List.filled_by(week_size, slot => {
    flow = followed.flows[slot]
    painting[slot] == :supply
      and flow.battery_to_house == 0
      and flow.grid_to_house > 0
      and is_dear(home, slot)
  })

  expect (told is not none) == is_caught_out.has(true)
  finding = told else return
  for slot in 0..week_size {
    if is_caught_out[slot] and not is_caught_out[(slot - 1).floor_mod(week_size)] {
      expect finding.days[slot / 48] and finding.earliest is some(at) and at <= slot % 48
    }
  }
}

test "dear hours that run on past midnight don't make an evening's spell begin at 00:00" {
  var home = plain_home()
  Series.price.set_period(edit home.week, week.between(week.every_day, 32, 1), 40_000)
  painting = over(:supply, [stroke(:charge, 1, 32)])
  followed = ledger.follow(home, painting)
  expect findings(home, followed, find_spells(home, painting, followed))[0].earliest == 40
}

fn home_with_standby(watts: battery.StandbyWatts) -> Home {
  var home = plain_home()
  home.battery.standby_watts = watts
  home
}

test "standby fills it later and empties it sooner, but sinking on Hold isn't running out" {
  home = home_with_standby(200)
  expect monday(home, over(:supply, [stroke(:charge, 0, 8)]))
    == [(:charged, 6, 2), (:empty, 15, 33)]
  expect monday(home, over(:hold, [stroke(:charge, 0, 1)])).is_empty()
}

test "sun that only makes up for standby isn't sun to spare" {
  sun = each(0..40)
  var home = home_with_standby(40)
  home.battery.stores_sun_on_hold = true
  Series.sun.set_period(edit home.week, week.between(week.every_day, 20, 21), 500 + sun)

  // It's full at 10:00. Of 27 spare watt-hours it could store 21, which is one more than it uses.
  found = monday(home, over(:hold, [stroke(:charge, 0, 20)]))
  expect found.has((:sun_spilled, 20, 1)) == (sun >= 27)
}

test "whatever the standby, a mark is only made where the battery lets her down" (
  watts: battery.StandbyWatts,
  presets: List<Preset>,
  background: battery.Mode,
  strokes: List<Stroke>,
) {
  var home = plan.example().home(0)
  home.battery.standby_watts = watts
  for preset in presets { preset.apply(edit home.week) }
  painting = over(background, strokes)
  followed = ledger.follow(home, painting)
  for spell in find_spells(home, painting, followed) {
    for flow in spell.slots().map(slot => followed.flows[slot]) {
      expect match spell.limit {
        :empty => flow.battery_to_house == 0 and flow.grid_to_house > 0
        :charged => flow.level == home.battery.capacity
        :sun_spilled => flow.level == home.battery.capacity and flow.sold > 0
      }
    }
  }
}
