// What can happen while an entry is under way: a save in another tab, or a stray click.
import random
import test_tabs { BrowserTab, css }
import ./helpers {
  click_beside_dialog, day_costs, open_grid, open_plan, save_elsewhere, saved_plan, type_in_cell,
}
import ./rules/battery { Battery }
import ./rules/fixtures { apply_presets, change_week, plain_plan, stroke }
import ./rules/plan { Plan }
import ./rules/timer { Timer }

with test_tabs

test "saving the timer keeps the number of windows that another tab has set" {
  tab = open_plan(plain_plan([]))
  tab.click("Edit Timer")
  tab.type("A window can be set for", "Any days")
  other = test_tabs.open_tab("/")
  other.click("Edit Timer")
  other.type("Windows it holds", "1")
  other.click("Save")
  tab.click("Save")
  expect tab.texts(css(".setup-card"))[5] == "Timer 1 window Any days"
}

test "typing over Monday's price keeps the Tuesday price that another tab has set" {
  var plan = plain_plan([])
  tab = open_plan(plan)
  open_grid(tab, "Prices", right: 1)
  type_in_cell(tab, "110")
  change_week(edit plan, 0, typical => typical[48].price = 50_000)
  save_elsewhere(tab, plan)
  tab.press("enter")
  expect day_costs(tab)[..2] == ["£5.70", "£5.40"]
}

// It differs from the plain plan in each field of the battery and the timer, and in every series.
fn other_plan() -> Plan {
  var plan = plain_plan([stroke(:charge, 0, 8)])
  apply_presets(edit plan, 0, [:flat_price, :home_by_day, :winter, :unpaid])
  plan.battery = Battery {
    capacity: 8000,
    reserve_percent: 5,
    charge_watts: 3000,
    supply_watts: 4000,
    efficiency_percent: 95,
    stores_sun_on_hold: true,
    standby_watts: 25,
  }

  plan.timer = Timer {
    window_count: 1,
    day_choice: :any_days,
    can_cross_midnight: false,
    idle_mode: :hold,
  }

  plan.currency = :euro
  plan
}

table Entry  | card: Str | label: Str                  | text: Str {
  capacity   | "Battery" | "Capacity (kWh)"            | "7"
  reserve    | "Battery" | "Reserve (%)"               | "7"
  charge     | "Battery" | "Charges at (kW)"           | "7"
  supply     | "Battery" | "Supplies up to (kW)"       | "7"
  efficiency | "Battery" | "Round-trip efficiency (%)" | "70"
  standby    | "Battery" | "Standby (W)"               | "7"
  windows    | "Timer"   | "Windows it holds"          | "3"
  days       | "Timer"   | "A window can be set for"   | "Weekdays or weekend"
  idle_mode  | "Timer"   | "Outside its windows"       | "It holds"
  some_hours | "Prices"  | "pence per kWh"             | "7"
  cell       | "Prices"  | ""                          | "7"
}

fn Entry.begin(self, tab: BrowserTab) {
  if self == :cell {
    open_grid(tab, @card, right: 1)
    type_in_cell(tab, @text)
  } else {
    tab.click("Edit {@card}")
    tab.type(@label, @text)
  }
}

fn Entry.finish(self, tab: BrowserTab) {
  match self {
    :cell => tab.press("enter")
    :some_hours => tab.click("Set these hours")
    else => tab.click("Save")
  }
}

fn Entry.apply(self, edit plan: Plan) {
  match self {
    :capacity => plan.battery.capacity = 7000
    :reserve => plan.battery.reserve_percent = 7
    :charge => plan.battery.charge_watts = 7000
    :supply => plan.battery.supply_watts = 7000
    :efficiency => plan.battery.efficiency_percent = 70
    :standby => plan.battery.standby_watts = 7
    :windows => plan.timer.window_count = 3
    :days => plan.timer.day_choice = :week_and_weekend
    :idle_mode => plan.timer.idle_mode = :hold
    :some_hours => change_week(edit plan, 0, typical => {
      for slot, edit now in typical {
        if 32 <= slot % 48 < 40 { now.price = 7000 }
      }
    })
    :cell => change_week(edit plan, 0, typical => typical[0].price = 7000)
  }
}

test "an entry changes only what she entered, whatever another tab has saved since she began" {
  set_time_limit(120s)
  entry = Entry.all[each(0..Entry.all.size)]
  tab = open_plan(plain_plan([]))
  entry.begin(tab)
  var plan = other_plan()
  save_elsewhere(tab, plan)
  entry.finish(tab)
  entry.apply(edit plan)
  saved = saved_plan(tab)
  expect (saved.timer, saved.battery) == (plan.timer, plan.battery)
  expect saved == plan
}

test "no entry is lost to a stray click beside its dialog" {
  set_time_limit(120s)
  entry = Entry.all[each(0..Entry.all.size)]
  var plan = plain_plan([])
  tab = open_plan(plan)
  entry.begin(tab)
  click_beside_dialog(tab)
  expect tab.is_visible(css("dialog"))

  // A cell is kept as soon as she leaves it.
  if entry != :cell { entry.finish(tab) }
  entry.apply(edit plan)
  expect saved_plan(tab) == plan
}

test "an entry leaves every other figure exactly as it was, however fine" {
  set_time_limit(120s)
  entry = Entry.all[each(0..Entry.all.size)]
  var rng = random.new(Int(entry)), plan = plain_plan([])
  edit battery = plan.battery
  battery.capacity = 500 + rng.below(99_500)
  (battery.charge_watts, battery.supply_watts) = (100 + rng.below(29_900), 100 + rng.below(29_900))
  change_week(edit plan, 0, typical => {
    for edit now in typical {
      (now.price, now.use) = (rng.below(99_000) - 9000, rng.below(2000))
    }
  })

  // In German, a figure that went by way of a field might also be misread.
  tab = open_plan(plan, language: "de")
  entry.begin(tab)
  entry.finish(tab)
  entry.apply(edit plan)
  saved = saved_plan(tab)
  expect saved.battery == plan.battery
  expect saved == plan
}
