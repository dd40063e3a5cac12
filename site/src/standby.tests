// The power that the battery's own electronics use.
import json
import test_tabs { BrowserTab, css, open_tab, role }
import ./helpers {
  add_season, choose_from_menu, is_working_on_schedules, open_file, open_plan, paint_by_times,
  saved_plan, set_hours, set_sun, wait_for_proposal, wait_for_schedules, week_costs, year_costs,
}
import ./rules/fixtures { one_season, over, plain_timer, stroke }
import ./rules/plan { Plan }
import ./rules/timer { Timer }

with test_tabs

// The plain home with unpaid exports and 10 kWh, which charges at night and holds until the
// evening.
fn evenings(standby_watts: Int) -> Plan {
  var plan = one_season()
  (plan.battery.capacity, plan.battery.standby_watts) = (10_000, standby_watts)
  plan.timer = Timer { ..plain_timer, idle_mode: :hold }
  plan.set_painting(0, over(:hold, [stroke(:charge, 0, 8), stroke(:supply, 32, 40)]))
  plan
}

fn set_battery(tab: BrowserTab, field: Str, entry: Str) {
  tab.click("Edit Battery")
  tab.type(field, entry)
  tab.click("Save")
}

fn battery_card(tab: BrowserTab) -> List<Text> {
  tab.texts(css("[aria-label='Edit Battery'] .note"))
}

fn marks(tab: BrowserTab) -> List<Text> { tab.texts(css(".pin")) }

fn daily(mark: Str) -> List<Text> { List.filled(7, Text(mark)) }

// What her painting buys, sells, supplies and loses.
fn totals(tab: BrowserTab) -> List<Text> { tab.texts(css(".totals tbody td:nth-child(3)"))[..4] }

// The readout for one of Monday's half hours.
fn readout(tab: BrowserTab, at: Int) -> List<Text> {
  tab.press_in(helpers.surface, "home")
  for _ in 0..at { tab.press("right") }
  tab.texts(css("#readout dd"))
}

test "a file from before there was a standby has none, and 40 W costs her 84p a week" {
  set_time_limit(120s)
  old_file = json.encode(evenings(40)).replace(`,"standby_watts":40`, "")
  expect not old_file.contains("standby")
  tab = open_tab("/")
  expect battery_card(tab) == ["10% reserve, 10% loss"]
  choose_from_menu(tab, "Open a file…")
  open_file(tab, old_file)
  wait_for_proposal(tab)
  expect week_costs(tab)[..2] == ["£36.40", "£28.70"] and totals(tab)[3] == "7.0 kWh"
  expect marks(tab) == daily("Full 02:30") and battery_card(tab) == ["20% reserve, 20% loss"]

  tab.click("Edit Battery")
  expect tab.value("Standby (W)") == "0"
  tab.type("Standby (W)", "40")
  tab.click("Save")
  expect battery_card(tab) == ["20% reserve, 20% loss", "40 W standby"]
  expect week_costs(tab)[..2] == ["£36.40", "£29.54"] and marks(tab) == daily("Full 03:30")
  expect totals(tab) == ["183.4 kWh", "0.0 kWh", "28.0 kWh", "15.4 kWh"]
  expect [7, 31, 39, 47].map(at => readout(tab, at)[3])
    == ["10 → 10 kWh", "9.54 → 9.52 kWh", "5.88 → 5.36 kWh", "5.22 → 5.2 kWh"]
}

test "the browser and a file keep the standby" {
  tab = open_plan(evenings(0))
  set_battery(tab, "Standby (W)", "40")
  tab.reload()
  expect tab.is_visible("40 W standby") and week_costs(tab)[1] == "£29.54"
  choose_from_menu(tab, "Save to a file")
  choose_from_menu(tab, "Start again from the example")
  expect not tab.is_visible("40 W standby")
  choose_from_menu(tab, "Open a file…")
  file = tab.downloads()[0].text()
  for wrong in ["201", "-1", "2.5"] {
    open_file(tab, file.replace(`"standby_watts":40`, `"standby_watts":` + wrong))
    expect tab.is_visible("That isn’t a plan from this page, so nothing was changed.")
  }

  open_file(tab, file)
  wait_for_proposal(tab)
  expect tab.is_visible("40 W standby") and week_costs(tab)[1] == "£29.54"
}

test "a standby that isn't a whole number from 0 to 200 is told why, and changes nothing" {
  tab = open_plan(evenings(40))
  tab.click("Edit Battery")
  tab.type("Reserve (%)", "50")
  for (entry, message) in [
    ("201", "Enter a whole number from 0 to 200."),
    ("−1", "Enter a whole number from 0 to 200."),
    ("2.5", "Enter a whole number."),
    ("", "This is required."),
  ] {
    tab.type("Standby (W)", entry)
    tab.click("Save")
    expect tab.texts(css(".field-error")) == [message] and tab.is_visible(role(:dialog, "Battery"))
  }

  tab.click("Cancel")
  expect saved_plan(tab) == evenings(40) and tab.is_disabled("Undo")
}

test "39 W costs what 40 does, 80 W never fills it early, and one Undo takes back a whole save" {
  tab = open_plan(evenings(40))
  set_battery(tab, "Standby (W)", "39")
  expect week_costs(tab)[1] == "£29.54"
  set_battery(tab, "Standby (W)", "80")
  expect week_costs(tab)[1] == "£30.38" and marks(tab).is_empty()
  tab.click("Undo")
  expect tab.is_visible("39 W standby")

  tab.click("Edit Battery")
  tab.type("Reserve (%)", "50")
  tab.type("Standby (W)", "0")
  tab.click("Save")
  expect battery_card(tab) == ["50% reserve, 20% loss"]
  tab.click("Undo")
  expect saved_plan(tab) == evenings(39)
}

test "standby doesn't count against the power that it can supply" {
  tab = open_plan(evenings(40))
  set_battery(tab, "Supplies up to (kW)", "1")
  expect tab.is_visible("Nothing is bought in the dearest hours") and week_costs(tab)[1] == "£29.54"
}

// The height of each half hour's bar for what goes into the battery, in watt-hours.
fn intake(tab: BrowserTab) -> List<Text> {
  List.filled_by(48, at => tab.attribute(css("rect.stored[data-at='{at}']"), "height") else "")
}

fn levels(tab: BrowserTab, day: Int) -> List<Text> {
  helpers.points(tab, day, "level", List.filled_by(49, at => at))
    .map(point => Text(point.cut(',').1 else ""))
}

test "a full battery on Charge stays full, and draws a little" {
  tab = open_plan(evenings(40))
  paint_by_times(tab, "Charge", "Every day", "00:00", "24:00")
  for day in 0..7 { expect levels(tab, day).all(from_top => from_top == "0.0") }
  expect intake(tab).all(height => height == "25")
  expect readout(tab, 20)[3..5] == ["10 → 10 kWh", "0.525 kWh"]
  expect week_costs(tab)[1] == "£38.22" and totals(tab)[2..] == ["0.0 kWh", "8.4 kWh"]
}

test "sun that's stored on Hold makes up for standby, so less is sold" {
  set_time_limit(120s)
  tab = open_plan(evenings(40))
  set_sun(tab, "1.5")
  tab.click("Edit Export prices")
  tab.click("High")
  tab.click("Done")
  tab.click("Edit Battery")
  tab.click("Spare sun still charges it on Hold")
  tab.click("Save")
  paint_by_times(tab, "Hold", "Every day", "00:00", "24:00")
  expect week_costs(tab)[..2] == ["£18.90", "£20.16"]
  expect [20, 21, 29, 30].map(at => readout(tab, at)[3])
    == ["9.24 → 10 kWh", "10 → 10 kWh", "10 → 10 kWh", "10 → 9.98 kWh"]
  expect totals(tab)[..2] == ["133.0 kWh", "61.6 kWh"]
  expect tab.texts(css(".totals tbody td:nth-child(2)"))[..2] == ["133.0 kWh", "70.0 kWh"]
}

test "a battery at its reserve stays there, and its standby is bought and drawn on the day's chart" {
  tab = open_plan(evenings(40))
  paint_by_times(tab, "Hold", "Every day", "00:00", "24:00")
  expect readout(tab, 20)[3..5] == ["2 → 2 kWh", "0.52 kWh"] and tab.count(css(".pin, .dry")) == 0
  expect intake(tab).all(height => height == "20")
  expect week_costs(tab)[..2] == ["£36.40", "£37.86"]
  expect totals(tab) == ["174.7 kWh", "0.0 kWh", "0.0 kWh", "6.7 kWh"]
}

// One night's Charge can carry this battery through the day.
fn large_battery() -> Plan {
  var plan = evenings(40)
  (plan.battery.capacity, plan.battery.charge_watts) = (30_000, 10_000)
  (plan.timer.window_count, plan.timer.idle_mode) = (1, :supply)
  plan
}

test "the proposal allows for standby" {
  tab = open_plan(large_battery())
  tab.click("Show me")
  expect tab.texts(css(".window")) == ["Charge 00:00–04:00 Every day"]
  expect week_costs(tab)[2] == "£21.14"
  set_battery(tab, "Standby (W)", "0")
  wait_for_proposal(tab)
  expect week_costs(tab)[2] == "£20.30"
}

fn expect_all_schedules(tab: BrowserTab, cost: Str) {
  wait_for_schedules(tab)
  expect tab.texts(css(".schedule strong")) == [cost, cost, cost]
  expect tab.texts(css(".schedule")).all(text => text.ends_with("No changes"))
}

test "the seasons share the standby, and the schedules are worked out again when it changes" {
  set_time_limit(120s)
  tab = open_plan(large_battery())
  add_season(tab, "Summer", [5, 6, 7, 8, 9])
  tab.click("Edit Household use")
  set_hours(tab, "Every day", "00:00", "24:00", "kWh per half hour", "0.25")
  tab.click("Done")
  wait_for_proposal(tab)
  expect week_costs(tab)[2] == "£10.99" and year_costs(tab)[0] == "£1,498.47"
  expect_all_schedules(tab, "£879.36")

  set_battery(tab, "Standby (W)", "0")
  expect is_working_on_schedules(tab)
  expect_all_schedules(tab, "£835.68")
  expect year_costs(tab)[0] == "£1,498.47"
}
