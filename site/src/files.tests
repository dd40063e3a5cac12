import json
import test_tabs { css, open_tab, role }
import ./helpers { choose_from_menu, open_file, open_plan, plan_key, wait_for_proposal, week_costs }
import ./rules/fixtures { plain_plan, stroke }
import ./rules/plan { Plan }

with test_tabs

test "a plan that's saved to a file comes back after starting again" {
  tab = open_plan(plain_plan([stroke(:charge, 0, 8)]))
  choose_from_menu(tab, "Save to a file")
  choose_from_menu(tab, "Start again from the example")
  expect tab.is_visible("6.5 kWh")
  choose_from_menu(tab, "Open a file…")
  open_file(tab, tab.downloads()[0].text())
  wait_for_proposal(tab)
  expect week_costs(tab) == ["£36.40", "£34.30", "£28.70"] and not tab.is_visible(role(:dialog))
  tab.click("Undo")
  expect tab.is_visible("6.5 kWh")
}

test "a file that isn't a plan, or breaks a limit, changes nothing" {
  tab = open_plan(plain_plan([]))
  good = json.encode(plain_plan([]))
  choose_from_menu(tab, "Open a file…")
  for text in [
    Text("hello"),
    good.replace(`"efficiency_percent":80`, `"efficiency_percent":120`),
    good.replace(`"idle_mode":"supply"`, `"idle_mode":"charge"`),
    good.replace(`["supply",`, "["),
  ] {
    open_file(tab, text)
    expect tab.is_visible("That isn’t a plan from this page, so nothing was changed.")
  }

  tab.click("Close")
  expect tab.is_disabled("Undo")
}

test "the first visit says that it's an example, until the home is changed" {
  tab = open_tab("/")
  expect tab.is_visible(css(".example-note"))
  tab.click("Edit Prices")
  tab.click("Flat")
  tab.click("Done")
  expect not tab.is_visible(css(".example-note"))
}

test "a damaged save gives the example, and says why" {
  tab = open_tab("/")
  tab.store(:local, plan_key, "[1, 2")
  tab.reload()
  expect tab.has_text(css(".example-note"), "couldn’t be read")
}

test "the help opens and closes" {
  tab = open_tab("/")
  tab.click("How it works")
  expect tab.is_visible("Hold brush")
  tab.press("escape")
  expect not tab.is_visible("Hold brush")
}

test "changing the reserve of a battery from a file leaves its finer figures as they were" {
  var plan = plain_plan([])
  edit battery = plan.battery
  (battery.capacity, battery.charge_watts, battery.supply_watts) = (9984, 2496, 3333)
  tab = open_plan(plain_plan([]))
  choose_from_menu(tab, "Open a file…")
  open_file(tab, json.encode(plan))
  tab.click("Edit Battery")
  tab.type("Reserve (%)", "35")
  tab.click("Save")
  choose_from_menu(tab, "Save to a file")
  plan.battery.reserve_percent = 35
  expect json.decode<Plan>(tab.downloads()[0].text()).battery == plan.battery
}
