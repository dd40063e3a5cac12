// What's saved in another tab while an entry is under way in this one.
import json
import test_tabs { BrowserTab, css }
import ./helpers { day_costs, open_plan, plain_plan }
import ./rules/plan { Plan }

with test_tabs

fn save_elsewhere(tab: BrowserTab, plan: Plan) {
  tab.store(:local, "home-battery-hours", json.encode(plan))
}

// Types a price over Monday's at 00:00, and leaves the cell open.
fn begin_cell(tab: BrowserTab, price: Str) {
  tab.click("Edit Prices")
  tab.click("Type or paste")
  tab.press_in(css("[role=grid]"), "right")
  tab.press("enter")
  tab.type(css("[role=grid] input"), price)
}

test "saving the timer keeps the number of windows that another tab has set" {
  tab = open_plan(plain_plan([]))
  tab.click("Edit Timer")
  tab.type("A window can be set for", "Any days")
  other = test_tabs.open_tab("/")
  other.click("Edit Timer")
  other.type("Windows it holds", "1")
  other.click("Save")
  tab.click("Save")
  expect tab.texts(css(".setup-card"))[5] == "Timer 1 window Any days"
}

test "typing over Monday's price keeps the Tuesday price that another tab has set" {
  var plan = plain_plan([])
  tab = open_plan(plan)
  begin_cell(tab, "110")
  plan.home.week[48].price = 50_000
  save_elsewhere(tab, plan)
  tab.press("enter")
  expect day_costs(tab)[..2] == ["£5.70", "£5.40"]
}
