// What Done does about an amount that's been typed, and isn't set yet.
import test_tabs { BrowserTab, css }
import ./helpers { begin_cell, day_costs, messages, open_plan, plain_plan, set_hours, week_costs }

with test_tabs

const hours_reminder = "This amount isn’t set yet. Press “Set these hours”, or clear it to drop it."
const total_reminder = "This amount isn’t set yet. Press “Scale the week”, or clear it to drop it."
const cell_reminder = "The open cell isn’t set yet. Press Enter there, or clear it to drop it."

const total_field = "kWh in an average day"

fn is_open(tab: BrowserTab) -> Bool { tab.is_visible(css("dialog")) }

test "Done waits for a day's total to be set, and Escape drops it" {
  tab = open_plan(plain_plan([]))
  tab.click("Edit Household use")
  tab.type(total_field, "12")
  tab.click("Done")
  expect is_open(tab) and week_costs(tab)[0] == "£36.40"
  expect messages(tab) == [total_reminder] and tab.is_focused(total_field)
  tab.click("Scale the week")
  expect messages(tab).is_empty()
  tab.click("Done")
  expect not is_open(tab) and week_costs(tab)[0] == "£18.20"

  tab.click("Edit Household use")
  tab.type(total_field, "6")
  tab.press("escape")
  expect not is_open(tab) and week_costs(tab)[0] == "£18.20"
}

test "an amount waits again once its hours change, until it's cleared" {
  tab = open_plan(plain_plan([]))
  tab.click("Edit Prices")
  set_hours(tab, "Every day", "16:00", "20:00", "pence per kWh", "30")
  expect week_costs(tab)[0] == "£33.60"
  tab.type("From", "15:00")
  tab.click("Done")
  expect is_open(tab) and messages(tab) == [hours_reminder]
  tab.type("pence per kWh", "")
  tab.click("Done")
  expect not is_open(tab) and week_costs(tab)[0] == "£33.60"
}

test "Done waits for a cell that the grid has refused, and keeps one that it takes" {
  tab = open_plan(plain_plan([]))
  begin_cell(tab, "1100")
  tab.click("Done")
  expect is_open(tab) and tab.is_focused(css("[role=grid] input"))
  expect messages(tab) == ["Enter a price from -999 to 999.", cell_reminder]
  tab.type(css("[role=grid] input"), "110")
  tab.click("Done")
  expect not is_open(tab) and day_costs(tab)[0] == "£5.70"
}
