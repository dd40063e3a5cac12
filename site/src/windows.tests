import test_tabs { css }
import ./helpers { open_plan, paint_by_times, plain_plan }
import ./rules/fixtures { stroke }
import ./rules/week

with test_tabs

test "her windows are listed and counted, with what the timer can't take" {
  tab = open_plan(plain_plan([]))
  expect tab.texts(css(".window-count, .idle")) == ["0 of 2", "Supply at all times."]
  paint_by_times(tab, "Charge", "Every day", "23:30", "04:00")
  paint_by_times(tab, "Hold", "Every day", "04:00", "16:00")
  expect tab.texts(css(".window")) == ["Hold 04:00–16:00 Every day", "Charge 23:30–04:00 Every day"]
  expect tab.count(css(".misfit")) == 0

  paint_by_times(tab, "Hold", "Sat, Sun", "21:00", "22:00")
  expect tab.texts(css(".window-count")) == ["3 of 2"]
  expect tab.texts(css(".misfit"))
    == ["Your timer can’t pick out these days.", "That’s 1 more than your timer holds."]
}

test "the proposal's windows follow the prices, and can be copied" {
  tab = open_plan(plain_plan([stroke(:hold, 2, 3, days: week.weekend)]))
  tab.click("Show me")
  expect tab.texts(css(".window")) == ["Charge 00:00–16:00 Every day"]
  expect tab.texts(css(".by-count li")) == ["1 window £28.70", "2 windows £28.70"]
  tab.click("Copy the windows")
  expect tab.copied() == "Charge 00:00–16:00, Every day\nSupply at all other times."
}

test "a night that the weekend carries on from fits a timer of two windows" {
  var plan = plain_plan([])
  plan.timer.day_choice = :week_and_weekend
  tab = open_plan(plan)
  paint_by_times(tab, "Charge", "Every day", "23:30", "05:30")
  paint_by_times(tab, "Charge", "Sat, Sun", "05:30", "08:00")
  expect tab.texts(css(".window"))
    == ["Charge 05:30–08:00 Sat, Sun", "Charge 23:30–05:30 Every day"]
  expect tab.texts(css(".window-count")) == ["2 of 2"] and tab.count(css(".misfit")) == 0
}
