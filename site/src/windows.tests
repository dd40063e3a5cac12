import test_tabs { css, role }
import ./helpers { open_plan, paint_by_times, saved_plan, week_costs }
import ./rules/fixtures { make_cheap_only_in, plain_plan, stroke }
import ./rules/proposal { fits }
import ./rules/week

with test_tabs

test "her windows are listed and counted, with what the timer can't take" {
  tab = open_plan(plain_plan([]))
  expect tab.texts(css(".window-count, .idle")) == ["0 of 2", "Supply at all times."]
  paint_by_times(tab, "Charge", "Every day", "23:30", "04:00")
  paint_by_times(tab, "Hold", "Every day", "04:00", "16:00")
  expect tab.texts(css(".window")) == ["Hold 04:00–16:00 Every day", "Charge 23:30–04:00 Every day"]
  expect tab.count(css(".misfit")) == 0

  paint_by_times(tab, "Hold", "Sat, Sun", "21:00", "22:00")
  expect tab.texts(css(".window-count")) == ["3 of 2"]
  expect tab.texts(css(".misfit"))
    == ["Your timer can’t pick out these days.", "That’s 1 more than your timer holds."]
}

test "the proposal's windows follow the prices, and can be copied" {
  tab = open_plan(plain_plan([stroke(:hold, 2, 3, days: week.weekend)]))
  tab.click("Show me")
  expect tab.texts(css(".window")) == ["Charge 00:00–16:00 Every day"]
  expect tab.texts(css(".by-count li")) == ["1 window £28.70", "2 windows £28.70"]
  tab.click("Copy the windows")
  expect tab.copied() == "Charge 00:00–16:00, Every day\nSupply at all other times."
}

test "a night that the weekend carries on from fits a timer of two windows" {
  var plan = plain_plan([])
  plan.timer.day_choice = :week_and_weekend
  tab = open_plan(plan)
  paint_by_times(tab, "Charge", "Every day", "23:30", "05:30")
  paint_by_times(tab, "Charge", "Sat, Sun", "05:30", "08:00")
  expect tab.texts(css(".window"))
    == ["Charge 05:30–08:00 Sat, Sun", "Charge 23:30–05:30 Every day"]
  expect tab.texts(css(".window-count")) == ["2 of 2"] and tab.count(css(".misfit")) == 0
}

test "the cheapest week found with two windows is hers, when it beats the search" {
  // Power is 40p, or 10p while she charges. The battery is too slow to waste any of those hours.
  cheap = [stroke(:charge, 47, 11), stroke(:charge, 11, 16, days: week.weekend)]
  var plan = plain_plan(cheap)
  (plan.timer.day_choice, plan.battery.capacity) = (:week_and_weekend, 20_000)
  make_cheap_only_in(edit plan, cheap)
  tab = open_plan(plan)
  tab.click(role(:tab, "Proposal"))

  // In 47 cheap hours the house buys 47 kWh and the battery 94, which spares 75.2 of the other 121.
  expect week_costs(tab)[1..] == ["£32.42", "£32.42"]
  expect tab.texts(css(".window-count, .by-count li:last-child")) == ["2 of 2", "2 windows £32.42"]
}

test "past 8 windows, no figure is given for how many there are" {
  // Nine windows give this, but its stretches are ten.
  var plan = plain_plan(
    [
      stroke(:charge, 0, 2, days: [true, true, false, false, false, false, false]),
      stroke(:charge, 2, 4, days: [false, true, true, false, false, false, false]),
    ] + List.filled_by(7, index => stroke(:charge, 20 + 4 * index, 22 + 4 * index))
  )
  (plan.timer.window_count, plan.timer.day_choice) = (8, :any_days)
  tab = open_plan(plan)
  expect tab.texts(css(".window-count, .misfit"))
    == ["More than 8", "That’s more than your timer holds."]
  expect tab.count(css(".window")) == 10
  expect tab.is_visible(css(".window-count.danger")) and not fits(plan.timer, plan.paintings()[0])

  paint_by_times(tab, "Supply", "Every day", "22:00", "23:00")
  expect tab.texts(css(".window-count, .misfit")) == ["8 of 8"]
  expect saved_plan(tab).paintings() is [saved] and fits(plan.timer, saved)

  tab.click("Edit Timer")
  tab.type("Windows it holds", "3")
  tab.click("Save")
  expect tab.texts(css(".window-count, .misfit"))
    == ["8 of 3", "That’s 5 more than your timer holds."]
}
