import test_tabs { css, role }
import ./helpers {
  day_costs, open_plan, paint_by_times, periods, points, surface, verdict, week_costs,
}
import ./rules/fixtures { plain_plan, set_period, stroke }
import ./rules/week

with test_tabs

// Charging at night and supplying from 04:00 spends the charge on 20p hours. That saves 80p a day
// for 50p, where keeping it for the evening would save £1.60.
const wasteful = plain_plan([stroke(:charge, 0, 8)])

test "the proposal is priced beside her painting and no battery" {
  tab = open_plan(wasteful)
  expect week_costs(tab) == ["£36.40", "£34.30", "£28.70"]
  expect verdict(tab)
    == ["The proposal saves £5.60 a week.", "That’s £291.20 in a year of weeks like this."]
  expect (tab.attribute(css(".proposed .bar span"), "style") else "").contains("width: 78.8%")
  expect points(tab, 0, "level", [32]) == ["32,80.0"]
    and points(tab, 0, "other", [32]) == ["32,0.0"]
}

test "the proposal can be looked at, but not painted on" {
  tab = open_plan(wasteful)
  tab.click("Show me")
  expect day_costs(tab)[0] == "£4.10" and periods(tab, 0).has("supply 32 48")
  expect points(tab, 0, "level", [32]) == ["32,0.0"]
    and points(tab, 0, "other", [32]) == ["32,80.0"]
  tab.press_in(surface, "space")
  tab.click(surface)
  tab.click(role(:tab, "Your painting"))
  expect periods(tab, 0) == ["charge 0 8", "supply 8 48"] and tab.is_disabled("Undo")
}

test "using the proposal makes it hers, and can be undone" {
  tab = open_plan(wasteful)
  tab.click("Show me")
  tab.click("Use the proposal")
  expect week_costs(tab) == ["£36.40", "£28.70", "£28.70"] and tab.is_visible("By times")
  expect verdict(tab)[0] == "Nothing cheaper was found." and tab.is_disabled("Use the proposal")
  tab.click("Undo")
  expect week_costs(tab)[1] == "£34.30"
}

test "draining the battery isn't a saving" {
  tab = open_plan(plain_plan([]))
  expect week_costs(tab)[..2] == ["£36.40", "£36.40"]
}

test "a cheaper painting that needs too many windows is told what fitting would cost" {
  var plan = wasteful
  plan.timer.window_count = 1
  tab = open_plan(plan)
  paint_by_times(tab, "Hold", "Every day", "04:00", "16:00")

  // One window does as well, by charging until 16:00.
  expect week_costs(tab) == ["£36.40", "£28.70", "£28.70"]
  expect verdict(tab)
    == ["Your painting doesn’t fit your timer.", "The proposal does, and costs the same."]
}

test "a painting that treats days differently can beat all that a daily timer can do" {
  var plan = plain_plan([stroke(:charge, 0, 32), stroke(:charge, 40, 0, days: week.only(2))])
  plan.timer.window_count = 1
  set_period(edit plan, 0, :price, week.between(week.only(2), 40, 0), 0)
  tab = open_plan(plan)

  // Wednesday night is free, which spares 80p, and 50p more if the battery charges then.
  expect week_costs(tab) == ["£35.60", "£27.40", "£27.90"]
  expect verdict(tab)[1] == "The proposal does, for £0.50 more a week."
}
