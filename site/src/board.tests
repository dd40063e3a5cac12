import test_tabs { css }
import ./helpers { day_costs, open_plan, periods, points }
import ./rules/fixtures { plain_plan, stroke }
import ./rules/week

with test_tabs

test "each day shows its own periods, stored energy and cost" {
  tuesday = week.only(1)
  tab = open_plan(plain_plan([
    stroke(:charge, 0, 8, days: tuesday),
    stroke(:hold, 8, 32, days: tuesday),
  ]))
  expect periods(tab, 0) == ["supply 0 48"]
  expect periods(tab, 1) == ["charge 0 8", "hold 8 32", "supply 32 48"]
  expect points(tab, 1, "level", [0, 1, 5, 32, 36, 40])
    == ["0,80.0", "1,64.0", "5,0.0", "32,0.0", "36,40.0", "40,80.0"]
  expect points(tab, 2, "level", [5]) == ["5,80.0"]
  expect tab.attribute(css(".track[data-day='1'] .reserve"), "y") == "80.0"
  expect day_costs(tab) == ["£5.20", "£4.10", "£5.20", "£5.20", "£5.20", "£5.20", "£5.20"]
}

test "Monday's line starts where Sunday's ends" {
  tab = open_plan(plain_plan([stroke(:charge, 46, 0, days: week.only(6))]))
  expect points(tab, 6, "level", [46, 48]) == ["46,80.0", "48,48.0"]
  expect points(tab, 0, "level", [0, 1]) == ["0,48.0", "1,58.0"]
}

test "the dearest hours have the strongest strip" {
  tab = open_plan(plain_plan([]))
  strength = ["0", "8", "32"].map(
    x => tab.attribute(css(".track[data-day='3'] .prices [x='{x}']"), "opacity") else ""
  )
  expect strength == ["0.08", "0.18", "1.00"]
}
