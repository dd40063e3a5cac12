import test_tabs { css }
import ./helpers { open_plan }
import ./rules/fixtures { plain_plan, set_period, stroke }
import ./rules/week

with test_tabs

test "running out in the evening is marked, and priced for the dear hours alone" {
  // The weekend's supply starts two hours early, so its four hours end at 18:00.
  tab = open_plan(plain_plan([
    stroke(:charge, 0, 8),
    stroke(:hold, 8, 28),
    stroke(:hold, 28, 32, days: week.weekdays),
  ]))
  expect tab.texts(css(".finding strong"))
    == ["It runs out while power is dear", "It’s full before its charge ends"]
  expect tab.texts(css(".finding p")) == [
    "Sat, Sun, as early as 18:00. Over the week, the house then buys 4.0 kWh in the dearest hours, for £1.60.",
    "Every day, as early as 02:30. For 10.5 h of the week, Charge only holds it.",
  ]
  expect tab.texts(css("[data-day='5'] .pin")) == ["Full 02:30", "Empty 18:00"]
  expect tab.texts(css("[data-day='0'] .pin")) == ["Full 02:30", "Empty 20:00"]
  expect tab.count(css(".pin.costly")) == 2
  hatching = tab.attribute(css("[data-day='5'] .dry"), "style") else ""
  expect hatching.contains("left: 75%") and hatching.contains("width: 25%")

  tab.click("Show me")
  expect tab.texts(css(".finding strong"))[0] == "Nothing is bought in the dearest hours"
  expect tab.count(css(".pin.costly")) == 0
}

test "a battery that's full of night power has no room for the sun" {
  var plan = plain_plan([stroke(:charge, 0, 5), stroke(:hold, 5, 20)])
  set_period(edit plan, 0, :sun, week.between(week.only(3), 20, 32), 1500)
  tab = open_plan(plan)
  expect tab.texts(css(".limit-sun_spilled p"))
    == ["Thu, as early as 10:00. Over the week, 12.0 kWh then goes to the grid, for £0.60."]
}

test "holding through part of the evening isn't running out, but what's bought is shown" {
  tab = open_plan(plain_plan([stroke(:charge, 0, 5), stroke(:hold, 5, 33)]))
  expect tab.texts(css(".finding")) == ["3.5 kWh a week is bought in the dearest hours"]
}

test "a battery that's never charged says so" {
  tab = open_plan(plain_plan([]))
  expect tab.texts(css(".finding strong"))[0] == "The battery never supplies the house"
  expect tab.count(css(".pin")) == 0 and tab.count(css(".dry")) == 7
}

test "days that are empty all evening aren't said to last as long as the one that was charged" {
  // Monday's charge lasts until 19:00. On the other days there's none when power gets dear.
  monday = week.only(0)
  tab = open_plan(plain_plan([
    stroke(:charge, 0, 8, days: monday),
    stroke(:hold, 8, 30, days: monday),
  ]))
  expect tab.texts(css(".limit-empty p")) == [
    "Every day, as early as 16:00. Over the week, the house then buys 25.0 kWh in the dearest hours, for £10.00.",
  ]
}
