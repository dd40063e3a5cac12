import test_tabs { css, open_tab, role }
import ./helpers { open_plan, verdict, wait_for_proposal, wait_for_schedules }
import ./rules/fixtures { add_sunny_season, two_seasons }

with test_tabs

test "the example runs out in the evening, and has a cheaper proposal" {
  tab = open_tab("/")
  wait_for_proposal(tab)
  expect tab.is_visible("It runs out while power is dear")
  expect verdict(tab)[0].starts_with("The proposal saves")
}

test "the page and its dialogs fit a phone, and Show me brings the board into sight" {
  tab = open_tab("/")
  tab.resize(360, 640)
  wait_for_proposal(tab)
  expect not tab.overflows_horizontally(css("html"))
  for card in ["Prices", "Household use", "Battery", "Timer"] {
    tab.click("Edit {card}")
    expect not tab.overflows_horizontally(role(:dialog))
    tab.click("Close")
  }

  tab.scroll_by(css("html"), 0.0, 900.0)
  tab.click("Show me")
  expect tab.bounding_box(css("#board")).y > -1.0
}

test "clicking and typing at random breaks nothing" {
  set_time_limit(120s)
  open_tab("/").run_random_steps(120)
}

test "four seasons with the widest names fit a phone, and so do their dialogs and schedules" {
  set_time_limit(120s)
  var plan = two_seasons()
  for month in [3, 11] { add_sunny_season(edit plan, "Mild {month}", [month], 800) }
  for place in 0..4 { plan.rename_season(place, "{"W".repeat(19)}{place}") }
  plan.set_painting(0, fixtures.over(:hold, [fixtures.stroke(:charge, 0, 8)]))
  tab = open_plan(plan)
  tab.resize(360, 640)
  wait_for_schedules(tab)
  tab.click(css(".kind", text: "As often as it pays"))
  for part in ["html", ".season-bar", ".year"] { expect not tab.overflows_horizontally(css(part)) }
  for button in ["Edit Export prices", "Rename", "Move months", "Remove"] {
    tab.click(button)
    expect not tab.overflows_horizontally(role(:dialog))
    tab.click("Close")
  }

  tab.click("Remove")
  tab.click("Remove the season")
  tab.click("Add a season")
  expect not tab.overflows_horizontally(role(:dialog))
}

test "clicking and typing at random breaks nothing with several seasons either" {
  set_time_limit(120s)
  open_plan(two_seasons()).run_random_steps(120)
}
