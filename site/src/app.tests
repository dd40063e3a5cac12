import test_tabs { css, open_tab, role }
import ./helpers { verdict, wait_for_proposal }

with test_tabs

test "the example runs out in the evening, and has a cheaper proposal" {
  tab = open_tab("/")
  wait_for_proposal(tab)
  expect tab.is_visible("It runs out while power is dear")
  expect verdict(tab)[0].starts_with("The proposal saves")
}

test "the page and its dialogs fit a phone, and Show me brings the board into sight" {
  tab = open_tab("/")
  tab.resize(360, 640)
  wait_for_proposal(tab)
  expect not tab.overflows_horizontally(css("html"))
  for card in ["Prices", "Household use", "Battery", "Timer"] {
    tab.click("Edit {card}")
    expect not tab.overflows_horizontally(role(:dialog))
    tab.click("Close")
  }

  tab.scroll_by(css("html"), 0.0, 900.0)
  tab.click("Show me")
  expect tab.bounding_box(css("#board")).y > -1.0
}

test "clicking and typing at random breaks nothing" {
  set_time_limit(120s)
  open_tab("/").run_random_steps(120)
}
