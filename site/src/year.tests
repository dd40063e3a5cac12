// The year's own costs.
import json
import test_tabs { BrowserTab, css, open_tab }
import ./helpers {
  add_season, choose_from_menu, open_file, open_plan, paint_by_times, pick_season, rename_season,
  saved_plan, season_on_show, season_tabs, set_sun, verdict, wait_for_proposal, week_costs,
  year_costs,
}
import ./rules/fixtures { one_season, two_seasons }

with test_tabs

fn expect_two_seasons(tab: BrowserTab) {
  expect season_tabs(tab) == ["Winter Oct–Apr", "Summer May–Sep"]
  expect year_costs(tab) == ["£1,741.13", "£1,528.80"]
  pick_season(tab, "Winter")
  expect week_costs(tab)[0] == "£36.40"
  pick_season(tab, "Summer")
  expect week_costs(tab)[0] == "£29.40"
}

test "a file of one season becomes a year of two, which a reload and a file both keep" {
  tab = open_tab("/")
  choose_from_menu(tab, "Open a file…")
  open_file(tab, json.encode(one_season()))
  wait_for_proposal(tab)
  expect season_tabs(tab) == ["All year Jan–Dec"] and not tab.is_visible(css(".year"))
  expect week_costs(tab) == ["£36.40", "£36.40", "£28.70"]
  expect verdict(tab)[1] == "That’s £400.40 in a year of weeks like this."

  rename_season(tab, "Winter")
  add_season(tab, "Summer", [5, 6, 7, 8, 9])
  wait_for_proposal(tab)
  expect season_on_show(tab) == "Summer" and year_costs(tab)[0] == "£1,892.80"
  expect verdict(tab) == ["The proposal saves £7.70 a week."]
  set_sun(tab, "1.5")
  expect_two_seasons(tab)
  expect saved_plan(tab) == two_seasons()

  tab.reload()
  expect_two_seasons(tab)
  choose_from_menu(tab, "Save to a file")
  choose_from_menu(tab, "Start again from the example")
  expect season_tabs(tab) == ["All year Jan–Dec"]
  choose_from_menu(tab, "Open a file…")
  open_file(tab, tab.downloads()[0].text())
  expect_two_seasons(tab)
}

test "a season that ends full carries no charge into another" {
  tab = open_plan(two_seasons())
  pick_season(tab, "Summer")
  paint_by_times(tab, "Charge", "Every day", "00:00", "24:00")
  expect week_costs(tab)[1] == "£29.40" and year_costs(tab) == ["£1,741.13", "£1,741.13"]
  pick_season(tab, "Winter")
  expect week_costs(tab)[1] == "£36.40"
}

test "the panel goes with the second season, and Undo brings both back" {
  tab = open_plan(two_seasons())
  pick_season(tab, "Summer")
  tab.click("Remove")
  tab.type("Give its months to", "Winter")
  tab.click("Remove the season")
  expect not tab.is_visible(css(".year")) and week_costs(tab)[0] == "£36.40"
  tab.click("Undo")
  expect tab.is_visible(css(".year"))
  expect_two_seasons(tab)
}

test "each season whose painting doesn't fit is named" {
  tab = open_plan(two_seasons())
  expect tab.count(css(".year-misfit")) == 0
  for name in ["Summer", "Winter"] {
    pick_season(tab, name)
    paint_by_times(tab, "Hold", "Sat, Sun", "01:00", "02:00")
  }

  expect tab.texts(css(".year-misfit")) == [
    "Your painting for Winter doesn’t fit your timer.",
    "Your painting for Summer doesn’t fit your timer.",
  ]
}
