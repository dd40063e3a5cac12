// Whole jobs that start from the example, with the exact figures and windows that they come to.
import test_tabs { BrowserTab, css, open_tab, role }
import ./helpers {
  add_season, choose_example, verdict, wait_for_proposal, wait_for_schedules, week_costs,
  year_costs,
}

with test_tabs

fn open_market(windows: Str) -> BrowserTab {
  tab = open_tab("/")
  choose_example(tab, "Prices", "Half-hourly market")
  tab.click("Edit Timer")
  tab.type("Windows it holds", windows)
  tab.type("A window can be set for", "Any days")
  tab.click("Save")
  wait_for_proposal(tab)
  tab
}

fn costs_by_count(tab: BrowserTab) -> List<Text> { tab.texts(css(".by-count strong")) }

// README.md gives this one as its example.
test "the example's proposal adds an hour's Charge in the afternoon" {
  tab = open_tab("/")
  wait_for_proposal(tab)
  expect week_costs(tab) == ["£23.68", "£11.54", "£10.53"]
  expect verdict(tab)
    == ["The proposal saves £1.01 a week.", "That’s £52.52 in a year of weeks like this."]
  tab.click("Show me")
  expect tab.texts(css(".window"))
    == ["Charge 00:30–05:30 Every day", "Charge 14:30–15:30 Every day"]
  expect costs_by_count(tab) == ["£11.42", "£10.53", "£10.53"]
  tab.click("Use the proposal")
  expect week_costs(tab)[1] == "£10.53"
  expect tab.texts(css("#windows-title, .window-count")) == ["Your windows", "2 of 3"]
}

test "on a market's prices, three of six windows are worth setting" {
  set_time_limit(120s)
  tab = open_market("6")
  expect week_costs(tab) == ["£19.29", "£10.89", "£8.23"]
  tab.click("Show me")
  expect tab.texts(css(".window")) == [
    "Charge 02:00–05:00 Every day",
    "Charge 12:30–15:30 Tue–Fri, Sun",
    "Charge 21:30–24:00 Thu, Sun",
  ]
  expect costs_by_count(tab) == ["£10.01", "£9.00", "£8.23", "£8.23", "£8.23", "£8.23"]
}

fn totals(tab: BrowserTab, column: Int) -> List<Text> {
  tab.texts(css(".totals tbody td:nth-child({column})"))
}

test "while a proposal is worked out, it has no totals and can't be shown or used" {
  set_time_limit(120s)
  tab = open_market("8")
  choose_example(tab, "Solar", "Winter")
  expect verdict(tab)[0] == "Working out a proposal…"
  expect totals(tab, 4) == List.filled(7, Text("…")) and totals(tab, 3).last() == "£16.25"
  expect tab.is_disabled("Show me") and tab.is_disabled("Use the proposal")
  expect tab.count(css(".proposed[aria-busy=true] .amount")) == 1
  wait_for_proposal(tab)
  expect totals(tab, 4).last() == "£10.74"

  tab.click(role(:tab, "Proposal"))
  choose_example(tab, "Solar", "Autumn")
  expect tab.texts(css(".above")) == ["Working out a proposal…"] and tab.is_enabled("Back to mine")
}

test "a sunny summer makes it pay to change the timer in May and October" {
  set_time_limit(120s)
  tab = open_tab("/")
  add_season(tab, "Summer", [5, 6, 7, 8, 9])
  choose_example(tab, "Solar", "Summer")
  wait_for_schedules(tab)
  expect week_costs(tab) == ["£12.82", "£1.81", "£1.10"]
  expect year_costs(tab) == ["£996.06", "£389.26"]
  expect tab.texts(css(".schedule strong")) == ["£358.63", "£343.24", "£343.24"]
  for kind in ["Twice a year", "As often as it pays"] {
    tab.click(css(".kind", text: kind))
    expect tab.texts(css(".setting h4")) == ["From 1 May", "From 1 October"]
  }
}
