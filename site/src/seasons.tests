// Adding, picking and changing seasons.
import test_tabs { css, open_tab }
import ./helpers {
  add_season, messages, open_plan, paint_by_times, periods, pick_season, saved_year, season_on_show,
  season_tabs, set_sun, wait_for_proposal, week_costs,
}
import ./rules/fixtures { one_season, two_seasons }

with test_tabs

test "a new season is a copy of the one on show, and is then changed by itself" {
  tab = open_plan(one_season())
  paint_by_times(tab, "Charge", "Every day", "00:00", "04:00")
  add_season(tab, " Summer ", [5, 6, 7, 8, 9])
  expect season_tabs(tab) == ["All year Oct–Apr", "Summer May–Sep"]
  expect season_on_show(tab) == "Summer" and periods(tab, 0) == ["charge 0 8", "supply 8 48"]
  set_sun(tab, "1.5")
  paint_by_times(tab, "Supply", "Every day", "00:00", "04:00")
  wait_for_proposal(tab)
  expect week_costs(tab) == ["£29.40", "£19.60", "£17.50"]
  pick_season(tab, "All year")
  wait_for_proposal(tab)
  expect week_costs(tab) == ["£36.40", "£34.30", "£28.70"]
}

test "a season that breaks a rule is refused with the reason, and changes nothing" {
  tab = open_plan(two_seasons())
  refused: List<(Text, List<Int>, Text)> = [
    (" summer ", [4], "There’s already a season called Summer."),
    ("  ", [4], "Give the season a name."),
    ("A very long hot summer", [4], "A name can have 20 characters at most."),
    ("Spring", [], "Choose at least one month."),
    ("Spring", [5, 6, 7, 8, 9], "That would leave Summer with no months."),
  ]
  for (name, months, reason) in refused {
    add_season(tab, name, months)
    expect messages(tab) == [reason]
    tab.click("Cancel")
    expect saved_year(tab) == two_seasons() and tab.is_disabled("Undo")
  }

  add_season(tab, "Spring", [4])
  add_season(tab, "Autumn", [10])
  tab.click("Add a season")
  expect messages(tab) == ["A plan can have 4 seasons at most. ×"]
    and not tab.is_visible(css("dialog"))
}

test "picking isn't a step, and Undo and Redo show the season that they change" {
  tab = open_plan(two_seasons())
  pick_season(tab, "Summer")
  expect tab.is_disabled("Undo")
  paint_by_times(tab, "Hold", "Every day", "00:00", "04:00")
  tab.click("Edit Timer")
  tab.type("Windows it holds", "2")
  tab.click("Save")
  pick_season(tab, "Winter")
  tab.click("Undo")
  expect season_on_show(tab) == "Winter"
  tab.click("Undo")
  expect season_on_show(tab) == "Summer" and saved_year(tab) == two_seasons()
  pick_season(tab, "Winter")
  tab.click("Redo")
  expect season_on_show(tab) == "Summer" and periods(tab, 0) == ["hold 0 8", "supply 8 48"]
}

test "undoing a new season takes it away, and Redo shows it again" {
  tab = open_plan(two_seasons())
  add_season(tab, "Spring", [3, 4])
  tab.click("Undo")
  expect season_on_show(tab) == "Winter" and saved_year(tab) == two_seasons()
  tab.click("Redo")
  expect season_on_show(tab) == "Spring"
}

test "each tab keeps its own season on show, through a reload too" {
  tab = open_plan(two_seasons())
  paint_by_times(tab, "Hold", "Every day", "00:00", "04:00")
  other = open_tab("/")
  pick_season(other, "Summer")
  other.reload()
  expect (season_on_show(tab), season_on_show(other)) == ("Winter", "Summer")
  expect not tab.is_disabled("Undo")
}

test "a season can be picked when the browser has no room to note it" {
  tab = open_plan(two_seasons())
  tab.set_storage_full(true)
  pick_season(tab, "Summer")
  expect week_costs(tab)[0] == "£29.40"
}
