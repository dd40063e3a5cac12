// Adding, picking and changing seasons.
import test_tabs { BrowserTab, css, open_tab }
import ./helpers {
  add_season, make_summer, messages, open_plan, paint_by_times, periods, pick_season, rename_season,
  save_elsewhere, saved_plan, season_on_show, season_tabs, set_sun, surface, wait_for_proposal,
  week_costs,
}
import ./rules/fixtures { add_sunny_season, one_season, two_seasons }

with test_tabs

test "a new season is a copy of the one on show, and is then changed by itself" {
  tab = open_plan(one_season())
  paint_by_times(tab, "Charge", "Every day", "00:00", "04:00")
  add_season(tab, " Summer ", [5, 6, 7, 8, 9])
  expect season_tabs(tab) == ["All year Oct–Apr", "Summer May–Sep"]
  expect season_on_show(tab) == "Summer" and periods(tab, 0) == ["charge 0 8", "supply 8 48"]
  set_sun(tab, "1.5")
  paint_by_times(tab, "Supply", "Every day", "00:00", "04:00")
  wait_for_proposal(tab)
  expect week_costs(tab) == ["£29.40", "£19.60", "£17.50"]
  pick_season(tab, "All year")
  wait_for_proposal(tab)
  expect week_costs(tab) == ["£36.40", "£34.30", "£28.70"]
}

test "a season that breaks a rule is refused with the reason, and changes nothing" {
  tab = open_plan(two_seasons())
  refused: List<(Text, List<Int>, Text)> = [
    (" summer ", [4], "There’s already a season called Summer."),
    ("  ", [4], "Give the season a name."),
    ("A very long hot summer", [4], "A name can have 20 characters at most."),
    ("Spring", [], "Choose at least one month."),
    ("Spring", [5, 6, 7, 8, 9], "That would leave Summer with no months."),
  ]
  for (name, months, reason) in refused {
    add_season(tab, name, months)
    expect messages(tab) == [reason]
    tab.click("Cancel")
    expect saved_plan(tab) == two_seasons() and tab.is_disabled("Undo")
  }

  add_season(tab, "Spring", [4])
  add_season(tab, "Autumn", [10])
  tab.click("Add a season")
  expect messages(tab) == ["A plan can have 4 seasons at most. ×"]
    and not tab.is_visible(css("dialog"))
}

test "picking isn't a step, and Undo and Redo show the season that they change" {
  tab = open_plan(two_seasons())
  pick_season(tab, "Summer")
  expect tab.is_disabled("Undo")
  paint_by_times(tab, "Hold", "Every day", "00:00", "04:00")
  tab.click("Edit Timer")
  tab.type("Windows it holds", "2")
  tab.click("Save")
  pick_season(tab, "Winter")
  tab.click("Undo")
  expect season_on_show(tab) == "Winter"
  tab.click("Undo")
  expect season_on_show(tab) == "Summer" and saved_plan(tab) == two_seasons()
  pick_season(tab, "Winter")
  tab.click("Redo")
  expect season_on_show(tab) == "Summer" and periods(tab, 0) == ["hold 0 8", "supply 8 48"]
}

test "undoing a new season takes it away, and Redo shows it again" {
  tab = open_plan(two_seasons())
  add_season(tab, "Spring", [3, 4])
  tab.click("Undo")
  expect season_on_show(tab) == "Winter" and saved_plan(tab) == two_seasons()
  tab.click("Redo")
  expect season_on_show(tab) == "Spring"
}

test "each tab keeps its own season on show, through a reload too" {
  tab = open_plan(two_seasons())
  paint_by_times(tab, "Hold", "Every day", "00:00", "04:00")
  other = open_tab("/")
  pick_season(other, "Summer")
  other.reload()
  expect (season_on_show(tab), season_on_show(other)) == ("Winter", "Summer")
  expect not tab.is_disabled("Undo")
}

test "a season can be picked when the browser has no room to note it" {
  tab = open_plan(two_seasons())
  tab.set_storage_full(true)
  pick_season(tab, "Summer")
  expect week_costs(tab)[0] == "£29.40"
}

test "a season is renamed in one step, but not to another's name" {
  tab = open_plan(two_seasons())
  pick_season(tab, "Summer")
  rename_season(tab, "winter")
  expect messages(tab) == ["There’s already a season called Winter."]
  tab.type("Name", " ")
  tab.click("Save")
  expect messages(tab) == ["Give the season a name."] and saved_plan(tab) == two_seasons()
  tab.type("Name", "SUMMER ")
  tab.click("Save")
  expect season_tabs(tab) == ["Winter Oct–Apr", "SUMMER May–Sep"]
    and season_on_show(tab) == "SUMMER"
  tab.click("Undo")
  expect saved_plan(tab) == two_seasons() and tab.is_disabled("Undo")
}

test "months are moved in one step, so long as each season keeps one" {
  tab = open_plan(two_seasons())
  make_summer(tab, [])
  expect messages(tab) == ["That would leave Summer with no months."]
  tab.click("Cancel")
  expect tab.is_disabled("Undo")
  make_summer(tab, [1, 2, 11])
  expect season_tabs(tab) == ["Winter Mar–Oct, Dec", "Summer Jan, Feb, Nov"]
  tab.click("Undo")
  expect saved_plan(tab) == two_seasons()
}

test "a removed season's months go to the one that she chooses, and the last can't be removed" {
  var plan = two_seasons()
  add_sunny_season(edit plan, "Spring", [3, 4], 800)
  tab = open_plan(plan)
  tab.click("Remove")
  tab.type("Give its months to", "Spring")
  tab.click("Remove the season")
  expect season_tabs(tab) == ["Summer May–Sep", "Spring Oct–Apr"]
    and season_on_show(tab) == "Spring"
  tab.click("Remove")
  tab.click("Remove the season")
  expect season_tabs(tab) == ["Summer Jan–Dec"]
  tab.click("Remove")
  expect messages(tab) == ["A plan’s only season can’t be removed."]
  tab.click("Close")
  tab.click("Undo")
  tab.click("Undo")
  expect saved_plan(tab) == plan
}

test "moving a month keeps one that another tab has moved meanwhile" {
  var plan = two_seasons()
  tab = open_plan(plan)
  tab.click("Move months")
  tab.type("April", "Summer")
  plan.move_months([0, 0, 0, 0, 1, 1, 1, 1, 1, 1, 0, 0])
  save_elsewhere(tab, plan)
  tab.click("Save")
  expect season_tabs(tab) == ["Winter Nov–Mar", "Summer Apr–Oct"]
}

test "a fifth season is refused if another tab added the fourth meanwhile" {
  var plan = two_seasons()
  add_sunny_season(edit plan, "Spring", [3, 4], 800)
  tab = open_plan(plan)
  tab.click("Add a season")
  tab.type("Name", "Yule")
  tab.click("December")
  add_sunny_season(edit plan, "Autumn", [10], 800)
  save_elsewhere(tab, plan)
  tab.click("Save")
  expect messages(tab) == ["A plan can have 4 seasons at most."] and saved_plan(tab) == plan
}

test "another tab's removal of a season never turns her entry on a different one" {
  var plan = two_seasons()
  add_sunny_season(edit plan, "Spring", [3, 4], 800)
  tab = open_plan(plan)
  pick_season(tab, "Summer")
  tab.click("Remove")
  plan.remove_season(0, 2)
  save_elsewhere(tab, plan)
  expect tab.texts(css("dialog h2")) == ["Remove Summer"]
  plan.remove_season(0, 1)
  save_elsewhere(tab, plan)
  expect not tab.is_visible(css("dialog")) and season_on_show(tab) == "Spring"

  // These take the ids that Winter and Summer had.
  plan.add_season(0, "Yule", fixtures.months([12]))
  plan.add_season(0, "Easter", fixtures.months([4]))
  save_elsewhere(tab, plan)
  expect season_on_show(tab) == "Spring"
}

test "a stroke that's under way is dropped with its season" {
  var plan = two_seasons()
  tab = open_plan(plan)
  tab.press_in(surface, "shift+right")
  expect periods(tab, 0) == ["supply 0 35", "hold 35 37", "supply 37 48"]
  plan.remove_season(0, 1)
  save_elsewhere(tab, plan)
  expect periods(tab, 0) == ["supply 0 48"]
}
