// The four dialogs, when there are several seasons.
import test_tabs { css }
import ./helpers {
  messages, open_grid, open_plan, paint_by_times, pick_season, save_elsewhere, saved_plan,
  season_on_show, set_hours, type_in_cell, week_costs,
}
import ./rules/fixtures { add_sunny_season, apply_presets, one_season, two_seasons }
import ./rules/presets { Preset }
import ./rules/series { Series }

with test_tabs

test "with one season, nothing names it or offers to copy it" {
  tab = open_plan(one_season())
  tab.click("Edit Solar")
  expect tab.texts(css("dialog h2, #week-title")) == ["Solar"]
  expect not tab.is_visible("Copy to all seasons")
}

test "Summer's prices are its own until they're copied, which is one step" {
  tab = open_plan(two_seasons())
  pick_season(tab, "Summer")
  tab.click("Edit Prices")
  set_hours(tab, "Every day", "16:00", "20:00", "pence per kWh", "30")
  tab.click("Done")
  expect week_costs(tab)[0] == "£26.60"
  pick_season(tab, "Winter")
  expect week_costs(tab)[0] == "£36.40"

  pick_season(tab, "Summer")
  tab.click("Edit Prices")
  tab.click("Copy to all seasons")
  tab.click("Done")
  pick_season(tab, "Winter")
  expect week_costs(tab)[0] == "£33.60" and tab.is_visible("0.0 kWh a day")
  tab.click("Undo")
  expect week_costs(tab)[0] == "£36.40"
  tab.click("Undo")
  expect season_on_show(tab) == "Summer" and week_costs(tab)[0] == "£29.40"
}

test "each dialog names its season, changes only that, and copies only its own amounts" {
  preset = each(Preset.flat_price, Preset.heat_pump, Preset.summer, Preset.high_export)
  var plan = two_seasons()
  add_sunny_season(edit plan, "Spring", [3, 4], 800)
  tab = open_plan(plan)
  pick_season(tab, "Summer")
  tab.click("Edit {preset.series.label}")
  expect tab.texts(css("dialog h2, #week-title"))
    == ["{preset.series.label} in Summer", "A week in Summer"]

  for (button, places) in [(preset.label, [1, 1]), ("Copy to all seasons", [0, 2])] {
    tab.click(button)
    for place in places { apply_presets(edit plan, place, [preset]) }
    expect saved_plan(tab) == plan
    expect tab.is_visible("Every season has these amounts.") == (button != preset.label)
    expect tab.is_visible("These amounts are for Summer.") == (button == preset.label)
  }
}

test "a copy waits for an amount that isn't set, and takes a cell that's still open" {
  tab = open_plan(two_seasons())
  open_grid(tab, "Prices", right: 1)
  type_in_cell(tab, "110")
  tab.type("pence per kWh", "30")
  tab.click("Copy to all seasons")
  expect messages(tab)
    .has("This amount isn’t set yet. Press “Set these hours”, or clear it to drop it.")
  expect saved_plan(tab).homes().map(home => home.week[0].price) == [110_000, 10_000]
  tab.type("pence per kWh", "")
  type_in_cell(tab, "120")
  tab.click("Copy to all seasons")
  expect saved_plan(tab).homes().map(home => home.week[0].price) == [120_000, 120_000]
}

test "a cell that's open when another tab removes its season isn't set in any other" {
  var plan = two_seasons()
  tab = open_plan(plan)
  open_grid(tab, "Prices", right: 1)
  type_in_cell(tab, "110")
  plan.remove_season(0, 1)
  save_elsewhere(tab, plan)
  expect not tab.is_visible(css("dialog")) and saved_plan(tab) == plan
}

test "an amount that's typed for one season doesn't follow an Undo into another" {
  tab = open_plan(two_seasons())
  paint_by_times(tab, "Hold", "Every day", "00:00", "04:00")
  pick_season(tab, "Summer")
  tab.click("Edit Prices")
  tab.type("pence per kWh", "30")
  tab.click(css("dialog [aria-label=Undo]"))
  expect tab.texts(css("dialog h2")) == ["Prices in Winter"] and tab.value("pence per kWh") == ""
  tab.click("Done")
  expect not tab.is_visible(css("dialog")) and saved_plan(tab) == two_seasons()
}
