// The schedules that the year's panel offers.
import test_tabs { BrowserTab, css }
import ./helpers {
  add_season, is_working_on_schedules, make_summer, open_plan, paint_by_times, pick_season,
  rename_season, saved_plan, set_sun, wait_for_schedules, week_costs, year_costs,
}
import ./rules/fixtures { make_cheap_only_in, over, set_period, stroke, two_seasons }
import ./rules/week

with test_tabs

fn schedules(tab: BrowserTab) -> List<Text> {
  wait_for_schedules(tab)
  tab.texts(css(".schedule"))
}

// Chooses a schedule, and reads its dates and windows.
fn choose(tab: BrowserTab, kind: Str) -> List<Text> {
  wait_for_schedules(tab)
  tab.click(css(".kind", text: kind))
  tab.texts(css(".setting h4, .setting .window"))
}

fn dates(tab: BrowserTab, kind: Str) -> List<Text> {
  choose(tab, kind).filter(line => not line.contains(":"))
}

test "changing twice a year pays, and using that schedule is one step" {
  tab = open_plan(two_seasons())
  expect year_costs(tab)[1] == "£1,528.80"
  expect schedules(tab) == [
    "Set it once £1,340.73 £188.07 less than yours No changes",
    "Twice a year £1,249.73 £279.07 less than yours 2 changes a year",
    "As often as it pays £1,249.73 £279.07 less than yours 2 changes a year",
  ]
  for kind in ["As often as it pays", "Twice a year"] {
    expect dates(tab, kind) == ["From 1 May", "From 1 October"]
  }

  tab.click("Use the schedule")
  expect week_costs(tab)[1] == "£28.70" and tab.is_disabled("Use the schedule")
  pick_season(tab, "Summer")
  expect week_costs(tab)[1] == "£17.50" and year_costs(tab)[1] == "£1,249.73"
  tab.click("Undo")
  expect year_costs(tab)[1] == "£1,528.80" and saved_plan(tab) == two_seasons()
}

test "with three seasons, the best for all year is no season's own proposal" {
  tab = open_plan(two_seasons())
  pick_season(tab, "Summer")
  add_season(tab, "Spring and autumn", [3, 4, 5, 9, 10, 11])
  set_sun(tab, "0.8")
  expect year_costs(tab)[0] == "£1,619.80"
  expect choose(tab, "Set it once") == ["All year", "Charge 13:30–16:00 Every day"]
  expect tab.texts(css(".schedule strong")) == ["£1,201.20", "£1,144.78", "£1,117.48"]
  tab.click("Copy the schedule")
  expect tab.copied() == "All year\nCharge 13:30–16:00, Every day\nSupply at all other times."
  expect dates(tab, "Twice a year") == ["From 1 March", "From 1 December"]
  expect dates(tab, "As often as it pays")
    == ["From 1 March", "From 1 June", "From 1 September", "From 1 December"]
}

test "her own windows win a tie, and the changes follow the months" {
  tab = open_plan(two_seasons())
  paint_by_times(tab, "Charge", "Every day", "01:00", "16:00")
  pick_season(tab, "Summer")
  paint_by_times(tab, "Charge", "Every day", "00:00", "05:00")
  offered: List<Text> = [
    "Set it once £1,340.73 £91.00 more than yours No changes",
    "Twice a year £1,249.73 The same as yours 2 changes a year",
    "As often as it pays £1,249.73 The same as yours 2 changes a year",
  ]
  expect year_costs(tab)[1] == "£1,249.73" and schedules(tab) == offered
  for kind in ["Twice a year", "As often as it pays"] {
    expect choose(tab, kind) == [
      "From 1 May",
      "Charge 00:00–05:00 Every day",
      "From 1 October",
      "Charge 01:00–16:00 Every day",
    ]
  }

  make_summer(tab, [1, 2, 3, 4, 5])
  expect schedules(tab) == offered
    and dates(tab, "Twice a year") == ["From 1 January", "From 1 June"]
  make_summer(tab, [5, 6, 8, 9, 10])
  expect schedules(tab)[1..] == [
    "Twice a year £1,340.73 £91.00 more than yours No changes",
    "As often as it pays £1,249.73 The same as yours 4 changes a year",
  ]
  expect dates(tab, "Twice a year") == ["All year"]
  expect dates(tab, "As often as it pays")
    == ["From 1 May", "From 1 July", "From 1 August", "From 1 November"]
}

test "a painting that doesn't fit is priced, but is never part of a schedule" {
  tab = open_plan(two_seasons())
  paint_by_times(tab, "Charge", "Every day", "00:00", "16:00")
  pick_season(tab, "Summer")
  paint_by_times(tab, "Charge", "Every day", "00:00", "04:00")
  paint_by_times(tab, "Hold", "Every day", "15:00", "16:00")
  expect year_costs(tab)[1] == "£1,219.40"
  expect tab.texts(css(".year-misfit")) == ["Your painting for Summer doesn’t fit your timer."]
  expect schedules(tab) == [
    "Set it once £1,340.73 £121.33 more than yours No changes",
    "Twice a year £1,249.73 £30.33 more than yours 2 changes a year",
    "As often as it pays £1,249.73 £30.33 more than yours 2 changes a year",
  ]
}

test "a schedule's overlaps are marked, and copied with its dates" {
  // Winter's power is 40p, or 10p while she charges, so the search can't beat her painting.
  cheap = [stroke(:charge, 44, 12, days: week.weekdays), stroke(:charge, 0, 16, days: week.weekend)]
  var plan = two_seasons()
  (plan.timer.day_choice, plan.timer.window_count) = (:week_and_weekend, 2)
  (plan.battery.capacity, plan.battery.charge_watts) = (20_000, 1000)
  make_cheap_only_in(edit plan, cheap)
  set_period(edit plan, 1, :price, week.between(week.every_day, 0, 0), 20_000)
  plan.set_painting(0, over(:supply, cheap))

  tab = open_plan(plan)
  warning = "Windows first overlap on Saturday 00:00–06:00. Some timers refuse this."
  expect choose(tab, "Twice a year") == [
    "From 1 May",
    "From 1 October",
    "Charge 00:00–08:00 Sat, Sun Overlaps another window.",
    "Charge 22:00–06:00 Mon–Fri Overlaps another window.",
  ]
  expect tab.texts(css(".setting .idle, .setting .overlap"))
    == ["Supply at all times.", "Supply at all other times.", warning]
  tab.click("Copy the schedule")
  expect (tab.copied() else "").lines() == [
    "From 1 May",
    "Supply at all times.",
    "",
    "From 1 October",
    "Charge 00:00–08:00, Sat, Sun (overlaps)",
    "Charge 22:00–06:00, Mon–Fri (overlaps)",
    "Supply at all other times.",
    warning,
  ]
}

test "painting, picking and renaming update the panel with no wait" {
  tab = open_plan(two_seasons())
  wait_for_schedules(tab)
  always(
    () => not is_working_on_schedules(tab),
    () => {
      pick_season(tab, "Summer")
      rename_season(tab, "Sunny")
      paint_by_times(tab, "Charge", "Every day", "00:00", "05:00")
    },
  )

  // Summer's week goes from £19.60 to £17.50.
  expect tab.texts(css(".difference"))[0] == "£142.57 less than yours"
}

test "no schedule is offered while they're being worked out" {
  tab = open_plan(two_seasons())
  _ = choose(tab, "Set it once")
  tab.click("Edit Timer")
  tab.type("Windows it holds", "2")
  always(
    () => is_working_on_schedules(tab) == (tab.count(css(".schedule, .setting")) == 0),
    () => {
      tab.click("Save")
      expect is_working_on_schedules(tab)
      wait_for_schedules(tab)
    },
  )

  expect tab.texts(css(".schedule strong"))[2] == "£1,219.40"
}
