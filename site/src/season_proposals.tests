// A season's proposal, beside the year's schedules and the other seasons.
import test_tabs { BrowserTab, css, role }
import ./helpers {
  choose_from_menu, is_working_on_proposal, open_plan, pick_season, save_elsewhere, saved_plan,
  set_sun, verdict, wait_for_proposal, wait_for_schedules, week_costs,
}
import ./rules/fixtures { apply_presets, months, over, stroke, two_seasons }
import ./rules/plan { Plan }
import ./rules/presets { Preset }

with test_tabs

fn pennies(money: Str) -> Int {
  money.replace("£", "").replace(".", "").replace("−", "-").to_int() else panic("it isn't money")
}

const panel = "[aria-labelledby=windows-title]"
const kinds: List<Text> = ["Set it once", "Twice a year", "As often as it pays"]

// Checks that Cold's proposal costs no more than this, and that no schedule beats it once it's
// used.
fn expect_cold_at_most(year: Plan, most: Int) {
  tab = open_plan(year)
  pick_season(tab, "Cold")
  wait_for_schedules(tab)
  proposed = week_costs(tab)[2]
  expect pennies(proposed) <= most and saved_plan(tab) == year

  tab.click(role(:tab, "Proposal"))
  expect tab.texts(css(".by-count li"))[2] == "3 windows {proposed}"
  windows = tab.texts(css("{panel} .window"))
  tab.click("Use the proposal")
  wait_for_schedules(tab)
  expect week_costs(tab)[1] == proposed and verdict(tab)[0] == "Nothing cheaper was found."
  expect tab.texts(css("{panel} .window")) == windows
  for kind in kinds {
    tab.click(css(".kind", text: kind))
    tab.click("Use the schedule")
    expect pennies(week_costs(tab)[1]) >= pennies(proposed)
    tab.click("Undo")
    pick_season(tab, "Cold")
  }
}

// The example on a market's prices, with a timer that holds, and a second season for the winter.
fn with_cold_season(use: Preset, sun: Preset) -> Plan {
  var year = plan.example()
  apply_presets(edit year, 0, [:half_hourly, use])
  year.timer.idle_mode = :hold
  year.add_season(0, "Cold", months([12, 1, 2]))
  apply_presets(edit year, 1, [sun])
  year
}

test "a heat pump's winter is proposed a painting as cheap as Set it once" {
  set_time_limit(120s)
  var year = with_cold_season(:heat_pump, :winter)
  year.timer.day_choice = :any_days
  expect_cold_at_most(year, 4036)
}

test "a painting that only the year's search finds is proposed" {
  set_time_limit(120s)

  // Cold's own search gives £16.72.
  expect_cold_at_most(with_cold_season(:home_by_day, :no_panels), 1661)
}

test "so is one that she has painted for another season" {
  set_time_limit(120s)
  var year = with_cold_season(:heat_pump, :summer)
  (year.timer.day_choice, year.timer.can_cross_midnight) = (:any_days, false)
  (year.battery.capacity, year.battery.stores_sun_on_hold) = (3000, false)
  daytime = stroke(:supply, 11, 30, days: [true, false, false, true, false, true, true])
  year.set_painting(0, over(:hold, [stroke(:charge, 6, 11), daytime, stroke(:supply, 34, 46)]))

  // Cold's own search gives £29.27.
  expect_cold_at_most(year, 2853)
}

// Whether Proposed windows says that it's working, and offers nothing else.
fn withholds_windows(tab: BrowserTab) -> Bool {
  tab.texts(css("{panel} :is(h2, h3, li, p, .window-count)"))
      == ["Proposed windows", "Working out a proposal…"]
    and tab.is_disabled("Copy the windows")
}

test "the last season's windows can't be copied as this one's proposal" {
  set_time_limit(120s)
  var year = plan.example()
  apply_presets(edit year, 0, [:half_hourly, :heat_pump, :winter])
  (year.timer.window_count, year.timer.day_choice) = (8, :any_days)
  year.add_season(0, "Summer", months([5, 6, 7, 8, 9]))
  apply_presets(edit year, 1, [:out_by_day, :summer])
  tab = open_plan(year)
  pick_season(tab, "Summer")
  wait_for_proposal(tab)
  tab.click(role(:tab, "Proposal"))

  pick_season(tab, "All year")
  expect is_working_on_proposal(tab) and withholds_windows(tab)
  tab.click(role(:tab, "Your painting"))
  tab.click("Copy the windows")
  expect is_working_on_proposal(tab)
  expect tab.copied() == "Charge 00:30–05:30, Every day\nSupply at all other times."

  tab.click(role(:tab, "Proposal"))
  wait_for_schedules(tab)
  expect pennies(week_costs(tab)[2]) <= 3739
  tab.click("Copy the windows")
  expect (tab.copied() else "").replace(",", "")
    == tab.texts(css("{panel} :is(.window, .idle)")).join("\n").replace(",", "")
}

// Each of the things that the search depends on, and the ways to change it.
type Change = season | amounts | battery | timer | undo | other_tab | start_again

fn make(tab: BrowserTab, change: Change) {
  match change {
    :season => pick_season(tab, "Summer")
    :amounts => set_sun(tab, "0.8")
    :battery => {
      tab.click("Edit Battery")
      tab.type("Standby (W)", "200")
      tab.click("Save")
    }
    :timer => {
      tab.click("Edit Timer")
      tab.type("Windows it holds", "2")
      tab.click("Save")
    }
    :undo => {
      set_sun(tab, "0.8")
      wait_for_schedules(tab)
      tab.click("Undo")
    }
    :other_tab => save_elsewhere(tab, plan.example())
    :start_again => choose_from_menu(tab, "Start again from the example")
  }
}

test "after any change, Proposed windows is withheld for just as long as the verdict is" {
  set_time_limit(120s)
  change = Change.all[each(0..Change.all.size)]
  tab = open_plan(two_seasons())
  wait_for_schedules(tab)
  tab.click(role(:tab, "Proposal"))
  always(
    () => is_working_on_proposal(tab) == withholds_windows(tab),
    () => {
      make(tab, change)
      expect is_working_on_proposal(tab)
      wait_for_proposal(tab)
    },
  )

  // What it then lists is what a page that has only seen this plan and season lists.
  listed = tab.texts(css("{panel} .window"))
  tab.reload()
  wait_for_proposal(tab)
  tab.click(role(:tab, "Proposal"))
  expect tab.texts(css("{panel} .window")) == listed and not listed.is_empty()
}
