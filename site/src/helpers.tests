// Steps and readings that the page tests share.
import json
import test_tabs { BrowserTab, css, open_blank_tab }
import ./rules/home { Home }
import ./rules/plan { Plan }
import ./wording

pub const plan_key = "home-battery-hours"

pub fn open_plan(plan: Plan, language: Str = "en-US") -> BrowserTab {
  tab = open_blank_tab()
  tab.set_language(language)
  tab.visit("/")
  save_elsewhere(tab, plan)
  wait_for_proposal(tab)
  tab
}

// The page hears this as another tab's save.
pub fn save_elsewhere(tab: BrowserTab, plan: Plan) {
  tab.store(:local, plan_key, json.encode(plan))
}

pub fn is_working_on_proposal(tab: BrowserTab) -> Bool {
  tab.has_text(css(".verdict"), "Working out a proposal…")
}

pub fn is_working_on_schedules(tab: BrowserTab) -> Bool {
  tab.has_text(css(".year-status"), "Working out the schedules…")
}

pub fn wait_for_proposal(tab: BrowserTab) {
  expect test_tabs.becomes_true(30s, () => not is_working_on_proposal(tab))
}

// The proposal is chosen from the schedules too, so it's only final after this.
pub fn wait_for_schedules(tab: BrowserTab) {
  wait_for_proposal(tab)
  expect test_tabs.becomes_true(30s, () => not is_working_on_schedules(tab))
  expect tab.count(css(".schedule")) == 3
}

// The week's cost with no battery, with her painting and with the proposal.
pub fn week_costs(tab: BrowserTab) -> List<Text> { tab.texts(css(".amount")) }

pub fn verdict(tab: BrowserTab) -> List<Text> { tab.texts(css(".verdict > *")) }

pub fn day_costs(tab: BrowserTab) -> List<Text> { tab.texts(css(".day-cost")) }

// The periods that are drawn on a day, such as "charge 0 8".
pub fn periods(tab: BrowserTab, day: Int) -> List<Text> {
  group = ".track[data-day='{day}'] .period"
  List.filled_by(tab.count(css(group)), index => {
    nth = "{group}:nth-of-type({index + 1})"
    mode =
      ["charge", "hold", "supply"].first_where(name => tab.count(css("{nth}.{name}")) == 1) else "?"
    start = number(tab, "{nth} rect", "x")
    "{mode} {start} {start + number(tab, "{nth} rect", "width")}"
  })
}

fn number(tab: BrowserTab, selector: Str, attribute: Str) -> Int {
  tab.attribute(css(selector), attribute)?.to_int() else panic("the attribute isn't a number")
}

// Some of the points of a line on a day's track. Each is a half hour, and a percentage from the
// top.
pub fn points(tab: BrowserTab, day: Int, line: Str, half_hours: [Int]) -> List<Text> {
  text = tab.attribute(css(".track[data-day='{day}'] .{line}"), "points") else ""
  all = text.words().list()
  half_hours.map(at => Text(all[at]))
}

pub const surface = "The week’s half hours"

// The middle of a half hour on the board, in pixels from its corner.
pub fn position(tab: BrowserTab, day: Int, at: Int) -> (F64, F64) {
  box = tab.bounding_box(surface)
  ((F64(at) + 0.5) * box.width / 48.0, (F64(day) + 0.5) * box.height / 7.0)
}

pub fn point_at(tab: BrowserTab, day: Int, at: Int) {
  (x, y) = position(tab, day, at)
  tab.point_at(surface, x, y)
}

pub fn paint_by_times(tab: BrowserTab, mode: Str, days: Str, from: Str, until: Str) {
  tab.click(mode)
  tab.click("By times")
  tab.type("Days", days)
  tab.type("From", from)
  tab.type("Until", until)
  tab.click("Paint {mode}")
}

pub fn click_beside_dialog(tab: BrowserTab) {
  tab.point_at(css("dialog"), -8.0, 10.0)
  tab.pointer_down()
  tab.pointer_up()
}

// All that the page is saying about an entry, in the dialog or in a toast.
pub fn messages(tab: BrowserTab) -> List<Text> {
  tab.texts(css("dialog :is([role=status], [role=alert], .field-error), .toast"))
    .filter(text => not text.is_empty())
}

pub fn set_hours(tab: BrowserTab, days: Str, from: Str, until: Str, unit: Str, amount: Str) {
  tab.type("Days", days)
  tab.type("From", from)
  tab.type("Until", until)
  tab.type(unit, amount)
  tab.click("Set these hours")
}

pub fn choose_example(tab: BrowserTab, card: Str, example: Str) {
  tab.click("Edit {card}")
  tab.click(css(".presets button", text: example))
  tab.click("Done")
}

pub fn saved_plan(tab: BrowserTab) -> Plan {
  json.decode<Plan>(tab.stored(:local, plan_key) else "")
}

// The saved home, when the plan is all one season.
pub fn saved_home(tab: BrowserTab) -> Home {
  plan = saved_plan(tab)
  expect plan.seasons.map(each => each.name) == ["All year"]
  plan.home(0)
}

pub const grid = "[role=grid]"
pub const open_cell = "[role=grid] input"

// Opens a card's grid, and moves its cursor this far from where it starts, on From at 00:00.
pub fn open_grid(tab: BrowserTab, card: Str, right: Int = 0, down: Int = 0) {
  tab.click("Edit {card}")
  tab.click("Type or paste")
  tab.focus(css(grid))
  for _ in 0..down { tab.press("down") }
  for _ in 0..right { tab.press("right") }
}

// Types over the cell at the grid's cursor, and leaves it open.
pub fn type_in_cell(tab: BrowserTab, text: Str) {
  tab.press_in(css(grid), "enter")
  tab.type(css(open_cell), text)
}

// Each season's name and months, such as "Summer May–Sep".
pub fn season_tabs(tab: BrowserTab) -> List<Text> { tab.texts(css(".season-label")) }

pub fn season_on_show(tab: BrowserTab) -> Text {
  tab.texts(css("[aria-selected=true] .season-name")).join(" and ")
}

pub fn pick_season(tab: BrowserTab, name: Str) { tab.click(css(".season-name", text: name)) }

// Months go by their usual numbers, from 1 for January.
pub fn add_season(tab: BrowserTab, name: Str, months: [Int]) {
  tab.click("Add a season")
  tab.type("Name", name)
  for number in months { tab.click(wording.month_name(number - 1)) }
  tab.click("Save")
}

// Gives the season on show this many kWh of sun in each half hour from 10:00 to 15:00.
pub fn set_sun(tab: BrowserTab, amount: Str) {
  tab.click("Edit Solar")
  set_hours(tab, "Every day", "10:00", "15:00", "kWh per half hour", amount)
  tab.click("Done")
}

pub fn rename_season(tab: BrowserTab, name: Str) {
  tab.click("Rename")
  tab.type("Name", name)
  tab.click("Save")
}

// Gives these months to Summer, and the rest to Winter.
pub fn make_summer(tab: BrowserTab, months: [Int]) {
  tab.click("Move months")
  for month in 0..12 {
    tab.type(wording.month_name(month), if months.has(month + 1) { "Summer" } else { "Winter" })
  }

  tab.click("Save")
}

pub fn choose_from_menu(tab: BrowserTab, item: Str) {
  tab.click("More")
  tab.click(item)
}

pub fn open_file(tab: BrowserTab, text: Str) {
  tab.add_file("plan.json", "application/json", text.bytes)
  tab.type(css("input[type=file]"), "plan.json")
}

// The year's cost with no battery and with her paintings.
pub fn year_costs(tab: BrowserTab) -> List<Text> { tab.texts(css(".year-cost")) }
