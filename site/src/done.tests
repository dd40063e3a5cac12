// What Done does about an amount that's been typed, and isn't set yet.
import random
import test_tabs { BrowserTab, css }
import ./helpers {
  day_costs, grid, messages, open_cell, open_grid, open_plan, saved_plan, set_hours, type_in_cell,
  week_costs,
}
import ./rules/fixtures { plain_plan, set_period }
import ./rules/series { Series }
import ./rules/week

with test_tabs

const hours_reminder = "This amount isn’t set yet. Press “Set these hours”, or clear it to drop it."
const total_reminder = "This amount isn’t set yet. Press “Scale the week”, or clear it to drop it."
const cell_reminder = "The open cell isn’t set yet. Press Enter there, or clear it to drop it."

const total_field = "kWh in an average day"

fn is_open(tab: BrowserTab) -> Bool { tab.is_visible(css("dialog")) }

fn reminders(tab: BrowserTab) -> List<Text> {
  messages(tab).filter(text => text.contains("isn’t set"))
}

test "Done waits for a day's total to be set, and Escape drops it" {
  tab = open_plan(plain_plan([]))
  tab.click("Edit Household use")
  tab.type(total_field, "12")
  tab.click("Done")
  expect is_open(tab) and week_costs(tab)[0] == "£36.40"
  expect messages(tab) == [total_reminder] and tab.is_focused(total_field)
  tab.click("Scale the week")
  expect messages(tab).is_empty()
  tab.click("Done")
  expect not is_open(tab) and week_costs(tab)[0] == "£18.20"

  tab.click("Edit Household use")
  tab.type(total_field, "6")
  tab.press("escape")
  expect not is_open(tab) and week_costs(tab)[0] == "£18.20"
}

test "an amount waits again once its hours change, until it's cleared" {
  tab = open_plan(plain_plan([]))
  tab.click("Edit Prices")
  set_hours(tab, "Every day", "16:00", "20:00", "pence per kWh", "30")
  expect week_costs(tab)[0] == "£33.60"
  tab.type("From", "15:00")
  tab.click("Done")
  expect is_open(tab) and messages(tab) == [hours_reminder]
  tab.type("pence per kWh", "")
  tab.click("Done")
  expect not is_open(tab) and week_costs(tab)[0] == "£33.60"
}

test "Done waits for a cell that the grid has refused, and keeps one that it takes" {
  tab = open_plan(plain_plan([]))
  open_grid(tab, "Prices", right: 1)
  type_in_cell(tab, "1100")
  tab.click("Done")
  expect is_open(tab) and tab.is_focused(css(open_cell))
  expect messages(tab) == ["Enter a price from -999 to 999.", cell_reminder]
  tab.type(css(open_cell), "110")
  tab.click("Done")
  expect not is_open(tab) and day_costs(tab)[0] == "£5.70"
}

type Form = hours | total

table Typed | text: Str {
  good      | "2"
  too_large | "5000"
  no_number | "lots"
  nothing   | ""
  spaces    | "  "
}

table Select | label: Str | first: Str | second: Str {
  days       | "Days"     | "Mon"      | "Sat, Sun"
  from       | "From"     | "01:00"    | "02:00"
  until      | "Until"    | "03:00"    | "04:00"
}

type Step = enter(Form, Typed) | choose(Select) | set(Form) | done

// When a form's amount is waiting, as README.md gives the rule.
data Model { typed: Typed = :nothing, is_changed: Bool = false }

fn Model.is_waiting(self) -> Bool { @is_changed and @typed is not (:nothing | :spaces) }

fn field_of(form: Form, series: Series) -> Str {
  if form == :total { return total_field }
  if series.is_price { "pence per kWh" } else { "kWh per half hour" }
}

// Takes the steps and then presses Done, and checks what each Done does.
fn play(tab: BrowserTab, series: Series, steps: [Step]) {
  forms: List<Form> = if series.is_price { [:hours] } else { Form.all }
  var models = [Model {}; 2]
  for step in steps + [Step.done] {
    if not is_open(tab) {
      tab.click("Edit {series.label}")
      models = [Model {}; 2]
    }

    match step {
      :enter(form, typed) => if forms.has(form) {
        tab.type(field_of(form, series), typed.text)
        models[Int(form)] = Model { typed, is_changed: true }
      }
      :choose(select) => {
        tab.type(select.label, select.first)
        tab.type(select.label, select.second)
        models[Int(Form.hours)].is_changed = true
      }
      :set(form) => if forms.has(form) {
        tab.click(if form == :hours { "Set these hours" } else { "Scale the week" })
        models[Int(form)].is_changed = models[Int(form)].typed != :good
      }
      :done => {
        waiting = forms.filter(form => models[Int(form)].is_waiting())
        before = saved_plan(tab)
        tab.click("Done")
        expect saved_plan(tab) == before and is_open(tab) == not waiting.is_empty()
        expect reminders(tab)
          == waiting.map(form => Text(if form == :hours { hours_reminder } else { total_reminder }))
        if waiting.first() is some(form) { expect tab.is_focused(field_of(form, series)) }
      }
    }
  }

  if is_open(tab) { tab.click("Close") }
}

// It has some sun, so that Solar can be scaled.
fn open_sunny_plan() -> BrowserTab {
  var plan = plain_plan([])
  set_period(edit plan, 0, :sun, week.between(week.every_day, 0, 0), 100)
  open_plan(plan)
}

test "each dialog's Done waits for amounts that are new, refused or moved, and for no others" {
  set_time_limit(120s)
  series = Series.all[each(0..Series.all.size)]
  tab = open_sunny_plan()
  play(tab, series, [:enter(:total, :good), :enter(:hours, :good), :done, :set(:hours)])
  for refused in [Typed.too_large, :no_number] {
    play(tab, series, [
      :enter(:hours, refused),
      :set(:hours),
      :enter(:total, refused),
      :set(:total),
    ])
  }

  moved = Select.all.flat_map(select => [Step.set(:hours), :choose(select), :done])
  play(tab, series, [Step.enter(:hours, :good)] + moved + [Step.enter(:hours, :spaces)])
}

test "whatever she does in the forms, Done closes exactly when no amount is waiting" {
  set_time_limit(120s)
  seed = each(0..8)
  var rng = random.new(seed)
  kinds = Form.all.flat_map(form => Typed.all.map(typed => Step.enter(form, typed)))
    + Select.all.map(select => Step.choose(select))
    + List.filled_by(3, _ => [Step.set(:hours), :set(:total), :done]).flat_map(it => it)
  steps = List.filled_by(30, _ => kinds[rng.below(kinds.size)])
  play(open_sunny_plan(), Series.all[seed % Series.all.size], steps)
}

test "a refused cell comes first, even once it's out of sight, until it's cleared" {
  tab = open_plan(plain_plan([]))
  open_grid(tab, "Prices", right: 1)
  type_in_cell(tab, "1100")
  tab.type("pence per kWh", "30")
  tab.click("Draw")
  tab.click("Done")
  expect messages(tab) == ["Enter a price from -999 to 999.", cell_reminder, hours_reminder]
  expect tab.is_focused(css(open_cell)) and tab.value(css(open_cell)) == "1100"
  tab.scroll_by(css(grid), 0.0, 2000.0)
  tab.click("Done")
  expect tab.is_focused(css(open_cell))
  tab.type(css(open_cell), "")
  expect not messages(tab).has(cell_reminder)
  tab.click("Set these hours")
  tab.click("Done")
  expect not is_open(tab) and week_costs(tab)[0] == "£33.60"
}

test "a total that was set waits again if it's then refused" {
  tab = open_sunny_plan()
  tab.click("Edit Solar")
  tab.type(total_field, "8")
  tab.click("Scale the week")
  tab.click("No panels")
  tab.click("Scale the week")
  tab.click("Done")
  expect is_open(tab) and messages(tab).last() == total_reminder
}

test "with all three amounts waiting, Done goes to each in turn" {
  tab = test_tabs.open_tab("/")
  open_grid(tab, "Household use", right: 1)
  type_in_cell(tab, "26")
  tab.type("kWh per half hour", "1")
  tab.type(total_field, "10")
  tab.click("Done")
  expect reminders(tab) == [cell_reminder, hours_reminder, total_reminder]
  expect tab.is_focused(css(open_cell))

  tab.type(css(open_cell), "")
  tab.click("Done")
  expect reminders(tab) == [hours_reminder, total_reminder] and tab.is_focused("kWh per half hour")

  tab.click("Set these hours")
  tab.click("Done")
  expect reminders(tab) == [total_reminder] and tab.is_focused(total_field)
  expect tab.texts(css(".setup-card strong"))[1] == "17.8 kWh a day"

  tab.click("Scale the week")
  tab.click("Done")
  expect not is_open(tab) and week_costs(tab)[0] == "£17.10"
  expect tab.texts(css(".setup-card strong"))[1] == "10.0 kWh a day"
}

test "an amount that begins to wait again has no reminder until the next Done" {
  tab = open_plan(plain_plan([]))
  open_grid(tab, "Prices", right: 1)
  type_in_cell(tab, "1100")
  tab.type("pence per kWh", "30")
  tab.click("Done")
  tab.type("pence per kWh", "31")
  expect reminders(tab) == [cell_reminder, hours_reminder]
  tab.click("Set these hours")
  tab.type("From", "15:00")
  expect reminders(tab) == [cell_reminder]
  for text in ["", "1200"] { tab.type(css(open_cell), text) }
  expect reminders(tab).is_empty()
}
