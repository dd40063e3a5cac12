import test_tabs { css, role }
import ./helpers { click_beside_dialog, open_plan, points, verdict, wait_for_proposal, week_costs }
import ./rules/fixtures { change_week, plain_plan, stroke }
import ./rules/timer { Timer }

with test_tabs

const evenings = plain_plan([stroke(:charge, 0, 8), stroke(:hold, 8, 32)])

test "a higher reserve leaves less for the evening, and the line stays above it" {
  tab = open_plan(evenings)
  tab.click("Edit Battery")
  tab.type("Reserve (%)", "60")
  tab.click("Save")
  wait_for_proposal(tab)

  // Each day, 2 kWh at 40p are replaced by 2.5 kWh at 10p.
  expect week_costs(tab) == ["£36.40", "£32.55", "£32.55"]
  expect points(tab, 0, "level", [36, 40]) == ["36,40.0", "40,40.0"]
  expect tab.is_visible("60% reserve, 20% loss")
}

test "each of the battery's fields reaches the ledger" {
  tab = open_plan(evenings)
  tab.click("Edit Battery")
  tab.type("Capacity (kWh)", "10")
  tab.type("Charges at (kW)", "0.5")
  tab.type("Supplies up to (kW)", "0.6")
  tab.type("Round-trip efficiency (%)", "100")
  tab.click("Save")

  // It stores 2 kWh a night above a reserve of 2, and gives 0.3 in each half hour.
  expect points(tab, 0, "level", [0, 8, 33]) == ["0,80.0", "8,60.0", "33,63.0"]
}

test "a battery that's blank or out of range isn't saved, and Cancel forgets it" {
  tab = open_plan(evenings)
  tab.click("Edit Battery")
  tab.type("Reserve (%)", "50")
  for capacity in ["", "0", "101", "lots"] {
    tab.type("Capacity (kWh)", capacity)
    tab.click("Save")
    expect tab.is_visible(role(:dialog, "Battery"))
  }

  tab.click("Cancel")
  expect tab.is_disabled("Undo")
  tab.click("Edit Battery")
  expect (tab.value("Capacity (kWh)"), tab.value("Reserve (%)")) == ("5.00", "20")
}

test "each of the battery's fields takes its limits, and gives its range just past them" {
  set_time_limit(120s)
  tab = open_plan(evenings)
  for (field, allowed, refused, message) in [
    ("Capacity (kWh)", ["0.50", "100.00"], ["0.2", "0.49", "100.01"], "Enter from 0.5 to 100 kWh."),
    ("Reserve (%)", ["0", "100"], ["-5", "-1", "101"], "Enter a whole number from 0 to 100."),
    ("Charges at (kW)", ["0.10", "30.00"], ["0", "0.09", "30.01"], "Enter from 0.1 to 30 kW."),
    ("Supplies up to (kW)", ["0.10", "30.00"], ["0", "0.09", "30.01"], "Enter from 0.1 to 30 kW."),
    (
      "Round-trip efficiency (%)",
      ["50", "100"],
      ["0", "49", "101"],
      "Enter a whole number from 50 to 100.",
    ),
    ("Standby (W)", ["200", "0"], ["-1", "201"], "Enter a whole number from 0 to 200."),
  ] {
    tab.click("Edit Battery")
    for entry in refused {
      tab.type(field, entry)
      tab.click("Save")
      expect tab.texts(css(".field-error")) == [message]
    }

    for entry in allowed {
      tab.type(field, entry)
      tab.click("Save")
      tab.click("Edit Battery")
      expect tab.value(field) == entry
    }

    tab.click("Cancel")
  }
}

test "a capacity that's blank or isn't a number is told so" {
  tab = open_plan(evenings)
  tab.click("Edit Battery")
  for (entry, message) in [
    ("", "This is required."),
    ("lots", "Enter a plain number such as 1.50, with at most 2 decimal places."),
  ] {
    tab.type("Capacity (kWh)", entry)
    tab.click("Save")
    expect tab.texts(css(".field-error")) == [message]
  }
}

test "saving the battery keeps what another tab has changed in its other fields" {
  tab = open_plan(evenings)
  tab.click("Edit Battery")
  tab.type("Reserve (%)", "60")
  other = test_tabs.open_tab("/")
  other.click("Edit Battery")
  other.type("Capacity (kWh)", "10")
  other.click("Save")
  tab.click("Save")
  expect tab.is_visible("10 kWh") and tab.is_visible("60% reserve, 20% loss")
}

test "the proposal shrinks with the timer" {
  tab = open_plan(evenings)
  tab.click("Edit Timer")
  tab.type("Windows it holds", "1")
  tab.type("Outside its windows", "It holds")
  tab.click("Save")
  wait_for_proposal(tab)

  // One window can charge or supply, but either is useless without the other.
  expect verdict(tab)
    == ["Your painting doesn’t fit your timer.", "The proposal does, for £7.70 more a week."]
  tab.click("Use the proposal")
  expect tab.texts(css(".window-count, .idle")) == ["0 of 1", "Hold at all times."]
}

test "a timer that stops at midnight needs two windows for a night" {
  tab = open_plan(plain_plan([stroke(:charge, 47, 8)]))
  tab.click("Edit Timer")
  tab.click("A window can run past midnight")
  tab.type("A window can be set for", "Any days")
  tab.click("Save")
  expect tab.texts(css(".window strong")) == ["00:00–04:00", "23:30–24:00"]
    and tab.is_visible("Any days")
}

test "a timer with another window gets a new search" {
  var plan = plain_plan([stroke(:hold, 0, 0)])
  plan.timer = Timer { ..plan.timer, window_count: 1, idle_mode: :hold }
  tab = open_plan(plan)
  expect week_costs(tab)[2] == "£36.40"
  tab.click("Edit Timer")
  tab.type("Windows it holds", "2")
  tab.click("Save")
  wait_for_proposal(tab)
  expect week_costs(tab)[2] == "£28.70"
}

test "spare sun fills a battery on Hold only once that's ticked" {
  var plan = plain_plan([stroke(:hold, 0, 32)])
  change_week(edit plan, 0, typical => typical[24].sun = 1500)
  tab = open_plan(plan)
  expect points(tab, 0, "level", [25]) == ["25,80.0"]
  tab.click("Edit Battery")
  tab.click("Spare sun still charges it on Hold")
  tab.click("Save")
  expect points(tab, 0, "level", [25]) == ["25,64.0"]
}

test "a stray click beside the dialog keeps the battery that she's typing in" {
  tab = open_plan(evenings)
  tab.click("Edit Battery")
  tab.type("Capacity (kWh)", "13.5")
  click_beside_dialog(tab)
  expect tab.is_visible(role(:dialog, "Battery"))
  tab.click("Save")
  expect tab.is_visible("13.5 kWh")
}

test "a finer capacity is kept until she types there, even if it's the figure that's shown" {
  var plan = evenings
  plan.battery.capacity = 9984
  tab = open_plan(plan)
  tab.click("Edit Battery")
  tab.click("Capacity (kWh)")
  tab.click("Save")
  expect tab.is_visible("9.984 kWh") and tab.is_disabled("Undo")
  tab.click("Edit Battery")
  tab.type("Capacity (kWh)", "9.98")
  tab.click("Save")
  expect tab.is_visible("9.98 kWh")
}
