import test_tabs { BrowserTab, css, role }
import ./helpers {
  day_costs, grid, messages, open_cell, open_grid, open_plan, set_hours, type_in_cell,
  wait_for_proposal, week_costs,
}
import ./rules/fixtures { plain_plan, stroke }

with test_tabs

fn summaries(tab: BrowserTab) -> List<Text> { tab.texts(css(".setup-card strong")) }

test "the cards sum up what's been entered" {
  tab = open_plan(plain_plan([]))
  expect summaries(tab)
    == ["10p to 40p", "24.0 kWh a day", "0.0 kWh a day", "5p", "5 kWh", "2 windows"]

  // The little chart adds up the seven days, and its peak starts at 16:00.
  outline = tab.attribute(css(".sparkline.series-price polygon"), "points") else ""
  expect outline.contains(" 32,-140000 32,-280000 ")
}

test "a price that's set for some hours changes those days' costs, and the proposal" {
  tab = open_plan(plain_plan([]))
  tab.click("Edit Prices")
  set_hours(tab, "Sat, Sun", "00:00", "04:00", "pence per kWh", "-2.5")
  tab.click("Done")
  wait_for_proposal(tab)
  expect day_costs(tab)[4..] == ["£5.20", "£4.70", "£4.70"] and summaries(tab)[0] == "−2.5p to 40p"

  // On each of the two nights, the house's 4 kWh and the battery's 5 are 12.5p cheaper.
  expect week_costs(tab) == ["£35.40", "£35.40", "£26.45"]
}

test "solar spares the house's purchases, and the rest is sold at the export price" {
  tab = open_plan(plain_plan([stroke(:hold, 0, 0)]))
  tab.click("Edit Solar")
  set_hours(tab, "Mon", "12:00", "13:00", "kWh per half hour", "1.5")
  tab.click("Done")
  expect day_costs(tab)[..2] == ["£4.90", "£5.20"]
  tab.click("Edit Export prices")
  tab.click("High")
  tab.type("Currency", "Euros and cents")
  tab.click("Done")
  expect day_costs(tab)[0] == "€4.70" and summaries(tab)[3] == "15c"
}

test "an amount that's missing or out of range is refused, with the range" {
  tab = open_plan(plain_plan([]))
  tab.click("Edit Household use")
  for amount in ["", "-1", "25.001"] {
    set_hours(tab, "Mon", "12:00", "13:00", "kWh per half hour", amount)
    expect tab.texts(css("form [role=alert]")) == ["Enter from 0 to 25 kWh per half hour."]
  }

  tab.click("Close")
  expect tab.is_disabled("Undo")
}

test "an amount that isn't a number is told so, in place of the last refusal" {
  tab = open_plan(plain_plan([]))
  tab.click("Edit Prices")
  set_hours(tab, "Mon", "12:00", "13:00", "pence per kWh", "1000")
  expect messages(tab) == ["Enter from -999 to 999 pence per kWh."]
  set_hours(tab, "Mon", "12:00", "13:00", "pence per kWh", "lots")
  expect messages(tab) == ["Enter a number."]
  set_hours(tab, "Mon", "12:00", "13:00", "pence per kWh", "999")
  expect messages(tab).is_empty() and summaries(tab)[0] == "10p to 999p"
}

test "a total that can't be scaled to is told why" {
  tab = open_plan(plain_plan([]))
  tab.click("Edit Household use")
  for (total, message) in [
    ("", "Enter how many kWh there are in an average day."),
    ("1201", "That would put more than 25 kWh in a half hour."),
    ("-1", "Enter how many kWh there are in an average day."),
    ("lots", "Enter a number."),
  ] {
    tab.type("kWh in an average day", total)
    tab.click("Scale the week")
    expect messages(tab) == [message] and summaries(tab)[1] == "24.0 kWh a day"
  }
}

test "use can be scaled to a bill's total, and the dialog can undo it" {
  tab = open_plan(plain_plan([]))
  tab.click("Edit Household use")
  tab.type("kWh in an average day", "12")
  tab.click("Scale the week")
  expect summaries(tab)[1] == "12.0 kWh a day" and week_costs(tab)[0] == "£18.20"
  tab.click(css("dialog [aria-label=Undo]"))
  expect week_costs(tab)[0] == "£36.40"
}

test "a roof with no panels can't be scaled" {
  tab = open_plan(plain_plan([]))
  tab.click("Edit Solar")
  expect tab.texts(css(".presets [aria-pressed=true]")) == ["No panels"]
  tab.type("kWh in an average day", "8")
  tab.click("Scale the week")
  expect tab.has_text(css("form [role=alert]"), "There’s nothing to scale yet.")
}

test "drawing over the chart changes the half hours that it crosses, on the chosen days" {
  tab = open_plan(plain_plan([]))
  tab.click("Edit Prices")
  tab.click(css("dialog button", text: "Sun"))
  tab.type("Draw on", "Weekdays or weekend")
  chart = role(:img, "Drag to draw the day")

  // These points are in the chart's own units, where 10p is at -10,000.
  tab.point_at(chart, 32.5, -10_000.0)
  tab.pointer_down()
  tab.point_at(chart, 35.5, -10_000.0)
  expect tab.texts(css(".pointed")) == ["17:30: 10 pence per kWh"] and day_costs(tab)[6] == "£5.20"
  tab.pointer_up()
  expect day_costs(tab)[4..] == ["£5.20", "£4.60", "£4.60"]
  tab.click(css("dialog button", text: "Fri"))
  expect tab.attribute(css(".chart rect:nth-of-type(34)"), "height") == "40000"

  // Closing the dialog in the middle of a line drops the line.
  tab.point_at(chart, 24.0, -45_000.0)
  tab.pointer_down()
  tab.press("escape")
  tab.pointer_up()
  expect week_costs(tab)[0] == "£35.20"
}

test "a block from a spreadsheet is pasted as one step" {
  tab = open_plan(plain_plan([]))
  open_grid(tab, "Prices", right: 2, down: 1)
  tab.paste(css(grid), "30\t12.125\n50\t-2\n")
  expect messages(tab) == ["Changed 4 cells"]
  expect day_costs(tab)[..4] == ["£5.20", "£5.50", "£5.15", "£5.20"]
  expect tab.texts(css("{grid} tbody td"))[..20]
    .join(" ")
    .contains("00:30 10 30 12.125 10 10 10 10")
  tab.click(css("dialog [aria-label=Undo]"))
  expect week_costs(tab)[0] == "£36.40"
}

test "a cell can be typed over" {
  tab = open_plan(plain_plan([]))
  open_grid(tab, "Prices", right: 2, down: 1)
  type_in_cell(tab, "110")
  tab.press("enter")
  expect day_costs(tab)[..3] == ["£5.20", "£5.70", "£5.20"]

  // Escape leaves the cell as it was, and the dialog open.
  type_in_cell(tab, "500")
  tab.press("escape")
  expect day_costs(tab)[1] == "£5.70" and tab.is_visible("Done")
}

test "a paste that has a price out of range changes nothing, and says only that" {
  tab = open_plan(plain_plan([]))
  open_grid(tab, "Prices", right: 2, down: 1)
  for (pasted, row) in [("30\n1000\n", "01:00"), ("1000\t2", "00:30"), ("2\t-999.001", "00:30")] {
    tab.paste(css(grid), pasted)
    expect messages(tab) == ["Nothing was changed. In {row}, Enter a price from -999 to 999."]
    expect week_costs(tab)[0] == "£36.40"
  }

  tab.paste(css(grid), "999\t-999")
  expect messages(tab) == ["Changed 2 cells"] and summaries(tab)[0] == "−999p to 999p"
}

test "a cell that's typed out of range stays open, with its own series' range" {
  tab = open_plan(plain_plan([]))
  open_grid(tab, "Household use", right: 2, down: 1)
  tab.press("enter")
  for amount in ["25.001", "-0.001"] {
    tab.type(css(open_cell), amount)
    tab.press("enter")
    expect messages(tab) == ["Enter from 0 to 25 kWh per half hour."]
    expect week_costs(tab)[0] == "£36.40"
  }

  // That's 24.5 kWh more, at 10p.
  tab.type(css(open_cell), "25")
  tab.press("enter")
  expect week_costs(tab)[0] == "£38.85"
}
