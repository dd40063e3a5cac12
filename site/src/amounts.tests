// How an amount is read, in the grid and in the forms below it.
import random
import test_tabs { BrowserTab, css }
import ./helpers {
  grid, messages, open_grid, open_plan, saved_home, saved_plan, set_hours, type_in_cell, week_costs,
}
import ./rules/fixtures { plain_plan }

with test_tabs

fn monday(tab: BrowserTab, count: Size) -> List<Text> {
  tab.texts(css("{grid} tbody td:nth-child(2)"))[..count]
}

test "a supplier's prices are rounded as they're pasted, and then checked against the range" {
  tab = open_plan(plain_plan([]))
  open_grid(tab, "Prices", right: 1)
  expect tab.has_text(css("dialog"), "In pence per kWh, rounded to 3 decimal places.")
  tab.paste(css(grid), "24.0765\n-2.0005\n0.30000000000000004\n24.5000\n999.0004\n")
  expect monday(tab, 5) == ["24.077", "-2.001", "0.3", "24.5", "999"]
  tab.click(css("dialog [aria-label=Undo]"))
  expect saved_plan(tab) == plain_plan([])

  tab.paste(css(grid), "12\n999.0005\n")
  expect messages(tab) == ["Nothing was changed. In 00:30, Enter a price from -999 to 999."]
  expect saved_plan(tab) == plain_plan([])
}

test "the forms round an amount, and then check its range" {
  tab = open_plan(plain_plan([]))
  tab.click("Edit Prices")
  set_hours(tab, "Every day", "00:00", "24:00", "pence per kWh", "24.0765")
  expect week_costs(tab)[0] == "£40.45"
  tab.click("Done")

  tab.click("Edit Household use")
  for (daily, watt_hours) in [("12.0005", 12_001), ("-0.0004", 0)] {
    tab.type("kWh in an average day", daily)
    tab.click("Scale the week")
    expect saved_home(tab).week.sum(now => now.use) == 7 * watt_hours
  }
}

const with_commas = "24,5\n24,076\n24,0765\n24.076\n"

test "in German, the grid takes a comma or a point" {
  tab = open_plan(plain_plan([]), language: "de")
  open_grid(tab, "Prices", right: 1)
  tab.paste(css(grid), with_commas)
  expect monday(tab, 4) == ["24.5", "24.076", "24.077", "24.076"]
  tab.paste(css(grid), "1.000,5")
  expect messages(tab) == ["Nothing was changed. In 00:00, Mon: This isn't in the right format."]
}

test "in English, the grid refuses a comma" {
  tab = open_plan(plain_plan([]))
  open_grid(tab, "Prices", right: 1)
  tab.paste(css(grid), with_commas)
  expect messages(tab)
    == ["Nothing was changed. In 00:00, Write it with a decimal point, and no comma."]
  for text in ["1\t2,5\t3", "1,000", "1,000.5", "1\n\n2"] {
    tab.paste(css(grid), text)
    expect messages(tab)[0].starts_with("Nothing was changed.")
  }

  expect saved_plan(tab) == plain_plan([])
}

type Way = pasted | typed_in_cell | some_hours | daily_total

// Enters Monday's first use in one of the four ways, and reads back what's stored for it.
fn Way.enter(self, tab: BrowserTab, text: Str) -> Int {
  match self {
    :pasted => tab.paste(css(grid), text)
    :typed_in_cell => {
      type_in_cell(tab, text)
      tab.press("enter")
      tab.press("up")
    }
    :some_hours => set_hours(tab, "Mon", "00:00", "00:30", "kWh per half hour", text)
    :daily_total => {
      tab.type("kWh in an average day", text)
      tab.click("Scale the week")
      return saved_home(tab).week.sum(now => now.use) / 7
    }
  }

  saved_home(tab).week[0].use
}

test "however an amount is entered, and with however many places, the nearest is stored" {
  set_time_limit(120s)
  (language, mark) = [("en-GB", "."), ("de", ","), ("fr", ".")][each(0..3)]
  tab = open_plan(plain_plan([]), language: language)
  open_grid(tab, "Household use", right: 1)
  var rng = random.new(1)
  for way in Way.all {
    // An F64 can't tell the third of these from a half.
    for (rest, step) in [("0", 0), ("5", 1), ("49999999999999999999", 0), ("5000000001", 1)] {
      watt_hours = rng.below(25_000)
      text = "{watt_hours / 1000}{mark}{(watt_hours % 1000).zero_pad(3)}{rest}"
      expect way.enter(tab, text) == watt_hours + step
    }
  }
}

test "the forms take other ways to write a number, but not one that could be two" {
  tab = open_plan(plain_plan([]), language: "de")
  tab.click("Edit Prices")
  for (text, price) in [
    ("24,5", 24_500), ("−0,30000000000000004", -300), ("٢٤٫٠٧٦٥", 24_077), (" −2 ", -2000),
    ("２５．５", 25_500), ("1e1", 10_000),
  ] {
    set_hours(tab, "Mon", "00:00", "00:30", "pence per kWh", text)
    expect saved_home(tab).week[0].price == price
  }

  set_hours(tab, "Mon", "00:00", "00:30", "pence per kWh", "24,076")
  expect messages(tab) == ["That could be two numbers. Write 24076 or 24,0760."]
}
