// Rows that are pasted over the grid's From column, which has to name each row's own half hour.
import test_tabs { BrowserTab, css, open_tab }
import ./helpers { messages, week_costs }
import ./rules/week { day_size }
import ./wording

with test_tabs

const cells = "[role=grid]"

// Opens one of the example's grids, with its cursor on From at 00:00.
fn open_grid(card: Str) -> BrowserTab {
  tab = open_tab("/")
  tab.click("Edit {card}")
  tab.click("Type or paste")
  tab.focus(css(cells))
  tab
}

fn paste_at(tab: BrowserTab, time: Str, text: Str) {
  tab.click(css("{cells} tbody td", text: time))
  tab.paste(css(cells), text)
}

fn refusal(time: Str) -> List<Text> {
  [
    "Nothing was changed. In {time}, From can only be the row’s own time. Paste amounts under the days.",
  ]
}

fn week_at_30p(separator: Str) -> Text {
  List.filled_by(day_size, at => wording.clock(at) + "{separator}30".repeat(7)).join("\n")
}

test "a week of lines is refused unless tabs divide them" {
  tab = open_grid("Prices")
  for text in [week_at_30p(","), week_at_30p(";"), week_at_30p(" "), "00:00,10.5"] {
    tab.paste(css(cells), text)
    expect messages(tab) == refusal("00:00")
    expect tab.texts(css(".setup-card strong"))[0] == "9p to 42p"
  }

  tab.paste(css(cells), week_at_30p("\t"))
  expect week_costs(tab)[..2] == ["£23.20", "£22.64"]
}

test "a 12-hour clock, or anything but one half hour, is refused" {
  tab = open_grid("Prices")
  for (row, from) in [
    ("04:00", "4:00 PM"),
    ("04:00", "4:00 AM"),
    ("12:00", "12:00 AM"),
    ("16:00", "16:00-20:00"),
    ("16:00", "16:00:30"),
  ] {
    paste_at(tab, row, "{from}\t60")
    expect messages(tab) == refusal(row) and week_costs(tab)[0] == "£23.68"
  }
}

test "a row may give its seconds, or the end of its half hour" {
  tab = open_grid("Prices")
  paste_at(tab, "16:00", "16:00:00\t60\n16:30–17:00\t60\n17:00 - 17:30\t60")
  expect week_costs(tab)[0] == "£23.96"
  paste_at(tab, "23:30", "23:30–00:00\t60")
  prices = helpers.saved_plan(tab).home.week.map(now => now.price)
  expect week.slots_of(0).filter(slot => prices[slot] == 60_000) == [32, 33, 34, 47]
}
