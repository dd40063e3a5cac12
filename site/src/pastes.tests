// Rows that are pasted over the grid's From column, which has to name each row's own half hour.
import test_tabs { BrowserTab, css, open_tab }
import ./helpers { grid, messages, open_grid, open_plan, saved_home, type_in_cell, week_costs }
import ./rules/fixtures { plain_plan }
import ./rules/plan
import ./rules/series { Series }
import ./rules/week { day_size }
import ./wording

with test_tabs

fn paste_at(tab: BrowserTab, time: Str, text: Str) {
  tab.click(css("{grid} tbody td", text: time))
  tab.paste(css(grid), text)
}

fn refusal(time: Str) -> List<Text> {
  [
    "Nothing was changed. In {time}, From can only be the row’s own time. Paste amounts under the days.",
  ]
}

fn week_at_30p(separator: Str) -> Text {
  List.filled_by(day_size, at => wording.clock(at) + "{separator}30".repeat(7)).join("\n")
}

test "a week of lines is refused unless tabs divide them" {
  tab = open_tab("/")
  open_grid(tab, "Prices")
  for text in [week_at_30p(","), week_at_30p(";"), week_at_30p(" "), "00:00,10.5"] {
    tab.paste(css(grid), text)
    expect messages(tab) == refusal("00:00")
    expect tab.texts(css(".setup-card strong"))[0] == "9p to 42p"
  }

  tab.paste(css(grid), week_at_30p("\t"))
  expect week_costs(tab)[..2] == ["£23.20", "£22.64"]
}

test "a 12-hour clock, or anything but one half hour, is refused" {
  tab = open_tab("/")
  open_grid(tab, "Prices")
  for (row, from) in [
    ("04:00", "4:00 PM"),
    ("04:00", "4:00 AM"),
    ("12:00", "12:00 AM"),
    ("16:00", "16:00-20:00"),
    ("16:00", "16:00:30"),
  ] {
    paste_at(tab, row, "{from}\t60")
    expect messages(tab) == refusal(row) and week_costs(tab)[0] == "£23.68"
  }
}

test "a row may give its seconds, or the end of its half hour" {
  tab = open_tab("/")
  open_grid(tab, "Prices")
  paste_at(tab, "16:00", "16:00:00\t60\n16:30–17:00\t60\n17:00 - 17:30\t60")
  expect week_costs(tab)[0] == "£23.96"
  paste_at(tab, "23:30", "23:30–00:00\t60")
  prices = saved_home(tab).week.map(now => now.price)
  expect week.slots_of(0).filter(slot => prices[slot] == 60_000) == [32, 33, 34, 47]
}

// What may come between a row's time and its amount. Only the first two start a new cell.
const joins: List<Text> = ["\t", "-20:30\t", ",", ";", " ", " AM\t", "-21:00\t", ":59\t", ",7\t"]

test "in every grid, a paste sets the half hour that it names, or changes nothing and says why" {
  set_time_limit(120s)
  series = Series.all[each(0..Series.all.size)]
  tab = open_tab("/")
  open_grid(tab, series.label)
  var amounts = series.amounts(plan.example().home(0).week)
  for index, join in joins {
    paste_at(tab, "19:30", "19:30\t{index + 10}\n20:00{join}{index + 11}")
    if index < 2 {
      (amounts[39], amounts[40]) = ((index + 10) * 1000, (index + 11) * 1000)
    } else {
      expect messages(tab) == refusal("20:00")
    }

    expect series.amounts(saved_home(tab).week) == amounts
  }
}

test "a From that's typed over is held to the same rule" {
  tab = open_tab("/")
  open_grid(tab, "Solar")
  type_in_cell(tab, "00:00,2")
  tab.press("enter")
  expect messages(tab) == ["From can only be the row’s own time. Paste amounts under the days."]
}

test "a week that's pasted where the cursor starts, over the times, isn't put a day early" {
  tab = open_plan(plain_plan([]))
  open_grid(tab, "Prices")
  tab.paste(css(grid), "11\t22\t33\t44\t55\t66\t77\n")
  expect tab.texts(css("{grid} tbody td"))[..8].join(" ") == "00:00 10 10 10 10 10 10 10"
  expect messages(tab) == refusal("00:00")
}

// What a spreadsheet has before the amounts in each row that's copied.
type Lead = nothing | own_time | own_time_in_full | other_time

test "a paste puts each amount where she meant it, or changes nothing" {
  set_time_limit(120s)
  lead = Lead.all[each(0..Lead.all.size)]
  tab = open_plan(plain_plan([]))
  open_grid(tab, "Prices", right: 2, down: 1)
  for is_over_times in [false, true] {
    for day_count in [7, 2, 1] {
      tab.press_in(css(grid), "home")
      if not is_over_times { tab.press("right") }
      before = tab.texts(css("{grid} tbody td"))[8..16]
      amounts = List.filled_by(day_count, day => "{day_count}{day}")
      first: List<Text> = match lead {
        :nothing => []
        :own_time => ["00:30"]
        :own_time_in_full => ["0:30:00"]
        :other_time => ["10:30"]
      }

      tab.paste(css(grid), (first + amounts).join("\t"))
      after = tab.texts(css("{grid} tbody td"))[8..16]
      if lead != :other_time and is_over_times == (lead != :nothing) {
        expect after == before[..1] + amounts + before[day_count + 1..]
      } else {
        expect after == before and messages(tab)[0].starts_with("Nothing was")
      }
    }
  }
}
