import test_tabs { BrowserTab, css }
import ./helpers { open_plan, surface }
import ./rules/fixtures { plain_plan, set_period, stroke }
import ./rules/plan { Plan }
import ./rules/week

with test_tabs

// It charges at night and is empty by 08:00. On Thursday the roof makes 2 kWh in the half hour from
// noon. The house takes 0.5, the battery draws 1 and stores 0.8, and 0.5 is sold.
fn sunny_thursday() -> Plan {
  var plan = plain_plan([stroke(:charge, 0, 8)])
  set_period(edit plan, 0, :sun, week.between(week.only(3), 24, 25), 2000)
  plan
}

fn bar(tab: BrowserTab, part: Str, at: Int) -> List<Text> {
  ["y", "height"].map(name => tab.attribute(css("rect.{part}[data-at='{at}']"), name) else "")
}

test "the readout follows the cursor" {
  tab = open_plan(sunny_thursday())
  tab.press_in(surface, "home")
  expect tab.texts(css("#readout dd"))
    == ["Charge at 10p", "0.5 kWh", "0 kWh", "1 → 1.8 kWh", "1.5 kWh", "15p"]
  for _ in 0..3 { tab.press("down") }
  for _ in 0..24 { tab.press("right") }
  expect tab.texts(css("#readout dt"))
    == ["Thu 12:00–12:30", "House uses", "Roof makes", "Stored", "Sold", "Cost"]
  expect tab.texts(css("#readout dd"))
    == ["Supply at 20p", "0.5 kWh", "2 kWh", "1 → 1.8 kWh", "0.5 kWh", "−2.5p"]
}

test "a day's bars show what the house runs on, and where the rest goes" {
  tab = open_plan(sunny_thursday())
  expect tab.count(css("rect.from_sun")) == 0
  tab.click("Thu")
  expect bar(tab, "from_sun", 24) == ["-500", "500"]
  expect bar(tab, "stored", 24) == ["0", "1000"] and bar(tab, "sold", 24) == ["1000", "500"]
  expect bar(tab, "from_battery", 26) == ["-300", "300"]
    and bar(tab, "from_grid", 26) == ["-500", "200"]
  expect tab.attribute(css(".price-chart polyline"), "points")
    == "0,-10000 8,-10000 8,-20000 32,-20000 32,-40000 40,-40000 40,-20000 48,-20000"
  expect tab.texts(css(".rate")) == ["10p", "20p", "40p", "20p"]
  expect tab.texts(css(".axis")) == ["40p", "0p", "1.0 kW", "0", "3.0 kW"]
}

test "the totals count the losses, and the charge at both ends of the week" {
  tab = open_plan(sunny_thursday())
  column = tab.texts(css(".totals tbody td:nth-child(3)"))
  expect column == ["173.7 kWh", "0.5 kWh", "28.8 kWh", "7.2 kWh", "1.0 kWh", "1.0 kWh", "£34.02"]
  expect tab.texts(css(".totals tbody td:nth-child(2)"))
    == ["167.5 kWh", "1.5 kWh", "–", "–", "–", "–", "£36.23"]
  expect tab.texts(css(".totals tbody td:nth-child(4)"))[2..4] == ["28.0 kWh", "7.0 kWh"]
}
