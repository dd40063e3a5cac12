import test_tabs { BrowserTab, css, open_tab }
import ./helpers { day_costs, open_plan, paint_by_times, periods, point_at, position, surface }
import ./rules/fixtures { plain_plan, stroke }

with test_tabs

const unpainted: List<Text> = ["supply 0 48"]

fn begin_drag(tab: BrowserTab, from: (Int, Int), to: (Int, Int)) {
  point_at(tab, from.0, from.1)
  tab.pointer_down()
  point_at(tab, to.0, to.1)
}

test "a drag is priced as it goes, paints every day, and is one step to undo" {
  tab = open_plan(plain_plan([stroke(:charge, 0, 8)]))
  begin_drag(tab, (2, 31), (2, 2))
  point_at(tab, 2, 8)
  expect tab.texts(css(".cursor")) == ["04:00–16:00"] and day_costs(tab)[6] == "£4.10"
  tab.pointer_up()
  point_at(tab, 2, 44)
  expect periods(tab, 6) == ["charge 0 8", "hold 8 32", "supply 32 48"]

  tab.click("Undo")
  expect periods(tab, 6) == ["charge 0 8", "supply 8 48"] and tab.is_disabled("Undo")
  tab.click("Redo")
  expect day_costs(tab)[0] == "£4.10"
}

test "a drag can paint the weekend, or only the days that it crosses" {
  tab = open_plan(plain_plan([]))
  tab.type("Paint on", "Weekdays or weekend")
  begin_drag(tab, (5, 0), (5, 3))
  tab.pointer_up()
  tab.type("Paint on", "Single days")
  tab.click("Charge")
  begin_drag(tab, (2, 40), (1, 47))
  tab.pointer_up()
  expect periods(tab, 6) == ["hold 0 4", "supply 4 48"]
  for day in [1, 2] { expect periods(tab, day) == ["supply 0 40", "charge 40 48"] }
  for day in [0, 3, 4] { expect periods(tab, day) == unpainted }
}

test "a drag that leaves the board paints up to its edge" {
  tab = open_plan(plain_plan([]))
  begin_drag(tab, (0, 40), (0, 44))
  (x, y) = position(tab, 0, 49)
  tab.point_at(surface, x, y)
  tab.pointer_up()
  expect periods(tab, 0) == ["supply 0 40", "hold 40 48"] and not tab.is_disabled("Undo")
}

test "Escape or Undo drops a drag, and letting go then paints nothing" {
  tab = open_plan(plain_plan([]))
  for key in ["escape", "ctrl+z"] {
    begin_drag(tab, (0, 4), (0, 9))
    expect periods(tab, 0).size == 3
    tab.press(key)
    point_at(tab, 0, 12)
    tab.pointer_up()
    expect periods(tab, 0) == unpainted and tab.is_disabled("Undo")
  }
}

test "a touch that's taken over paints nothing, and a second finger is ignored" {
  tab = test_tabs.open_blank_tab()
  tab.add_touch_screen()
  tab.visit("/")
  before = periods(tab, 0)
  (from, to, stray) = (position(tab, 0, 20), position(tab, 0, 29), position(tab, 0, 44))
  tab.finger_down(surface, from.0, from.1)
  tab.finger_move(surface, to.0, to.1)
  tab.cancel_touch()
  expect periods(tab, 0) == before

  tab.finger_down(surface, from.0, from.1)
  tab.finger_move(surface, to.0, to.1)
  tab.finger_down(surface, stray.0, stray.1, finger: 2)
  tab.finger_up(finger: 2)
  tab.finger_up()
  expect periods(tab, 0)[2..] == ["supply 11 20", "hold 20 30", "supply 30 48"]
}

test "the keys choose a brush, stretch a stroke and paint it" {
  tab = open_plan(plain_plan([]))
  tab.focus(surface)
  for key in ["c", "home", "left", "right", "shift+right", "shift+right", "space"] {
    tab.press(key)
  }

  expect periods(tab, 3) == ["supply 0 1", "charge 1 4", "supply 4 48"]
  tab.press("ctrl+z")
  expect periods(tab, 3) == unpainted
}

test "a stroke that's stretched by the keys is dropped when the focus leaves" {
  tab = open_plan(plain_plan([]))
  tab.press_in(surface, "shift+left")
  expect periods(tab, 0).size == 3
  tab.focus("Charge")
  expect periods(tab, 0) == unpainted
}

test "painting by times can cross midnight, and doing it twice is one step" {
  tab = open_plan(plain_plan([]))
  for _ in 0..2 { paint_by_times(tab, "Charge", "Sun", "23:00", "01:30") }
  expect periods(tab, 6) == ["supply 0 46", "charge 46 48"]
  expect periods(tab, 0) == ["charge 0 3", "supply 3 48"]
  tab.click("Undo")
  expect periods(tab, 0) == unpainted
}

test "a painting outlasts a reload, and Undo can't erase another tab's work" {
  tab = open_plan(plain_plan([]))
  paint_by_times(tab, "Hold", "Every day", "00:00", "02:00")
  other = open_tab("/")
  paint_by_times(other, "Charge", "Mon", "22:00", "24:00")
  expect tab.is_disabled("Undo")
  tab.reload()
  expect periods(tab, 0) == ["hold 0 4", "supply 4 44", "charge 44 48"]
}

test "painting goes on when the browser can't save" {
  tab = open_plan(plain_plan([]))
  tab.set_storage_full(true)
  paint_by_times(tab, "Hold", "Every day", "00:00", "02:00")
  expect periods(tab, 0) == ["hold 0 4", "supply 4 48"]
}
