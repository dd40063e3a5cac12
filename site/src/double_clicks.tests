// A press that closes a dialog or a menu, and the one that follows it in a double click.
import test_tabs { BrowserTab, css, wait }
import ./helpers {
  add_season, choose_example, plan_key, point_at, saved_plan, season_tabs, surface,
  wait_for_proposal,
}

with test_tabs

table Device | width: Int | height: Int {
  desktop    | 1440       | 900
  phone      | 390        | 844
}

fn open_example(device: Device) -> BrowserTab {
  tab = test_tabs.open_blank_tab()
  if device == :phone { tab.add_touch_screen() }
  tab.resize(device.width, device.height)
  tab.visit("/")
  wait_for_proposal(tab)
  tab
}

// Clicks or taps the target, and says where that was in the window.
fn press_on(tab: BrowserTab, device: Device, target: Str) -> (F64, F64) {
  tab.hover(target)
  box = tab.bounding_box(target)
  if device == :phone { tab.tap(target) } else { tab.click(target) }
  (box.x + box.width / 2.0, box.y + box.height / 2.0)
}

// Clicks or taps whatever is at this point of the window.
fn press(tab: BrowserTab, device: Device, point: (F64, F64)) {
  page = css("html")
  (x, y) = (point.0, point.1 - tab.bounding_box(page).y)
  if device == :phone {
    tab.finger_down(page, x, y)
    tab.finger_up()
  } else {
    tab.point_at(page, x, y)
    tab.pointer_down()
    tab.pointer_up()
  }
}

fn windows(tab: BrowserTab) -> List<Text> { tab.texts(css(".window-count, .window")) }

const untouched: List<Text> = ["1 of 3", "Charge 00:30–05:30 Every day"]

test "a double click on Save only saves" {
  tab = open_example(:desktop)
  tab.click("Edit Timer")
  tab.type("Windows it holds", "1")
  tab.double_click("Save")
  expect windows(tab) == ["1 of 1", "Charge 00:30–05:30 Every day"]
  tab.click("Undo")
  expect windows(tab) == untouched and tab.is_disabled("Undo")
}

test "a double click or tap on Cancel changes nothing, and a press a second later paints" {
  device = Device.all[each(0..2)]
  tab = open_example(device)
  tab.click("Edit Battery")
  point = press_on(tab, device, "Cancel")
  wait(150ms)
  press(tab, device, point)
  expect windows(tab) == untouched and tab.is_disabled("Undo")
  wait(850ms)
  press(tab, device, point)
  expect windows(tab).count(window => window.starts_with("Hold")) == 1
}

test "a double click or tap on Remove the season only removes it" {
  set_time_limit(120s)
  device = Device.all[each(0..2)]
  tab = open_example(device)
  add_season(tab, "Summer", [5, 6, 7, 8, 9])
  wait(1s)
  choose_example(tab, "Solar", "Summer")
  wait(1s)
  before = saved_plan(tab)
  _ = press_on(tab, device, "Remove")
  point = press_on(tab, device, "Remove the season")
  wait(150ms)
  press(tab, device, point)
  expect season_tabs(tab) == ["All year Jan–Dec"] and windows(tab) == untouched
  expect not tab.is_visible(css("dialog"))
  wait(1s)
  tab.click("Undo")
  expect saved_plan(tab) == before
}

test "a click on the board that closes By times paints nothing" {
  tab = open_example(:desktop)
  tab.click("By times")
  tab.click(surface)
  expect not tab.is_visible("Paint Hold") and windows(tab) == untouched
}

// What opens each dialog or menu, and a button that closes it.
const closers: List<(Text, Text)> = [
  ("Edit Prices", "Done"),
  ("Edit Solar", "Close"),
  ("Edit Battery", "Save"),
  ("Edit Timer", "Cancel"),
  ("Add a season", "Cancel"),
  ("Rename", "Save"),
  ("How it works", "Close"),
  ("More", "Save to a file"),
  ("More", "Start again from the example"),
  ("By times", "Paint Hold"),
]

// The readout is left out, since it follows the pointer.
fn state(tab: BrowserTab) -> (Text?, List<Text>) {
  (
    tab.stored(:local, plan_key),
    tab.texts(css(":focus, [aria-selected=true], [aria-pressed=true], [role=dialog], [role=menu]")),
  )
}

test "whatever a press closes, a second one soon after and close by does nothing" {
  set_time_limit(120s)
  device = Device.all[each(0..2)]
  tab = open_example(device)
  for index, (opener, closer) in closers {
    _ = press_on(tab, device, opener)
    (x, y) = press_on(tab, device, closer)
    after_one = state(tab)
    wait([0ms, 200ms, 500ms][index % 3])
    slip = if device == :phone { 15.0 } else { 3.0 }
    press(tab, device, (x - slip, y + slip))
    expect (closer, state(tab)) == (closer, after_one)
    wait(1s)
  }
}

test "neither one press on the board nor two paints it, when they close a menu" {
  set_time_limit(120s)
  device = Device.all[each(0..2)]
  tab = open_example(device)
  for opener in ["More", "By times"] {
    _ = press_on(tab, device, opener)
    board = tab.bounding_box(surface)
    for _ in 0..2 {
      press(tab, device, (board.x + 5.0, board.y + 5.0))
      expect windows(tab) == untouched and tab.count(css("[role=dialog], [role=menu]")) == 0
    }

    wait(1s)
  }
}

test "quick strokes and the keys paint, however soon after a dialog has closed" {
  tab = open_example(:desktop)
  tab.click("Edit Battery")
  tab.click("Cancel")
  for brush in ["h", "c"] {
    tab.press(brush)
    point_at(tab, 0, 20)
    tab.pointer_down()
    tab.pointer_up()
    expect windows(tab)[2] == "{if brush == "h" { "Hold" } else { "Charge" }} 10:00–10:30 Every day"
  }

  for key in ["right", "space"] { tab.press(key) }
  expect windows(tab)[2] == "Charge 10:00–11:00 Every day"
}

test "so does a click on the same spot, if it was a key that closed the dialog" {
  tab = open_example(:desktop)
  tab.click("Edit Battery")
  tab.hover("Cancel")
  tab.press_in("Cancel", "enter")
  tab.pointer_down()
  tab.pointer_up()
  expect windows(tab)[0] == "2 of 3"
}
