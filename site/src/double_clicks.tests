// A press that closes a dialog or a menu, and the one that follows it in a double click.
import test_tabs { BrowserTab, css, wait }
import ./helpers { surface, wait_for_proposal }

with test_tabs

table Device | width: Int | height: Int {
  desktop    | 1440       | 900
  phone      | 390        | 844
}

fn open_example(device: Device) -> BrowserTab {
  tab = test_tabs.open_blank_tab()
  if device == :phone { tab.add_touch_screen() }
  tab.resize(device.width, device.height)
  tab.visit("/")
  wait_for_proposal(tab)
  tab
}

// Clicks or taps the target, and says where that was in the window.
fn press_on(tab: BrowserTab, device: Device, target: Str) -> (F64, F64) {
  tab.hover(target)
  box = tab.bounding_box(target)
  if device == :phone { tab.tap(target) } else { tab.click(target) }
  (box.x + box.width / 2.0, box.y + box.height / 2.0)
}

// Clicks or taps whatever is at this point of the window.
fn press(tab: BrowserTab, device: Device, point: (F64, F64)) {
  page = css("html")
  (x, y) = (point.0, point.1 - tab.bounding_box(page).y)
  if device == :phone {
    tab.finger_down(page, x, y)
    tab.finger_up()
  } else {
    tab.point_at(page, x, y)
    tab.pointer_down()
    tab.pointer_up()
  }
}

fn windows(tab: BrowserTab) -> List<Text> { tab.texts(css(".window-count, .window")) }

const untouched: List<Text> = ["1 of 3", "Charge 00:30–05:30 Every day"]

test "a double click on Save only saves" {
  tab = open_example(:desktop)
  tab.click("Edit Timer")
  tab.type("Windows it holds", "1")
  tab.double_click("Save")
  expect windows(tab) == ["1 of 1", "Charge 00:30–05:30 Every day"]
  tab.click("Undo")
  expect windows(tab) == untouched and tab.is_disabled("Undo")
}

test "a double click or tap on Cancel changes nothing, and a press a second later paints" {
  device = Device.all[each(0..2)]
  tab = open_example(device)
  tab.click("Edit Battery")
  point = press_on(tab, device, "Cancel")
  wait(150ms)
  press(tab, device, point)
  expect windows(tab) == untouched and tab.is_disabled("Undo")
  wait(850ms)
  press(tab, device, point)
  expect windows(tab)[0] == "2 of 3"
}

test "a click on the board that closes By times paints nothing" {
  tab = open_example(:desktop)
  tab.click("By times")
  tab.click(surface)
  expect not tab.is_visible("Paint Hold") and windows(tab) == untouched
}
