// Notices a click or a tap that may close a dialog or a menu, and so uncover the page.
import browser

// Most systems allow half a second between the two clicks of a double one.
const double_click_time = 700ms

// Whether a dialog or a menu was open when the latest press began.
pub var began_with_popup = false

// Where such a press ended, in the window, for as long as a second may follow it.
pub var recent: (F64, F64)? = none

// Capturing at the window hears a press before anything has closed.
pub fn listen() {
  window.on_pointerdown(
    _ => @began_with_popup = document.query_selector("[role=dialog], [role=menu]") is not none,
    capture: true,
  )

  // A click that's made by a key has no count.
  window.on_click(
    event => if @began_with_popup and event.detail > 0 { remember(event.client_x, event.client_y) },
    capture: true,
  )
}

action remember(x: F64, y: F64) {
  restart if running

  @recent = (x, y)
  await sleep(double_click_time)
  @recent = none
}
