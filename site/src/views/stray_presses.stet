// Keeps a press that's meant for a dialog, a menu or a list off the page behind it, where it would
// paint the week. There are three ways for that to happen, and each has a view here.
//
// - A double click's first half closes a dialog or a menu, and its second lands on what that
//   uncovers. `Shield` takes the second.
// - A press on the board closes a menu. `GuardedSurface` doesn't pass it on.
// - A press on the board closes a select's list. That's the browser's own, so the page can't tell
//   which press closed it, or where. `GuardedSurface` therefore ignores the pointer for a moment
//   after any list in `GuardedLists` has closed, which stray_presses.css sees to.
import browser

// Most systems allow half a second between the two clicks of a double one.
const double_click_time = 700ms

// Whether a dialog or a menu was open when the latest press began.
var began_with_popup = false

// Where such a press ended, in the window, for as long as a second may follow it.
var recent: (F64, F64)? = none

// Capturing at the window hears a press before anything has closed.
task listen {
  window.on_pointerdown(
    _ => @began_with_popup = document.query_selector("[role=dialog], [role=menu]") is not none,
    capture: true,
  )

  // A click that's made by a key has no count.
  window.on_click(
    event => if @began_with_popup and event.detail > 0 { remember(event.client_x, event.client_y) },
    capture: true,
  )
}

action remember(x: F64, y: F64) {
  restart if running

  @recent = (x, y)
  await sleep(double_click_time)
  @recent = none
}

// An unseen patch where the last such press ended. Dialogs and menus are drawn above it, so it's in
// nothing's way if they stay open.
pub view Shield() {
  <div
    class="shield"
    hidden={@recent is none}
    style.left="{@recent?.0 else 0.0}px"
    style.top="{@recent?.1 else 0.0}px"
    // This leaves the focus where it is.
    on.mousedown={event.prevent_default()}
  ></div>
}

// `on.press` hears just the presses that are meant for it.
pub view GuardedSurface(children: view(), on.press: PointerEvent, ...div) {
  <div class="guarded-surface" on.pointerdown={if not @began_with_popup { on.press(event) }} ...>
    children()
  </div>
}

// This has to come just before the element that has the GuardedSurface in it. Watching the whole
// page for an open list would make the browser restyle it at every change.
pub view GuardedLists(children: view(), ...div) {<div class="guarded-lists" ...>children()</div>}
