// An unseen patch that takes the rest of a double click, once its first half has closed a dialog or
// a menu. Those are drawn above it, so it's in nothing's way if they stay open.
import ../state/presses

pub view Shield() {
  <div
    class="shield"
    hidden={presses.recent is none}
    style.left="{presses.recent?.0 else 0.0}px"
    style.top="{presses.recent?.1 else 0.0}px"
    on.mount={presses.listen()}
    // This leaves the focus where it is.
    on.mousedown={event.prevent_default()}
  ></div>
}
