// The part of the board that hears the pointer and the keys, and outlines what they would paint.
import ../rules/reach { Cell, Reach }
import ../rules/runs { runs }
import ../rules/week { HalfHour, day_size }
import ../state/brush
import ../state/shown
import ../wording
import ./stray_presses { GuardedSurface }
import ./track { across }

pub view Surface(children: view()) {
  // The pointer that's painting. A second finger, or a palm, is ignored.
  var painter: Int? = none

  fn press(event: PointerEvent) {
    if event.button != 0 or @painter is not none { return }
    @painter = event.id
    brush.cancel()
    brush.point_at(cell_under(event))
    begin_stroke()
  }

  fn move(event: PointerEvent) {
    is_hovering = @painter is none and brush.stroke is none
    if is_hovering or @painter == event.id { brush.point_at(cell_under(event)) }
  }

  fn release(event: PointerEvent, is_finished: Bool) {
    if @painter != event.id { return }
    @painter = none
    if is_finished { brush.finish() } else { brush.cancel() }
  }

  <GuardedSurface
    class="surface {brush.mode.name}"
    class.locked={shown.side != :own}
    class.painting={brush.stroke is not none}
    role="application"
    tabindex="0"
    aria-label="The week’s half hours"
    aria-description="The arrow keys move, Shift and the arrows stretch a stroke, and Space paints."
    on.press={press(value)}
    on.pointermove={move(event)}
    on.pointerup={release(event, true)}
    on.pointercancel={release(event, false)}
    on.keydown={if @painter is none { press_key(event) }}
    on.blur={
      @painter = none
      brush.cancel()
    }
  >
    children()
    <Footprint/>
  </GuardedSurface>
}

// The proposal can be pointed at, but not painted on.
fn begin_stroke() {
  if shown.side == :own { brush.begin() }
}

pub fn half_hour_under(event: PointerEvent) -> HalfHour {
  (event.x * F64(day_size) / event.width).floor().to_int_clamped(0, day_size - 1)
}

fn cell_under(event: PointerEvent) -> Cell {
  Cell {
    day: (event.y * 7.0 / event.height).floor().to_int_clamped(0, 6),
    at: half_hour_under(event),
  }
}

fn press_key(event: KeyEvent) {
  if event.ctrl or event.meta or event.alt { return }
  match event.key {
    "ArrowLeft" => step(0, -1, event.shift)
    "ArrowRight" => step(0, 1, event.shift)
    "ArrowUp" => step(-1, 0, event.shift)
    "ArrowDown" => step(1, 0, event.shift)
    "Home" => step(0, -day_size, event.shift)
    "End" => step(0, day_size, event.shift)
    " " | "Enter" => {
      begin_stroke()
      brush.finish()
    }
    else => return
  }

  event.prevent_default()
}

fn step(days: Int, half_hours: Int, is_stretching: Bool) {
  if is_stretching { begin_stroke() } else { brush.cancel() }
  brush.point_at(brush.cursor.moved(days, half_hours))
}

view Footprint() {
  live period = if shown.side == :own {
    brush.footprint
  } else {
    Reach.single_days.period(brush.cursor, brush.cursor)
  }

  <div
    class="footprint"
    style.left="{across(@period.start)}%"
    style.width="{across(@period.length)}%"
  >
    for days in runs(@period.days) key days.start {
      if days.value {
        <div
          class="outline"
          style.top="{down(days.start)}%"
          style.height="{down(days.length)}%"
        ></div>
      }
    }
    <div class="cursor" style.top="{down(brush.cursor.day)}%">
      <span>{wording.times(@period)}</span>
    </div>
  </div>
}

fn down(days: Int) -> F64 { F64(days) * 100.0 / 7.0 }
