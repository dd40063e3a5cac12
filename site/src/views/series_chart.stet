// One day of a series as bars, which can be redrawn by dragging over them.
import ../rules/reach { Reach }
import ../rules/series { Series }
import ../rules/sketch { Sketch }
import ../rules/week { Day, HalfHour, day_size }
import ../state/saved
import ../wording
import ./board { Hours }
import ./day_picker { DayPicker }
import ./series_forms { unit }
import ./surface { half_hour_under }

pub view SeriesChart(series: Series) {
  var day: Day = 0
  var reach = Reach.every_day
  var pointed_at: HalfHour = 35

  // The pointer that's drawing, and its line. The scale follows what's saved, so it keeps still.
  var drawing: (Int, Sketch)? = none
  live amounts = series.amounts(saved.home.week)
  live scale = scale_for(series, @amounts)
  live bars =
    List.filled_by(day_size, at => @drawing?.1.amount_at(at) else @amounts[week.slot_at(@day, at)])

  fn press(event: PointerEvent) {
    if event.button != 0 or @drawing is not none { return }
    @pointed_at = half_hour_under(event)
    @drawing = (event.id, Sketch(@pointed_at, @scale.amount_under(event)))
  }

  fn move(event: PointerEvent) {
    (at, amount) = (half_hour_under(event), @scale.amount_under(event))
    @pointed_at = at
    if edit @drawing is some((id, sketch)) and id == event.id { sketch.draw_to(at, amount) }
  }

  fn release(event: PointerEvent, is_finished: Bool) {
    if @drawing?.0 != event.id { return }
    (_, sketch) = @drawing.take() else return
    if is_finished {
      saved.change_amounts(typical => sketch.apply(edit typical, series, @reach.days(@day, @day)))
    }
  }

  <div class="tools">
    <DayPicker day={edit @day}/>
    <label>
      "Draw on"
      <select value={edit @reach}>
        for choice in Reach.all { <option value={choice.name}>{choice.label}</option> }
      </select>
    </label>
  </div>
  <div class="chart series-{series.name}">
    <span class="axis top">{wording.decimal(@scale.top)}</span>
    <span class="axis bottom">{wording.decimal(@scale.bottom)}</span>
    <span class="pointed">
      "{wording.clock(@pointed_at)}: {wording.decimal(@bars[@pointed_at])} {unit(series)}"
    </span>
    <svg
      viewBox="0 {-@scale.top} {day_size} {@scale.top - @scale.bottom}"
      preserveAspectRatio="none"
      role="img"
      aria-label="Drag to draw the day"
      on.pointerdown={press(event)}
      on.pointermove={move(event)}
      on.pointerup={release(event, true)}
      on.pointercancel={release(event, false)}
    >
      for at, amount in @bars key at {
        <rect
          class.current={at == @pointed_at}
          x={F64(at) + 0.06}
          width="0.88"
          y={-max(amount, 0)}
          height={amount.abs()}
        />
      }
    </svg>
    <Hours/>
  </div>
}

// The amounts at the chart's two edges, and the step that drawing snaps to.
data Scale { top: Int, bottom: Int, step: Int }

// There's room above the tallest bar, so that it can be drawn taller.
fn scale_for(series: Series, amounts: [Int]) -> Scale {
  (round, least_top) = if series.is_price { (10_000, 30_000) } else { (500, 1000) }
  top = ((amounts.max() else 0) * 5 / 4).ceil_div(round) * round
  bottom = min(amounts.min() else 0, 0).floor_div(round) * round
  Scale {
    top: top.clamp(least_top, series.highest()),
    bottom: max(bottom, series.lowest()),
    step: if series.is_price { 500 } else { 10 },
  }
}

fn Scale.amount_under(self, event: PointerEvent) -> Int {
  amount = F64(@top) - F64(@top - @bottom) * event.y / event.height
  ((amount / F64(@step)).round() * F64(@step)).to_int_clamped(@bottom, @top)
}
