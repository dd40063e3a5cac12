// The figures for one half hour.
import ../rules/ledger { cost_of, penny }
import ../rules/reach { Cell }
import ../rules/week
import ../state/saved
import ../state/shown
import ../wording { decimal, fine_kwh }

pub view Readout(cell: Cell, ...dl) {
  live now = saved.home.week[cell.slot()]
  live flow = shown.ledger.flows[cell.slot()]
  live times = wording.times(week.Period { days: week.only(cell.day), start: cell.at, length: 1 })

  // The cost is shown to a tenth of a penny.
  live tenths = (cost_of(@flow, @now) + penny / 20).floor_div(penny / 10)

  <dl ...>
    <div class="first">
      <dt>"{wording.short_day_name(cell.day)} {@times}"</dt>
      <dd>"{shown.painting[cell.slot()].label} at {saved.price(@now.price)}"</dd>
    </div>
    <div><dt>"House uses"</dt><dd>{fine_kwh(@now.use)}</dd></div>
    <div><dt>"Roof makes"</dt><dd>{fine_kwh(@now.sun)}</dd></div>
    <div class="long">
      <dt>"Stored"</dt>
      <dd>"{decimal(shown.ledger.level_before(cell.slot()))} → {fine_kwh(@flow.level)}"</dd>
    </div>
    if @flow.sold > 0 {
      <div><dt>"Sold"</dt><dd>{fine_kwh(@flow.sold)}</dd></div>
    } else {
      <div><dt>"Bought"</dt><dd>{fine_kwh(@flow.bought())}</dd></div>
    }
    <div><dt>"Cost"</dt><dd>{saved.price(@tenths * 100)}</dd></div>
  </dl>
}
