// One day up close: its prices, what the house runs on, and where the rest of the energy goes.
import ../rules/battery { Flow }
import ../rules/reach { Cell }
import ../rules/runs { runs }
import ../rules/week { Day, day_size }
import ../state/saved
import ../state/shown
import ../wording
import ./board { Hours }
import ./day_picker { DayPicker }
import ./readout { Readout }
import ./surface { half_hour_under }
import ./track { across }

// A price is written on the chart if it lasts this long.
const min_labeled_length = 5

table Part     | label: Str {
  from_sun     | "House on sun"
  from_battery | "House on battery"
  from_grid    | "House on grid"
  stored       | "Into the battery"
  sold         | "Sold"
}

// The two ends of a part's bar. The house's parts stack up from zero, and the others down.
fn Part.extent(self, flow: Flow) -> (Int, Int) {
  without_grid = flow.sun_to_house + flow.battery_to_house
  match self {
    :from_sun => (0, flow.sun_to_house)
    :from_battery => (flow.sun_to_house, without_grid)
    :from_grid => (without_grid, without_grid + flow.grid_to_house)
    :stored => (-flow.taken(), 0)
    :sold => (-flow.taken() - flow.sold, -flow.taken())
  }
}

pub view DayPanel() {
  var cell = Cell { day: 1, at: 35 }

  <section class="panel" aria-labelledby="day-title">
    <header>
      <h2 id="day-title">
        "{wording.day_name(@cell.day)} up close "
        <small>
          if shown.side == :own { "with your painting" } else { "with the proposal" }
        </small>
      </h2>
      <DayPicker day={edit @cell.day}/>
    </header>
    <div
      class="charts"
      role="img"
      aria-label="The day’s prices and flows of energy"
      on.pointerdown={@cell.at = half_hour_under(event)}
      on.pointermove={@cell.at = half_hour_under(event)}
    >
      <span class="marker" style.left="{across(@cell.at)}%" style.width="{across(1)}%"></span>
      <PriceChart day={@cell.day}/>
      <FlowChart day={@cell.day}/>
      <Hours/>
    </div>
    <ul class="legend">
      for part in Part.all { <li><i class="{part.name}"></i>{part.label}</li> }
    </ul>
    <Readout cell={@cell} id="day-readout"/>
  </section>
}

// Both charts are scaled for the whole week, so that days can be compared. Their y is minus the
// amount, since an SVG's runs downward.
view PriceChart(day: Day) {
  live prices = saved.home.week.map(now => now.price)
  live top = max(@prices.max() else 0, 1)
  live bottom = min(@prices.min() else 0, 0)
  live steps = runs(@prices[day * day_size..(day + 1) * day_size])
  live outline =
    @steps.map(step => "{step.start},{-step.value} {step.end()},{-step.value}").join(" ")

  <div class="price-chart">
    <span class="axis" style.top="0">{saved.price(@top)}</span>
    <span class="axis" style.top="100%">{saved.price(@bottom)}</span>
    <svg viewBox="0 {-@top} {day_size} {@top - @bottom}" preserveAspectRatio="none">
      <polygon points="0,0 {@outline} {day_size},0"/>
      <polyline points={@outline}/>
    </svg>
    for step in @steps if step.length >= min_labeled_length key step.start {
      <span
        class="rate"
        style.left="{across(step.start)}%"
        style.width="{across(step.length)}%"
        style.bottom="{F64(step.value - @bottom) * 100.0 / F64(@top - @bottom)}%"
      >
        {saved.price(step.value)}
      </span>
    }
  </div>
}

view FlowChart(day: Day) {
  live top = max(saved.home.week.map(now => Int(now.use)).max() else 0, 100)
  live depth = shown.ledger.flows.map(flow => flow.taken() + flow.sold).max() else 0

  <div class="flow-chart">
    <span class="axis" style.top="0">{kilowatts(@top)}</span>
    <span class="axis" style.top="{F64(@top) * 100.0 / F64(@top + @depth)}%">"0"</span>
    if @depth > 0 {
      <span class="axis" style.top="100%">{kilowatts(@depth)}</span>
    }
    <svg viewBox="0 {-@top} {day_size} {@top + @depth}" preserveAspectRatio="none">
      for at in 0..day_size {
        for part in Part.all {
          (low, high) = part.extent(shown.ledger.flows[week.slot_at(day, at)])
          if high > low {
            <rect
              class="{part.name}"
              data-at={at}
              x={F64(at) + 0.08}
              width="0.84"
              y={-high}
              height={high - low}
            />
          }
        }
      }
      <line x2={day_size}/>
    </svg>
  </div>
}

// The steady power that would move this much energy in half an hour.
fn kilowatts(watt_hours: Int) -> Text { "{(F64(watt_hours) / 500.0).to_fixed(1)} kW" }
