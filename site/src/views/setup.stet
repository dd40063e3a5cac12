// A card for each thing that the owner tells the page, which opens a dialog to change it.
import icons { Icon }
import ../rules/series { Series }
import ../rules/week { day_size }
import ../state/saved
import ../wording
import ./battery_form { BatteryForm }
import ./series_editor { SeriesEditor }
import ./setup_dialog { SetupDialog }
import ./timer_form { TimerForm }

type Topic = series(Series) | battery | timer

pub view Setup() {
  var open: Topic? = none
  live battery = saved.home.battery

  // The amounts that she was entering were meant for the season that has gone.
  task close_with_season {
    restart on saved.seasons_lost

    if @open is some(:series(_)) { @open = none }
  }

  <section class="cards" aria-label="Your home">
    if saved.is_example {
      <p class="example-note">
        if saved.is_unreadable { "What this browser had saved couldn’t be read. " }
        "This is an example home. Choose a card to enter your own, and drag across the week to paint it."
      </p>
    }
    for series in Series.all {
      <Card title={series.label} summary={summarize(series)} on.open={@open = :series(series)}>
        <Sparkline series={series}/>
      </Card>
    }
    <Card title="Battery" summary={wording.fine_kwh(@battery.capacity)} on.open={@open = :battery}>
      <span class="note">
        "{@battery.reserve_percent}% reserve, {100 - @battery.efficiency_percent}% loss"
      </span>
      if @battery.standby_watts > 0 {
        <span class="note">"{@battery.standby_watts} W standby"</span>
      }
    </Card>
    <Card
      title="Timer"
      summary={saved.timer.window_count.with_noun("window", "windows")}
      on.open={@open = :timer}
    >
      <span class="note">{saved.timer.day_choice.label}</span>
    </Card>
  </section>
  match @open {
    none => {}
    some(:series(series)) => <SetupDialog
      title={if saved.has_seasons { "{series.label} in {saved.season.name}" } else { series.label }}
      is_wide={true}
      on.close={@open = none}
    >
      // Undo may show another season, which mustn't get an amount that was typed for this one.
      <SeriesEditor key={saved.season.id} series={series} on.done={@open = none}/>
    </SetupDialog>
    some(:battery) => <SetupDialog title="Battery" on.close={@open = none}>
      <BatteryForm battery={@battery} on.done={@open = none}/>
    </SetupDialog>
    some(:timer) => <SetupDialog title="Timer" on.close={@open = none}>
      <TimerForm timer={saved.timer} on.done={@open = none}/>
    </SetupDialog>
  }
}

fn summarize(series: Series) -> Text {
  amounts = series.amounts(saved.home.week)
  if not series.is_price { return "{wording.kwh(amounts.sum() / 7)} a day" }
  (lowest, highest) = (amounts.min() else 0, amounts.max() else 0)
  if lowest == highest {
    saved.price(lowest)
  } else {
    "{saved.price(lowest)} to {saved.price(highest)}"
  }
}

// The shape of an average day.
view Sparkline(series: Series) {
  live amounts = series.amounts(saved.home.week)
  live totals = List.filled_by(day_size, at => @amounts.chunks(day_size).list().sum(day => day[at]))
  live top = max(@totals.max() else 0, 1)
  live steps = List.filled_by(day_size, at => "{at},{-@totals[at]} {at + 1},{-@totals[at]}")

  <svg
    class="sparkline series-{series.name}"
    viewBox="0 {-@top} {day_size} {@top - min(@totals.min() else 0, 0)}"
    preserveAspectRatio="none"
    aria-hidden="true"
  >
    <polygon points="0,0 {@steps.join(" ")} {day_size},0"/>
  </svg>
}

view Card(title: Str, summary: Str, on.open, children: view()) {
  <button
    class="plain setup-card"
    aria-label="Edit {title}"
    aria-description={summary}
    on.click={on.open()}
  >
    <span class="title">{title}<Icon name={icons.pencil}/></span>
    <strong>{summary}</strong>
    children()
  </button>
}
