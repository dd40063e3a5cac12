// A card for each thing that the owner tells the page, which opens a dialog to change it.
import icons { Icon }
import ../state/saved
import ../wording
import ./battery_form { BatteryForm }
import ./setup_dialog { SetupDialog }
import ./timer_form { TimerForm }

type Topic = battery | timer

pub view Setup() {
  var open: Topic? = none
  live battery = saved.home.battery

  <section class="cards" aria-label="Your home">
    <Card title="Battery" summary={wording.fine_kwh(@battery.capacity)} on.open={@open = :battery}>
      <span class="note">
        "{@battery.reserve_percent}% reserve, {100 - @battery.efficiency_percent}% loss"
      </span>
    </Card>
    <Card
      title="Timer"
      summary={saved.timer.window_count.with_noun("window", "windows")}
      on.open={@open = :timer}
    >
      <span class="note">{saved.timer.day_choice.label}</span>
    </Card>
  </section>
  match @open {
    none => {}
    some(:battery) => <SetupDialog title="Battery" on.close={@open = none}>
      <BatteryForm battery={@battery} on.done={@open = none}/>
    </SetupDialog>
    some(:timer) => <SetupDialog title="Timer" on.close={@open = none}>
      <TimerForm timer={saved.timer} on.done={@open = none}/>
    </SetupDialog>
  }
}

view Card(title: Str, summary: Str, on.open, children: view()) {
  <button
    class="plain setup-card"
    aria-label="Edit {title}"
    aria-description={summary}
    on.click={on.open()}
  >
    <span class="title">{title}<Icon name={icons.pencil}/></span>
    <strong>{summary}</strong>
    children()
  </button>
}
