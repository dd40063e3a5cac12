// Says in words where the battery fills early or runs out.
import icons { Icon }
import ../rules/ledger { pennies }
import ../rules/spells { Finding, Limit, bought_when_dear, findings }
import ../state/saved
import ../state/shown
import ../wording

pub view Findings() {
  live found = findings(saved.home, shown.ledger, shown.spells)
  live is_unused = shown.ledger.flows.all(flow => flow.battery_to_house == 0)

  <section class="panel" aria-labelledby="findings-title">
    <h2 id="findings-title">"What happens"</h2>
    <ul>
      if @is_unused {
        <li class="finding">
          <Icon name={icons.battery}/>
          <strong>"The battery never supplies the house"</strong>
          <p>"It needs Charge or spare sun to fill it, and then Supply."</p>
        </li>
      } else if not @found.any(finding => finding.limit == :empty) {
        <DearHours/>
      }
      for finding in @found key finding.limit {
        <li class="finding limit-{finding.limit.name}">
          <LimitIcon limit={finding.limit}/>
          <strong>{headline(finding.limit)}</strong>
          <p>"{when(finding)}. {consequence(finding)}"</p>
        </li>
      }
    </ul>
  </section>
}

// A battery that doesn't run out may still be on Hold, or too weak, when power is dear.
view DearHours() {
  live bought = bought_when_dear(saved.home, shown.ledger)

  <li class="finding" class.fine={@bought == 0}>
    <Icon name={if @bought == 0 { icons.circle_check } else { icons.info }}/>
    <strong>
      match @bought {
        none => "No hour is dearer than the rest of its day"
        some(0) => "Nothing is bought in the dearest hours"
        some(energy) => "{wording.fine_kwh(energy)} a week is bought in the dearest hours"
      }
    </strong>
  </li>
}

view LimitIcon(limit: Limit) {
  match limit {
    :empty => <Icon name={icons.battery_warning}/>
    :charged => <Icon name={icons.battery_full}/>
    :sun_spilled => <Icon name={icons.sun}/>
  }
}

table headline(limit: Limit) -> Str {
  :empty       => "It runs out while power is dear"
  :charged     => "It’s full before its charge ends"
  :sun_spilled => "It fills early, with sun to spare"
}

fn when(finding: Finding) -> Text {
  days = wording.days(finding.days)
  if finding.earliest is some(at) { "{days}, as early as {wording.clock(at)}" } else { days }
}

fn consequence(finding: Finding) -> Text {
  energy = wording.kwh(finding.energy)
  match finding.limit {
    :empty => "Over the week, the house then buys {energy} in the dearest hours, for {saved.money(pennies(finding.cost))}."
    :sun_spilled =>
      "Over the week, {energy} then goes to the grid, for {saved.money(pennies(-finding.cost))}."
    :charged =>
      "For {wording.decimal(finding.half_hours * 500)} h of the week, Charge only holds it."
  }
}
