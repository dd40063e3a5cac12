// The week's energy and money, with no battery and with each painting.
import fields
import extra/data_table
import ../rules/ledger { Ledger, pennies }
import ../state/saved
import ../state/shown
import ../wording { kwh }

table Measure | label: Str    | needs_battery: Bool {
  bought      | "Bought"      | false
  sold        | "Sold"        | false
  supplied    | "Supplied"    | true
  lost        | "Losses"      | true
  at_start    | "Starts with" | true
  at_end      | "Ends with"   | true
  cost        | "Cost"        | false
}

data Row { label: Text, bare: Text, own: Text, proposed: Text }
Row is fields.Fields

fn Measure.of(self, ledger: Ledger) -> Text {
  match self {
    :bought => kwh(ledger.flows.sum(flow => flow.bought()))
    :sold => kwh(ledger.flows.sum(flow => flow.sold))
    :supplied => kwh(ledger.flows.sum(flow => flow.battery_to_house))
    :lost => kwh(ledger.flows.sum(flow => flow.lost))
    :at_start => kwh(ledger.start_level)
    :at_end => kwh(ledger.end_level())
    :cost => saved.money(pennies(ledger.cost))
  }
}

pub view Totals() {
  live rows = Measure.all.map(measure => Row {
    label: measure.label,
    bare: if measure.needs_battery { "–" } else { measure.of(shown.bare_ledger) },
    own: measure.of(shown.own_ledger),
    proposed: shown.proposed_ledger.map(ledger => measure.of(ledger)) else "…",
  })

  live columns = [
    data_table.column("label", "Week", sortable: false),
    data_table.column("bare", "No battery", sortable: false, numeric: true),
    data_table.column("own", "Yours", sortable: false, numeric: true),
    data_table.column("proposed", "Proposal", sortable: false, numeric: true),
  ]
  live table = data_table.table(@rows, row => row.label, @columns)

  <section class="panel totals" aria-labelledby="totals-title">
    <h2 id="totals-title">"Where the energy goes"</h2>
    <data_table.Table table={@table} label="The week’s totals" cards={false}/>
  </section>
}
