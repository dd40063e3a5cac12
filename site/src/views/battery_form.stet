import ../rules/battery { Battery }
import ../state/saved
import ./setup_dialog { SaveOrCancel }

// These are rules/battery's limits, in the units that a datasheet uses.
type Hundredths = Decimal(2)
type Kwh = Hundredths where 0.5 <= it <= 100, "Enter from 0.5 to 100 kWh."
type Kw = Hundredths where 0.1 <= it <= 30, "Enter from 0.1 to 30 kW."
type Reserve = Int where 0 <= it <= 100, "Enter a whole number from 0 to 100."
type Efficiency = Int where 50 <= it <= 100, "Enter a whole number from 50 to 100."

pub view BatteryForm(battery: Battery, on.done) {
  var capacity: Kwh? = Kwh.of(Hundredths.units(battery.capacity / 10))
  var reserve: Reserve? = battery.reserve_percent
  var charge: Kw? = Kw.of(Hundredths.units(battery.charge_watts / 10))
  var supply: Kw? = Kw.of(Hundredths.units(battery.supply_watts / 10))
  var efficiency: Efficiency? = battery.efficiency_percent
  var stores_sun_on_hold = battery.stores_sun_on_hold

  fn entered() -> Battery? {
    Battery {
      capacity: (try @capacity).units * 10,
      reserve_percent: try @reserve,
      charge_watts: (try @charge).units * 10,
      supply_watts: (try @supply).units * 10,
      efficiency_percent: try @efficiency,
      stores_sun_on_hold: @stores_sun_on_hold,
    }
  }

  fn save() {
    chosen = entered() else return
    saved.change(plan => plan.home.battery = chosen)
    on.done()
  }

  <form on.submit={save()}>
    <div class="pairs">
      <label>
        "Capacity (kWh)" <input required autofocus inputmode="decimal" value={edit @capacity}/>
      </label>
      <label>"Reserve (%)" <input required inputmode="numeric" value={edit @reserve}/></label>
      <label>"Charges at (kW)" <input required inputmode="decimal" value={edit @charge}/></label>
      <label>
        "Supplies up to (kW)" <input required inputmode="decimal" value={edit @supply}/>
      </label>
    </div>
    <label>
      "Round-trip efficiency (%)"
      <input required inputmode="numeric" value={edit @efficiency}/>
    </label>
    <p class="note hint">
      "How much of what goes in comes back out. Most batteries manage 85 to 92."
    </p>
    <label>
      <input type="checkbox" checked={edit @stores_sun_on_hold}/>
      "Spare sun still charges it on Hold"
    </label>
    <SaveOrCancel on.cancel={on.done()}/>
  </form>
}
