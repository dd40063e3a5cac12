import ../rules/battery { Battery }
import ../state/saved
import ./setup_dialog { SaveOrCancel }

// These are rules/battery's limits, in the units that a datasheet uses.
type Hundredths = Decimal(2)
type Kwh = Hundredths where 0.5 <= it <= 100, "Enter from 0.5 to 100 kWh."
type Kw = Hundredths where 0.1 <= it <= 30, "Enter from 0.1 to 30 kW."
type Reserve = Int where 0 <= it <= 100, "Enter a whole number from 0 to 100."
type Efficiency = Int where 50 <= it <= 100, "Enter a whole number from 50 to 100."
type Standby = Int where 0 <= it <= 200, "Enter a whole number from 0 to 200."

// The fields are named, and not tied to vars, since only then is a refused entry shown its message.
pub view BatteryForm(battery: Battery, on.done) {
  // A file can hold finer figures than these fields show, so only those that she edits are saved.
  var is_capacity_edited = false
  var is_charge_edited = false
  var is_supply_edited = false

  fn save(
    capacity: Kwh,
    reserve: Reserve,
    charge: Kw,
    supply: Kw,
    efficiency: Efficiency,
    standby: Standby,
    stores_sun_on_hold: Bool,
  ) {
    chosen = Battery {
      capacity: if @is_capacity_edited { capacity.units * 10 } else { battery.capacity },
      reserve_percent: reserve,
      charge_watts: if @is_charge_edited { charge.units * 10 } else { battery.charge_watts },
      supply_watts: if @is_supply_edited { supply.units * 10 } else { battery.supply_watts },
      efficiency_percent: efficiency,
      stores_sun_on_hold,
      standby_watts: standby,
    }

    saved.change(plan => plan.battery = chosen)
    on.done()
  }

  // allow(unchecked-edit): there's one battery, and a field follows it until she types there.
  <form on.submit={save(form)}>
    <div class="pairs">
      <div on.input={@is_capacity_edited = true}>
        <label>
          "Capacity (kWh)"
          <input
            name="capacity"
            required
            autofocus
            inputmode="decimal"
            value={in_thousands(battery.capacity)}
          />
        </label>
      </div>
      <div>
        <label>
          "Reserve (%)"
          <input name="reserve" required inputmode="numeric" value={battery.reserve_percent}/>
        </label>
      </div>
      <div on.input={@is_charge_edited = true}>
        <label>
          "Charges at (kW)"
          <input
            name="charge"
            required
            inputmode="decimal"
            value={in_thousands(battery.charge_watts)}
          />
        </label>
      </div>
      <div on.input={@is_supply_edited = true}>
        <label>
          "Supplies up to (kW)"
          <input
            name="supply"
            required
            inputmode="decimal"
            value={in_thousands(battery.supply_watts)}
          />
        </label>
      </div>
    </div>
    <label>
      "Round-trip efficiency (%)"
      <input name="efficiency" required inputmode="numeric" value={battery.efficiency_percent}/>
    </label>
    <p class="note hint">
      "How much of what goes in comes back out. Most batteries manage 85 to 92."
    </p>
    <label>
      "Standby (W)"
      <input name="standby" required inputmode="numeric" value={battery.standby_watts}/>
    </label>
    <p class="note hint">"What its own electronics use, day and night."</p>
    <label>
      <input name="stores_sun_on_hold" type="checkbox" checked={battery.stores_sun_on_hold}/>
      "Spare sun still charges it on Hold"
    </label>
    <SaveOrCancel on.cancel={on.done()}/>
  </form>
}

fn in_thousands(amount: Int) -> Hundredths { Hundredths.units(amount / 10) }
