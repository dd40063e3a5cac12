// The dialog's contents for prices, use, solar or export prices. Each change counts at once.
import widgets/tabs
import ../rules/plan { Currency }
import ../rules/presets { Preset }
import ../rules/series { Series }
import ../state/saved
import ./series_chart { SeriesChart }
import ./series_forms { PeriodForm, ScaleForm }
import ./series_grid { SeriesGrid }
import ./undo_buttons { UndoButtons }

table Way | label: Str {
  chart   | "Draw"
  grid    | "Type or paste"
}

pub view SeriesEditor(series: Series, on.done) {
  var way = Way.chart

  <div class="presets" role="group" aria-label="Examples">
    <span class="note">"Start from"</span>
    for preset in Preset.all if preset.series == series {
      <button
        class="small"
        aria-pressed={preset.is_applied(saved.home)}
        on.click={saved.change(plan => preset.apply(edit plan.home))}
      >
        {preset.label}
      </button>
    }
  </div>
  <div class="ways">
    <tabs.Tabs
      id="ways"
      aria-label="How to edit"
      items={Way.all}
      selected={@way}
      on.select={@way = value}
    >
      view label(way) { {way.label} }
    </tabs.Tabs>
    <tabs.Panel id="ways">
      match @way {
        :chart => <SeriesChart series={series}/>
        :grid => <SeriesGrid series={series}/>
      }
    </tabs.Panel>
  </div>
  <PeriodForm series={series}/>
  if not series.is_price { <ScaleForm series={series}/> }
  <footer>
    <UndoButtons/>
    if series.is_price {
      <select
        aria-label="Currency"
        value={saved.plan.currency}
        on.change={saved.change(plan => plan.currency = value)}
      >
        for currency in Currency.all { <option value={currency.name}>{currency.label}</option> }
      </select>
    }
    <button class="primary" on.click={on.done()}>"Done"</button>
  </footer>
}
