// The dialog's contents for prices, use, solar or export prices. A change counts once it's set.
import widgets/tabs
import ../rules/plan { Currency }
import ../rules/presets { Preset }
import ../rules/series { Series }
import ../state/saved
import ./entry { entry }
import ./series_chart { SeriesChart }
import ./series_forms { PeriodForm, ScaleForm }
import ./series_grid { SeriesGrid, sheet }
import ./undo_buttons { UndoButtons }

table Way | label: Str {
  chart   | "Draw"
  grid    | "Type or paste"
}

pub view SeriesEditor(series: Series, on.done) {
  var way = Way.chart
  live cells = sheet(series)
  live hours = entry("hours")
  live total = entry("total")
  live is_shared =
    saved.plan.seasons.all(each => series.amounts(each.week) == series.amounts(saved.home.week))

  // The fields whose amounts are waiting, from the top, and those that she has been stopped for
  // since they began to wait.
  live waiting = [@cells.waiting, @hours.waiting, @total.waiting].filter_map(id => id)
  var reminded: List<HtmlName> = []

  task forget_reminders {
    restart on @waiting

    @reminded = @reminded.filter(id => @waiting.has(id))
  }

  // Takes her to the first amount that's waiting, and says whether there is one.
  fn stop_for_waiting() -> Bool {
    // A tap doesn't always take the focus from a cell, which is what sets it.
    if @cells.waiting is not none { _ = @cells.cursor.keep() }
    @reminded = @waiting
    first = @waiting.first() else return false
    if first == @cells.waiting { @way = :grid }
    Window.focus(first)
    true
  }

  // Closing would lose an amount that's waiting.
  fn finish() {
    if not stop_for_waiting() { on.done() }
  }

  // Copying would leave it out.
  fn copy_to_all() {
    if stop_for_waiting() { return }
    saved.change(plan => plan.copy_to_all(series, saved.place))
  }

  <div class="presets" role="group" aria-label="Examples">
    <span class="note">"Start from"</span>
    for preset in Preset.all if preset.series == series {
      <button
        class="small"
        aria-pressed={preset.is_applied(saved.home.week)}
        on.click={saved.change_amounts(typical => preset.apply(edit typical))}
      >
        {preset.label}
      </button>
    }
  </div>
  <div class="ways">
    <tabs.Tabs
      id="ways"
      aria-label="How to edit"
      items={Way.all}
      selected={@way}
      on.select={@way = value}
    >
      view label(way) { {way.label} }
    </tabs.Tabs>
    <tabs.Panel id="ways">
      match @way {
        :chart => <SeriesChart series={series}/>
        :grid => <SeriesGrid series={series} sheet={@cells} reminded={@reminded}/>
      }
    </tabs.Panel>
  </div>
  <PeriodForm series={series} entry={@hours} reminded={@reminded}/>
  if not series.is_price {
    <ScaleForm series={series} entry={@total} reminded={@reminded}/>
  }
  if saved.has_seasons {
    <div class="sharing">
      <button on.click={copy_to_all()}>"Copy to all seasons"</button>
      <span class="note" aria-live="polite">
        if @is_shared {
          "Every season has these amounts."
        } else {
          "These amounts are for {saved.season.name}."
        }
      </span>
    </div>
  }
  <footer>
    <UndoButtons/>
    if series.is_price {
      <select
        aria-label="Currency"
        value={saved.plan.currency}
        on.change={saved.change(plan => plan.currency = value)}
      >
        for currency in Currency.all { <option value={currency.name}>{currency.label}</option> }
      </select>
    }
    <button class="primary" on.click={finish()}>"Done"</button>
  </footer>
}
