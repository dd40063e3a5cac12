// The board, with the tabs and the tools that go with it.
import widgets/tabs
import ../state/brush
import ../state/saved
import ../state/shown { Side }
import ../wording
import ./board { Board }
import ./brushes { Brushes }
import ./readout { Readout }
import ./stray_presses { GuardedLists }

pub view WeekPanel() {
  <section class="panel" aria-label="The week">
    if saved.has_seasons { <h2 id="week-title">"A week in {saved.season.name}"</h2> }
    <tabs.Tabs
      id="sides"
      aria-label="Painting"
      items={Side.all}
      selected={shown.side}
      on.select={shown.show(value)}
    >
      view label(side) { {side.label} }
    </tabs.Tabs>
    <tabs.Panel id="sides">
      <GuardedLists class="above">
        if shown.side == :own { <Brushes/> } else { <p class="note">{proposal_note()}</p> }
      </GuardedLists>
      <Board/>
    </tabs.Panel>
    <Legend/>
    <Readout cell={brush.cursor} id="readout" aria-live="polite"/>
  </section>
}

fn proposal_note() -> Str {
  match shown.verdict {
    none => wording.proposal_not_ready
    some(:already_best) => "This is your own painting, since nothing cheaper was found."
    else => "The cheapest painting that was found for your timer. To paint over it, use it first."
  }
}

view Legend() {
  <ul class="legend">
    <li><i class="line"></i>"Stored energy"</li>
    <li>
      <i class="line dashed"></i>
      if shown.side == :own { "With the proposal" } else { "With your painting" }
    </li>
    <li><i class="reserve-key"></i>"Reserve"</li>
    <li><i class="price-key"></i>"Cheap to dear"</li>
  </ul>
}
