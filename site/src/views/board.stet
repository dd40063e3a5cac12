// The week, with a row for each day.
import ../rules/ledger
import ../state/saved
import ../state/shown
import ../wording
import ./surface { Surface }
import ./track { Track, across }

pub view Board() {
  <div class="board" id="board">
    <Hours/>
    <div class="days">
      for day in 0..7 { <span>{wording.short_day_name(day)}</span> }
    </div>
    <Surface>
      for day in 0..7 { <Track day={day}/> }
    </Surface>
    <div class="costs">
      for day in 0..7 {
        <span class="day-cost">
          {saved.money(ledger.pennies(shown.ledger.day_cost(saved.home, day)))}
        </span>
      }
    </div>
  </div>
}

pub view Hours() {
  <div class="hours" aria-hidden="true">
    for hour in 0..=24 by 3 {
      <span class.minor={hour % 6 != 0} style.left="{across(hour * 2)}%">
        {wording.clock(hour * 2)}
      </span>
    }
  </div>
}
