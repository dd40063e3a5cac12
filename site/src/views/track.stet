// One day of the board: its prices, its painting, and the energy that's stored through it.
import ../rules/ledger { Ledger }
import ../rules/runs { runs }
import ../rules/spells { Spell }
import ../rules/week { Day, day_size }
import ../state/saved
import ../state/shown
import ../wording

// A period's name is left out if the period is shorter than this.
const min_labeled_length = 4

// A pin starts at its time. After this there's no room for that, so it ends at its time.
const latest_pin = 43

pub view Track(day: Day) {
  live first = week.slot_at(day, 0)
  live periods = runs(shown.painting[@first..@first + day_size])

  <div class="track" data-day={day}>
    <PriceStrip day={day}/>
    <div class="plot">
      <svg viewBox="0 0 {day_size} 100" preserveAspectRatio="none" aria-hidden="true">
        for period in @periods key period.start {
          <g class="period {period.value.name}">
            <rect x={period.start} width={period.length} height="100"/>
            <polygon points="{period.start},100 {level_points(shown.ledger, day, period.start, period.end())} {period.end()},100"/>
          </g>
        }
        <rect class="reserve" y={y_of(saved.home.battery.reserve())} width={day_size} height="100"/>
        <polyline class="other" points={level_points(shown.other_ledger, day, 0, day_size)}/>
        <polyline class="level" points={level_points(shown.ledger, day, 0, day_size)}/>
      </svg>
      for period in @periods key period.start {
        if period.length >= min_labeled_length {
          <span
            class="name"
            style.left="{across(period.start)}%"
            style.width="{across(period.length)}%"
          >
            {period.value.label}
          </span>
        }
      }
      for spell in shown.spells if spell.day == day key spell.start { <SpellMark spell={spell}/> }
    </div>
  </div>
}

view SpellMark(spell: Spell) {
  live is_costly = spell.is_costly(saved.home)

  if spell.limit == :empty {
    <span
      class="dry"
      class.costly={@is_costly}
      style.left="{across(spell.start)}%"
      style.width="{across(spell.length)}%"
    ></span>
  }
  if not spell.is_continued {
    <span
      class="pin limit-{spell.limit.name}"
      class.late={spell.start > latest_pin}
      class.costly={@is_costly}
      style.left="{across(spell.start)}%"
    >
      <span class="word">
        if spell.limit == :empty { "Empty " } else { "Full " }
      </span>
      {wording.clock(spell.start)}
    </span>
  }
}

// The dearer a half hour is, against the rest of the week, the stronger its color.
view PriceStrip(day: Day) {
  live week_prices = saved.home.week.map(now => now.price)
  live lowest = @week_prices.min() else 0
  live spread = max((@week_prices.max() else 0) - @lowest, 1)

  <svg class="prices" viewBox="0 0 {day_size} 1" preserveAspectRatio="none" aria-hidden="true">
    for run in runs(@week_prices[day * day_size..(day + 1) * day_size]) key run.start {
      share = F64(run.value - @lowest) / F64(@spread)
      <rect
        x={run.start}
        width={run.length}
        height="1"
        opacity={(0.08 + 0.92 * share * share).to_fixed(2)}
      />
    }
  </svg>
}

// How far across a day this many half hours reach, as a percentage.
pub fn across(half_hours: Int) -> F64 { F64(half_hours) * 100.0 / F64(day_size) }

fn y_of(level: Int) -> Text {
  (100.0 - F64(level) * 100.0 / F64(saved.home.battery.capacity)).to_fixed(1)
}

fn level_points(ledger: Ledger, day: Day, from: Int, to: Int) -> Text {
  List
    .filled_by(to - from + 1, step => {
      slot = day * day_size + from + step
      "{from + step},{y_of(ledger.level_before(slot % week.week_size))}"
    })
    .join(" ")
}
