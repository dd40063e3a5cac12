// The windows to key into the timer, for whichever painting is on the board.
import icons { Icon }
import widgets/toasts
import ../rules/overlap { first_overlap, overlaps_another }
import ../rules/painting { Stroke }
import ../rules/proposal { weekly_pennies }
import ../rules/setting { stated_count }
import ../rules/timer { max_windows }
import ../state/proposer
import ../state/saved
import ../state/shown
import ../wording
import ./brushes { ModeIcon }

pub view Windows() {
  <section class="panel" aria-labelledby="windows-title">
    <header>
      <h2 id="windows-title">
        if shown.side == :own { "Your windows" } else { "Proposed windows" }
      </h2>
      if shown.windows is some(windows) {
        <span class="badge window-count" class.danger={are_too_many(windows)}>
          match stated_count(windows) {
            some(count) => "{count} of {saved.timer.window_count}"
            none => "More than {max_windows}"
          }
        </span>
      }
      <button
        class="ghost icon small"
        aria-label="Copy the windows"
        data-tip="Copy"
        disabled={shown.windows is none}
        on.click={if shown.windows is some(windows) { copy_windows(windows_text(windows)) }}
      >
        <Icon name={icons.clipboard_copy}/>
      </button>
    </header>
    if shown.windows is some(windows) {
      <WindowList windows={windows}/>
      if are_too_many(windows) {
        <p class="misfit">
          match stated_count(windows) {
            some(count) => "That’s {count - saved.timer.window_count} more than your timer holds."
            none => "That’s more than your timer holds."
          }
        </p>
      }
      if shown.side == :proposed { <CostByCount/> }
    } else {
      <p class="note">{wording.proposal_not_ready}</p>
    }
  </section>
}

fn are_too_many(windows: [Stroke]) -> Bool { windows.size > saved.timer.window_count }

pub view WindowList(windows: [Stroke]) {
  if not windows.is_empty() {
    <ol>
      for index, window in windows key index {
        <WindowRow window={window} is_overlapping={overlaps_another(windows, index)}/>
      }
    </ol>
  }
  <p class="note idle">{idle_note(windows)}</p>
  if overlap_warning(windows) is some(warning) { <p class="caution overlap">{warning}</p> }
}

view WindowRow(window: Stroke, is_overlapping: Bool) {
  <li class="window {window.mode.name}">
    <span class="mode"><ModeIcon mode={window.mode}/>{window.mode.label}</span>
    " "
    <strong>{wording.times(window.period)}</strong>
    " "
    <span class="when">{wording.days(window.period.days)}</span>
    if not saved.timer.allows(window.period) {
      " "
      <span class="misfit">"Your timer can’t pick out these days."</span>
    }
    if is_overlapping {
      " "
      <span class="caution">"Overlaps another window."</span>
    }
  </li>
}

// This shows why a proposal may leave some of the timer's windows unused.
view CostByCount() {
  proposals = proposer.proposals_by_count else return

  <h3>"Cheapest week found with"</h3>
  <ul class="by-count">
    for proposed in proposals key proposed.timer.window_count {
      <li>
        "{proposed.timer.window_count.with_noun("window", "windows")} "
        <strong>{saved.money(weekly_pennies(saved.home, proposed.painting))}</strong>
      </li>
    }
  </ul>
}

fn idle_note(windows: [Stroke]) -> Text {
  "{saved.timer.idle_mode.label} at all {if windows.is_empty() { "" } else { "other " }}times."
}

fn overlap_warning(windows: [Stroke]) -> Text? {
  when = wording.overlap(try first_overlap(windows))
  "Windows first overlap on {when}. Some timers refuse this."
}

pub fn windows_text(windows: [Stroke]) -> Text {
  var lines = List<Text>()
  for index, window in windows {
    when = "{wording.times(window.period)}, {wording.days(window.period.days)}"
    mark = if overlaps_another(windows, index) { " (overlaps)" } else { "" }
    lines.push("{window.mode.label} {when}{mark}")
  }

  lines.push(idle_note(windows))
  if overlap_warning(windows) is some(warning) { lines.push(warning) }
  lines.join("\n")
}

pub action copy_windows(text: Text) {
  skip if running

  if await Clipboard.write(text) {
    toasts.show("The windows are copied.", kind: :success)
  } else {
    toasts.show("This browser wouldn’t copy them.", kind: :error)
  }
}
