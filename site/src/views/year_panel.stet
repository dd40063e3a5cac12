// The year's costs and the schedules that she could keep to, when there are several seasons.
import icons { Icon }
import widgets/toasts
import ../rules/proposal { fits }
import ../rules/schedule { Kind, Schedule, Setting }
import ../rules/year
import ../state/proposer
import ../state/saved
import ../state/shown
import ../wording
import ./windows { WindowList, windows_text }

pub view YearPanel() {
  var chosen: Kind? = none
  live bare = year.cost_without_battery(saved.plan)
  live own = year.cost(saved.plan, saved.plan.paintings())
  live misfits = saved.plan.seasons.filter(each => not fits(saved.timer, each.painting))

  <section class="panel year" aria-labelledby="year-title">
    <h2 id="year-title">"What the year costs"</h2>
    <dl>
      <div><dt>"No battery"</dt><dd class="year-cost">{saved.money(@bare)}</dd></div>
      <div><dt>"Your paintings"</dt><dd class="year-cost">{saved.money(@own)}</dd></div>
    </dl>
    for each in @misfits {
      <p class="year-misfit">"Your painting for {each.name} doesn’t fit your timer."</p>
    }
    <h3>"The cheapest schedules found"</h3>
    <p class="note year-status" role="status">
      if proposer.schedules is none {
        "Working out the schedules…"
      } else {
        "Choose one to see when to change the timer, and what to set."
      }
    </p>
    if proposer.schedules is some(schedules) {
      <div class="schedules" role="group" aria-label="Schedules">
        for each in schedules key each.kind {
          <button
            class="plain schedule"
            aria-pressed={@chosen == each.kind}
            on.click={@chosen = each.kind}
          >
            <span class="kind">{each.kind.label}</span>
            " "
            <strong>{saved.money(each.pennies)}</strong>
            " "
            <span class="difference">{difference(each.pennies - @own)}</span>
            " "
            <span class="note">{describe_changes(each)}</span>
          </button>
        }
      </div>
      if schedules.first_where(each => each.kind == @chosen) is some(schedule) {
        <Settings schedule={schedule}/>
      }
    }
  </section>
}

view Settings(schedule: Schedule) {
  live settings = schedule.settings()

  <div class="settings">
    for index, setting in @settings key index {
      <div class="setting">
        <h4>{heading(setting)}</h4>
        <WindowList windows={setting.windows}/>
      </div>
    }
  </div>
  <div class="actions">
    <button
      on.click={windows.copy_windows(
        @settings.map(it => "{heading(it)}\n{windows_text(it.windows)}").join("\n\n")
      )}
    >
      <Icon name={icons.clipboard_copy}/>
      "Copy the schedule"
    </button>
    <button
      class="primary"
      disabled={schedule.paintings == saved.plan.paintings()}
      on.click={take_schedule(schedule)}
    >
      <Icon name={icons.check}/>
      "Use the schedule"
    </button>
  </div>
}

fn difference(extra: Int) -> Text {
  if extra == 0 { return "The same as yours" }
  "{saved.money(extra.abs())} {if extra < 0 { "less" } else { "more" }} than yours"
}

fn describe_changes(schedule: Schedule) -> Text {
  count = year.count_changes(schedule.calendar, schedule.paintings)
  if count == 0 { "No changes" } else { "{count} changes a year" }
}

fn heading(setting: Setting) -> Text {
  if setting.from is some(month) { "From 1 {wording.month_name(month)}" } else { "All year" }
}

fn take_schedule(schedule: Schedule) {
  saved.change(plan => plan.set_paintings(schedule.paintings))
  shown.show(:own)
  toasts.show(
    "Every season now has the schedule’s painting. Undo brings yours back.",
    kind: :success,
  )
}
