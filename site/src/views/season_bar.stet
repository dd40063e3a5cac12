// Picks the season on show, and opens the dialogs that change the seasons.
import icons { Icon }
import widgets/tabs
import widgets/toasts
import ../rules/season { max_seasons }
import ../state/saved
import ../wording
import ./season_forms { AddForm }
import ./setup_dialog { SetupDialog }

type Edit = add

pub view SeasonBar() {
  var open: Edit? = none

  fn begin(chosen: Edit) {
    if chosen == :add and saved.plan.seasons.size == max_seasons {
      return toasts.show(wording.refusal(:too_many), kind: :error)
    }

    @open = chosen
  }

  // What she was entering was meant for the season that has gone.
  task close_with_season {
    restart on saved.seasons_lost

    @open = none
  }

  <section class="season-bar" aria-label="Seasons">
    <tabs.Tabs
      id="seasons"
      aria-label="Season on show"
      items={saved.plan.seasons.map(each => each.id)}
      selected={saved.season.id}
      on.select={saved.pick(value)}
    >
      view label(id) { <SeasonLabel id={id}/> }
    </tabs.Tabs>
    <div class="edits">
      <button class="ghost small" on.click={begin(:add)}><Icon name={icons.plus}/>"Add a season"</button>
    </div>
  </section>
  match @open {
    none => {}
    some(:add) => <SetupDialog title="Add a season" on.close={@open = none}>
      <AddForm on.done={@open = none}/>
    </SetupDialog>
  }
}

view SeasonLabel(id: Int) {
  place = saved.plan.place_of(id) else return
  <span class="season-label">
    <span class="season-name">{saved.plan.seasons[place].name}</span>
    " "
    <small>{wording.months(saved.plan.months_of(place))}</small>
  </span>
}
