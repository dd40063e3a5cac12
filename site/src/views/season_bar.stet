// Picks the season on show, and opens the dialogs that change the seasons.
import icons { Icon }
import widgets/tabs
import widgets/toasts
import ../rules/season { max_seasons }
import ../state/saved
import ../wording
import ./season_forms { AddForm, MonthsForm, RemoveForm, RenameForm }
import ./setup_dialog { SetupDialog }

type Edit = add | rename | move_months | remove

pub view SeasonBar() {
  var open: Edit? = none

  fn begin(chosen: Edit) {
    if chosen == :add and saved.plan.seasons.size == max_seasons {
      return toasts.show(wording.refusal(:too_many), kind: :error)
    }

    @open = chosen
  }

  // What she was entering was meant for the season that has gone.
  task close_with_season {
    restart on saved.seasons_lost

    @open = none
  }

  <section class="season-bar" aria-label="Seasons">
    <tabs.Tabs
      id="seasons"
      aria-label="Season on show"
      items={saved.plan.seasons.map(each => each.id)}
      selected={saved.season.id}
      on.select={saved.pick(value)}
    >
      view label(id) { <SeasonLabel id={id}/> }
    </tabs.Tabs>
    <div class="edits">
      <button class="ghost small" on.click={begin(:add)}>
        <Icon name={icons.plus}/>"Add a season"
      </button>
      <button class="ghost small" on.click={begin(:rename)}>"Rename"</button>
      if saved.has_seasons {
        <button class="ghost small" on.click={begin(:move_months)}>"Move months"</button>
      }
      <button class="ghost small" on.click={begin(:remove)}>"Remove"</button>
    </div>
  </section>
  if @open is some(chosen) {
    <SetupDialog title={title(chosen)} on.close={@open = none}>
      match chosen {
        :add => <AddForm on.done={@open = none}/>
        :rename => <RenameForm on.done={@open = none}/>
        :move_months => <MonthsForm on.done={@open = none}/>
        :remove => <RemoveForm on.done={@open = none}/>
      }
    </SetupDialog>
  }
}

fn title(chosen: Edit) -> Text {
  match chosen {
    :add => "Add a season"
    :rename => "Rename {saved.season.name}"
    :move_months => "Move months"
    :remove => "Remove {saved.season.name}"
  }
}

view SeasonLabel(id: Int) {
  place = saved.plan.place_of(id) else return

  <span class="season-label">
    <span class="season-name">{saved.plan.seasons[place].name}</span>
    " "
    <small>{wording.months(saved.plan.months_of(place))}</small>
  </span>
}
