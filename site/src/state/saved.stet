// The owner's plan, which is kept in the browser, and the steps that can be undone.
import storage
import extra/undo { History }
import ../rules/home { TypicalWeek }
import ../rules/painting { Painting }
import ../rules/plan { Plan, example }
import ../rules/season { Months, Place, Refusal }
import ../wording

live example_plan = example()

var history = History<Plan>.new(max_steps: 100)

// Undoing past another tab's change would erase that change.
live store = storage.slot("home-battery-hours", @example_plan, on.outside_change: @history.clear())

// The id of the season on show. Each tab has its own, so that picking one disturbs no other tab.
live picked = storage.slot("home-battery-hours-season", 0, area: :session, shows_notice: false)

// How often the season on show has gone, as by an Undo or in another tab.
pub var seasons_lost = 0

pub live plan = @store.value
pub live timer = @plan.timer
pub live has_seasons = @plan.seasons.size > 1

// The season on show.
pub live place: Place = @plan.place_of(@picked.value) else 0
pub live season = @plan.seasons[@place]
pub live home = @plan.home(@place)
pub live painting = @season.painting

pub live is_example = @plan.homes().all(each => each == @example_plan.home(0))
pub live is_unreadable = @store.is_unreadable
pub live can_undo = @history.can_undo()
pub live can_redo = @history.can_redo()

// Otherwise a later season that took the same id would come on show by itself.
task forget_lost_season {
  run while @plan.place_of(@picked.value) is none

  @seasons_lost += 1
  pick(@season.id)
}

pub fn pick(id: Int) { @picked.set(id) }

// Makes a change as one step. One that changes nothing isn't a step.
pub fn change<E>(make_change: fn(edit Plan) fails E) fails E {
  var next = copy @plan
  make_change(edit next)
  if next == @plan { return }
  @history.record(@plan)
  @store.set(next)
}

// Changes the amounts of the season on show.
pub fn change_amounts<E>(make_change: fn(edit TypicalWeek) fails E) fails E {
  var next = copy @home.week
  make_change(edit next)
  change(plan => plan.set_week(@place, next))
}

pub fn repaint(painting: Painting) { change(plan => plan.set_painting(@place, painting)) }

pub fn add_season(name: Str, months: Months) fails Refusal {
  change(plan => plan.add_season(@place, name, months))
  pick(@plan.seasons[@plan.seasons.size - 1].id)
}

pub fn remove_season(heir: Place) {
  id = @plan.seasons[heir].id
  change(plan => plan.remove_season(@place, heir))
  pick(id)
}

pub fn undo() {
  var earlier = copy @plan
  if @history.undo(edit earlier) { go_to(earlier) }
}

pub fn redo() {
  var later = copy @plan
  if @history.redo(edit later) { go_to(later) }
}

fn go_to(other: Plan) {
  changed = other.only_change_from(@plan)
  @store.set(other)
  if changed is some(id) { pick(id) }
}

pub fn money(pennies: Int) -> Text { wording.money(pennies, @plan.currency) }
pub fn price(thousandths: Int) -> Text { wording.price(thousandths, @plan.currency) }
