// The owner's plan, which is kept in the browser, and the steps that can be undone.
import storage
import extra/undo { History }
import ../rules/home { Home }
import ../rules/painting { Painting }
import ../rules/plan { Plan, example }
import ../rules/season { Place }
import ../wording

live example_plan = example()

var history = History<Plan>.new(max_steps: 100)

// Undoing past another tab's change would erase that change.
live store = storage.slot("home-battery-hours", @example_plan, on.outside_change: @history.clear())

pub live plan = @store.value

// The season on show.
pub live place: Place = 0
pub live season = @plan.seasons[@place]
pub live home = @plan.home(@place)
pub live painting = @season.painting
pub live timer = @plan.timer

pub live is_example = @plan.homes().all(each => each == @example_plan.home(0))
pub live is_unreadable = @store.is_unreadable
pub live can_undo = @history.can_undo()
pub live can_redo = @history.can_redo()

// Makes a change as one step. One that changes nothing isn't a step.
pub fn change<E>(make_change: fn(edit Plan) fails E) fails E {
  var next = copy @plan
  make_change(edit next)
  if next == @plan { return }
  @history.record(@plan)
  @store.set(next)
}

// Changes the amounts of the season on show. The battery is the plan's, and isn't changed here.
pub fn change_amounts<E>(make_change: fn(edit Home) fails E) fails E {
  var next = copy @home
  make_change(edit next)
  change(plan => plan.set_week(@place, next.week))
}

pub fn repaint(painting: Painting) { change(plan => plan.set_painting(@place, painting)) }

pub fn undo() {
  var earlier = copy @plan
  if @history.undo(edit earlier) { @store.set(earlier) }
}

pub fn redo() {
  var later = copy @plan
  if @history.redo(edit later) { @store.set(later) }
}

pub fn money(pennies: Int) -> Text { wording.money(pennies, @plan.currency) }
pub fn price(thousandths: Int) -> Text { wording.price(thousandths, @plan.currency) }
