// The owner's plan, which is kept in the browser, and the steps that can be undone.
import storage
import extra/undo { History }
import ../rules/plan { Plan, example }
import ../wording

const example_plan = example()

var history = History<Plan>.new(max_steps: 100)

// Undoing past another tab's change would erase that change.
live store = storage.slot("home-battery-hours", example_plan, on.outside_change: @history.clear())

pub live plan = @store.value
pub live home = @plan.home
pub live timer = @plan.timer

pub live is_example = @home == example_plan.home
pub live is_unreadable = @store.is_unreadable
pub live can_undo = @history.can_undo()
pub live can_redo = @history.can_redo()

// Makes a change as one step. One that changes nothing isn't a step.
pub fn change<E>(make_change: fn(edit Plan) fails E) fails E {
  var next = copy @plan
  make_change(edit next)
  if next == @plan { return }
  @history.record(@plan)
  @store.set(next)
}

pub fn undo() {
  var earlier = copy @plan
  if @history.undo(edit earlier) { @store.set(earlier) }
}

pub fn redo() {
  var later = copy @plan
  if @history.redo(edit later) { @store.set(later) }
}

pub fn money(pennies: Int) -> Text { wording.money(pennies, @plan.currency) }
pub fn price(thousandths: Int) -> Text { wording.price(thousandths, @plan.currency) }
