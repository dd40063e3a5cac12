import ../rules/battery { Mode }
import ../rules/timer { DayChoice, Timer, max_windows }
import ../state/saved
import ./setup_dialog { SaveOrCancel }

pub view TimerForm(timer: Timer, on.done) {
  var draft = timer

  fn save() {
    saved.change(plan => plan.timer = @draft)
    on.done()
  }

  <form on.submit={save()}>
    <label>
      "Windows it holds"
      <select autofocus value={edit @draft.window_count}>
        for count in 1..=max_windows { <option value={count}>"{count}"</option> }
      </select>
    </label>
    <p class="note hint">
      "A window is one mode, with a start and an end. Count all of them together."
    </p>
    <label>
      "A window can be set for"
      <select value={edit @draft.day_choice}>
        for choice in DayChoice.all { <option value={choice.name}>{choice.label}</option> }
      </select>
    </label>
    <label>
      "Outside its windows"
      <select value={edit @draft.idle_mode}>
        <option value={Mode.supply.name}>"It supplies the house"</option>
        <option value={Mode.hold.name}>"It holds"</option>
      </select>
    </label>
    <label>
      <input type="checkbox" checked={edit @draft.can_cross_midnight}/>
      "A window can run past midnight"
    </label>
    <SaveOrCancel on.cancel={on.done()}/>
  </form>
}
