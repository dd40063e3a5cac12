import ../rules/battery { Mode }
import ../rules/timer { DayChoice, IdleMode, Timer, WindowCount, max_windows }
import ../state/saved
import ./setup_dialog { SaveOrCancel }

pub view TimerForm(timer: Timer, on.done) {
  fn save(
    window_count: WindowCount,
    day_choice: DayChoice,
    idle_mode: IdleMode,
    can_cross_midnight: Bool,
  ) {
    saved.change(plan => plan.timer = Timer {
      window_count,
      day_choice,
      can_cross_midnight,
      idle_mode,
    })

    on.done()
  }

  // allow(unchecked-edit): there's one timer, and a field follows it until she changes that field.
  <form on.submit={save(form)}>
    <label>
      "Windows it holds"
      <select name="window_count" autofocus value={timer.window_count}>
        for count in 1..=max_windows { <option value={count}>"{count}"</option> }
      </select>
    </label>
    <p class="note hint">
      "A window is one mode, with a start and an end. Count all of them together."
    </p>
    <label>
      "A window can be set for"
      <select name="day_choice" value={timer.day_choice}>
        for choice in DayChoice.all { <option value={choice.name}>{choice.label}</option> }
      </select>
    </label>
    <label>
      "Outside its windows"
      <select name="idle_mode" value={timer.idle_mode}>
        <option value={Mode.supply.name}>"It supplies the house"</option>
        <option value={Mode.hold.name}>"It holds"</option>
      </select>
    </label>
    <label>
      <input name="can_cross_midnight" type="checkbox" checked={timer.can_cross_midnight}/>
      "A window can run past midnight"
    </label>
    <SaveOrCancel on.cancel={on.done()}/>
  </form>
}
