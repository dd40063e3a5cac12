// The tools above the board.
import icons { Icon }
import widgets/menus
import ../rules/battery { Mode }
import ../rules/reach { Reach }
import ../state/brush
import ./period_fields { Choice, PeriodFields }

pub table meaning(mode: Mode) -> Str {
  :charge => "Fill the battery, from spare sun and then the grid"
  :hold   => "Keep the charge, and let the house buy"
  :supply => "Run the house from the battery, and store spare sun"
}

pub view Brushes() {
  <div class="tools">
    <div class="brushes" role="group" aria-label="Brush">
      for mode in Mode.all {
        <button
          class="{mode.name}"
          aria-pressed={brush.mode == mode}
          data-tip={meaning(mode)}
          on.click={brush.pick(mode)}
        >
          <ModeIcon mode={mode}/>
          {mode.label}
        </button>
      }
    </div>
    <label>
      "Paint on"
      <select value={brush.reach} on.change={brush.set_reach(value)}>
        for reach in Reach.all { <option value={reach.name}>{reach.label}</option> }
      </select>
    </label>
    <ByTimes/>
  </div>
}

pub view ModeIcon(mode: Mode) {
  match mode {
    :charge => <Icon name={icons.zap}/>
    :hold => <Icon name={icons.pause}/>
    :supply => <Icon name={icons.house}/>
  }
}

// A half hour is only a few pixels wide on a phone, and a drag can't cross midnight.
view ByTimes() {
  var choice = Choice {}

  fn paint() {
    brush.paint(@choice.period())
    menus.close_popover()
  }

  <menus.Popover popup_label="Paint by times" class="ghost">
    view label() { <Icon name={icons.clock}/> "By times" }
    <form on.submit={paint()}>
      <PeriodFields choice={edit @choice}/>
      <button class="primary">"Paint {brush.mode.label}"</button>
    </form>
  </menus.Popover>
}
