// A planner for a home battery's timer. rules/ has the arithmetic and its proofs, state/ has what
// the page remembers, and views/ draws it.
import icons { Icon }
import widgets/shortcuts
import widgets/tabs
import widgets/toasts { ToastList }
import widgets/tooltips { Tooltips }
import ./commands
import ./state/saved
import ./state/shown
import ./views/costs { Costs }
import ./views/day_panel { DayPanel }
import ./views/findings { Findings }
import ./views/help { Help }
import ./views/plan_menu { PlanMenu }
import ./views/season_bar { SeasonBar }
import ./views/setup { Setup }
import ./views/stray_presses { Shield }
import ./views/totals { Totals }
import ./views/undo_buttons { UndoButtons }
import ./views/week_panel { WeekPanel }
import ./views/windows { Windows }
import ./views/year_panel { YearPanel }

view Page() {
  var listener = shortcuts.Listener()

  <div
    class="page"
    on.keydown={if @listener.press(event, commands.all) is some(id) { commands.run(id) }}
  >
    <header>
      <span class="logo"><Icon name={icons.battery_charging}/></span>
      <hgroup>
        <h1>"Home Battery Hours"</h1>
        <p>
          "Paint your battery’s week, see what it costs, and find a cheaper way to set the timer."
        </p>
      </hgroup>
      <div class="buttons"><UndoButtons/><Help/><PlanMenu/></div>
    </header>
    <SeasonBar/>
    <tabs.Panel id="seasons" tabindex="-1">
      <div class="season">
        <Setup/>
        <main class.shows-proposal={shown.side == :proposed}>
          <div class="column">
            <WeekPanel/>
            if saved.has_seasons { <div class="detail"><YearPanel/></div> }
            <div class="detail"><DayPanel/></div>
          </div>
          <div class="column">
            <Costs/>
            <Findings/>
            <Windows/>
            <Totals/>
          </div>
        </main>
      </div>
    </tabs.Panel>
    <Shield/>
    <ToastList/>
    <Tooltips/>
  </div>
}
