import icons { Icon }
import widgets/shortcuts
import ../commands
import ../rules/battery { Mode }
import ./brushes { meaning }
import ./setup_dialog { SetupDialog }

pub view Help() {
  var is_open = false

  <button
    class="ghost icon"
    aria-label="How it works"
    data-tip="How it works"
    on.click={@is_open = true}
  >
    <Icon name={icons.circle_question_mark}/>
  </button>
  if @is_open {
    <SetupDialog title="How it works" on.close={@is_open = false}>
      <div class="help">
        <p>
          "Describe your home with the cards along the top. Then drag across the week to paint what the battery does."
        </p>
        <ul>
          for mode in Mode.all {
            <li class="{mode.name}"><strong>"{mode.label}. "</strong>"{meaning(mode)}."</li>
          }
        </ul>
        <h3>"How a week is priced"</h3>
        <p>
          "A timer repeats, so Monday starts with what Sunday left. You see the week that the battery settles into, which pays for all that it uses. Losses are taken as it charges, and “Empty” means that it’s down to your reserve."
        </p>
        <p>
          "Standby comes out of the battery in every half hour, and counts as a loss. Once the battery is down to your reserve, it comes from spare sun and then the grid."
        </p>
        <p>
          "The dearest hours are those in the top quarter of a day’s range of prices. Standing charges and wear are left out, and the battery never sells to the grid."
        </p>
        <h3>"The proposal"</h3>
        <p>
          "It’s the cheapest painting that a quick search finds, and always fits your timer. A cheaper one may exist, so try to beat it."
        </p>
        <h3>"Seasons"</h3>
        <p>
          "Add a season to give some months their own prices, use, solar and painting. The page then prices the whole year, and shows whether it pays to change your timer as the seasons turn."
        </p>
        <h3>"Keys"</h3>
        <p>
          "On the week, the arrows move, Shift and the arrows stretch a stroke, and Space paints."
        </p>
        <shortcuts.Sheet commands={commands.all}/>
      </div>
    </SetupDialog>
  }
}
