// The week's three costs side by side, and what to make of them.
import icons { Icon }
import widgets/toasts
import ../rules/year { weeks_in_year }
import ../state/proposer
import ../state/saved
import ../state/shown
import ../wording

pub view Costs() {
  live amounts = [shown.pennies_without_battery, shown.own_pennies, shown.preview_pennies]
  live range = (min(@amounts.min() else 0, 0), max(@amounts.max() else 0, 1))

  <section class="panel" aria-labelledby="costs-title">
    <h2 id="costs-title">"What the week costs"</h2>
    <dl>
      <Cost label="No battery" pennies={shown.pennies_without_battery} range={@range} class="bare"/>
      <Cost label="Your painting" pennies={shown.own_pennies} range={@range} class="own"/>
      <Cost
        label="Proposal"
        pennies={shown.preview_pennies}
        range={@range}
        class="proposed"
        aria-busy={proposer.proposal is none}
      />
    </dl>
    <div class="verdict" role="status"><Verdict/></div>
    <Actions/>
    <p class="note ending">
      "Each week starts with the charge that it ends with, so draining the battery can’t pass as a saving."
    </p>
  </section>
}

// The bar runs from zero, which isn't at the left edge if some week earns money.
view Cost(label: Str, pennies: Int, range: (Int, Int), ...div) {
  live scale = 100.0 / F64(range.1 - range.0)

  <div ...>
    <dt>{label}</dt>
    <dd class="amount">{saved.money(pennies)}</dd>
    <dd class="bar" aria-hidden="true">
      <span
        style.margin-left="{(F64(min(pennies, 0) - range.0) * @scale).round_to(1)}%"
        style.width="{(F64(pennies.abs()) * @scale).round_to(1)}%"
      ></span>
    </dd>
  </div>
}

view Verdict() {
  match shown.verdict {
    none => {
      <strong>{wording.proposal_not_ready}</strong>
      <span>"Trying thousands of settings for your timer."</span>
    }
    some(:saves(pennies)) => {
      <strong>"The proposal saves {saved.money(pennies)} a week."</strong>
      if not saved.has_seasons {
        <span>"That’s {saved.money(pennies * weeks_in_year)} in a year of weeks like this."</span>
      }
    }
    some(:already_best) => {
      <strong>"Nothing cheaper was found."</strong>
      <span>"Your painting fits your timer as it is."</span>
    }
    some(:fits_for(extra)) => {
      <strong>"Your painting doesn’t fit your timer."</strong>
      if extra == 0 {
        <span>"The proposal does, and costs the same."</span>
      } else {
        <span>"The proposal does, for {saved.money(extra)} more a week."</span>
      }
    }
  }
}

view Actions() {
  live has_nothing_new = shown.verdict is none | some(:already_best)

  <div class="actions">
    <button disabled={@has_nothing_new and shown.side == :own} on.click={show_other_side()}>
      if shown.side == :own { "Show me" } else { "Back to mine" }
    </button>
    <button class="primary" disabled={@has_nothing_new} on.click={take_proposal()}>
      <Icon name={icons.check}/>
      "Use the proposal"
    </button>
  </div>
}

// On a phone the board is above this panel, and may be out of sight.
fn show_other_side() {
  shown.show(if shown.side == :own { :proposed } else { :own })
  Window.scroll_into_view("board")
}

fn take_proposal() {
  shown.take_proposal()
  toasts.show("The proposal is now your painting. Undo brings yours back.", kind: :success)
}
