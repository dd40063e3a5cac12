// The forms that change a series by typing.
import ../rules/series { Series }
import ../state/saved
import ../wording
import ./entry { entry }
import ./period_fields { Choice, PeriodFields }

pub fn unit(series: Series) -> Text {
  if series.is_price { "{saved.plan.currency.small_name} per kWh" } else { "kWh per half hour" }
}

fn range_problem(series: Series) -> Text { "Enter {wording.range(series)} {unit(series)}." }

pub view PeriodForm(series: Series, entry: entry, reminded: [HtmlName]) {
  var choice = Choice {}
  var problem = ""

  fn submit(amount: F64?) {
    if entry.thousandths(amount) is some(entered) and series.allows(entered) {
      saved.change_amounts(typical => series.set_period(edit typical, @choice.period(), entered))
      @problem = ""
      entry.mark_set()
    } else {
      @problem = range_problem(series)
    }
  }

  fn change() {
    @problem = ""
    entry.mark_unset()
  }

  <form class="one-line" on.submit={submit(form)} on.input={change()}>
    <PeriodFields choice={edit @choice}/>
    // A phone's decimal keypad has no minus, which a price may need.
    <label>
      {unit(series)} <input
        inputmode={if series.is_price { "text" } else { "decimal" }}
        name="amount"
        id={entry.id}
        on.input={entry.enter(value)}
      />
    </label>
    <SetButton label="Set these hours" problem={@problem} is_reminded={reminded.has(entry.id)}/>
  </form>
}

pub view ScaleForm(series: Series, entry: entry, reminded: [HtmlName]) {
  var problem = ""

  fn submit(daily: F64?) {
    watt_hours = entry.thousandths(daily) else -1
    if watt_hours < 0 {
      @problem = "Enter how many kWh there are in an average day."
      return
    }

    @problem = ""
    total = watt_hours.checked_mul(7) else Int.max_value()
    saved.change_amounts(typical => series.scale(edit typical, total)) catch refusal {
      @problem = match refusal {
        :no_shape => "There’s nothing to scale yet. Start from an example, or set some hours."
        :too_large =>
          "That would put more than {wording.fine_kwh(series.highest())} in a half hour."
      }

      return entry.mark_unset()
    }

    entry.mark_set()
  }

  <form class="one-line" on.submit={submit(form)} on.input={@problem = ""}>
    <span class="note">
      "If you only know the total, as from a bill, keep this shape and scale it."
    </span>
    <label>
      "kWh in an average day"
      <input inputmode="decimal" name="daily" id={entry.id} on.input={entry.enter(value)}/>
    </label>
    <SetButton label="Scale the week" problem={@problem} is_reminded={reminded.has(entry.id)}/>
  </form>
}

// A form's button, and what there is to say about its amount.
view SetButton(label: Str, problem: Str, is_reminded: Bool) {
  <button>{label}</button>
  if not problem.is_empty() { <p role="alert">{problem}</p> }
  if is_reminded {
    <p role="alert">"This amount isn’t set yet. Press “{label}”, or clear it to drop it."</p>
  }
}
