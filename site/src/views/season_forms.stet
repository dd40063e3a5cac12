// The forms that change the seasons. Each makes one Undo step, or says why it won't.
import ../rules/season { Months, Refusal }
import ../state/saved
import ../wording
import ./setup_dialog { SaveOrCancel }

pub view AddForm(on.done) {
  var name = ""
  var months: Months = [false; 12]
  var refusal: Refusal? = none

  fn save() {
    saved.add_season(@name, @months) catch reason {
      @refusal = reason
      return
    }

    on.done()
  }

  <form on.submit={save()} on.input={@refusal = none}>
    <label>"Name" <input autofocus value={edit @name}/></label>
    <p class="note hint">"It starts with the amounts and the painting of {saved.season.name}."</p>
    <fieldset>
      <legend>"Months that it takes over"</legend>
      <div class="months">
        for month in 0..12 {
          <label>
            <input type="checkbox" aria-label={wording.month_name(month)} checked={edit @months[month]}/>
            <span>
              {wording.month_name(month)}
              if saved.has_seasons {
                <small>{saved.plan.seasons[saved.plan.calendar[month]].name}</small>
              }
            </span>
          </label>
        }
      </div>
    </fieldset>
    <Reason refusal={@refusal}/>
    <SaveOrCancel on.cancel={on.done()}/>
  </form>
}

view Reason(refusal: Refusal?) {
  if refusal is some(reason) { <p class="alert danger" role="alert">{wording.refusal(reason)}</p> }
}
