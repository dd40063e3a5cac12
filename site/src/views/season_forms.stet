// The forms that change the seasons. Each makes one Undo step, or says why it won't.
import ../rules/season { Months, Place, Refusal }
import ../state/saved
import ../wording
import ./setup_dialog { SaveOrCancel }

pub view AddForm(on.done) {
  var name = ""
  var months: Months = [false; 12]
  var refusal: Refusal? = none

  fn save() {
    saved.add_season(@name, @months) catch reason {
      @refusal = reason
      return
    }

    on.done()
  }

  <form on.submit={save()} on.input={@refusal = none}>
    <label>"Name" <input autofocus value={edit @name}/></label>
    <p class="note hint">"It starts with the amounts and the painting of {saved.season.name}."</p>
    <fieldset>
      <legend>"Months that it takes over"</legend>
      <div class="months">
        for month in 0..12 {
          <label>
            <input
              type="checkbox"
              aria-label={wording.month_name(month)}
              checked={edit @months[month]}
            />
            <span>
              {wording.month_name(month)}
              if saved.has_seasons {
                <small>{saved.plan.seasons[saved.plan.calendar[month]].name}</small>
              }
            </span>
          </label>
        }
      </div>
    </fieldset>
    <Reason refusal={@refusal}/>
    <SaveOrCancel on.cancel={on.done()}/>
  </form>
}

pub view RenameForm(on.done) {
  var refusal: Refusal? = none

  fn save(name: Text) {
    saved.change(plan => plan.rename_season(saved.place, name)) catch reason {
      @refusal = reason
      return
    }

    on.done()
  }

  // allow(unchecked-edit): there's one field, and it follows the name until she types there.
  <form on.submit={save(form)} on.input={@refusal = none}>
    <label>"Name" <input name="name" autofocus value={saved.season.name}/></label>
    <Reason refusal={@refusal}/>
    <SaveOrCancel on.cancel={on.done()}/>
  </form>
}

pub view MonthsForm(on.done) {
  // The id of the season that she has chosen for a month. Any other month follows the plan, so what
  // another tab does to it is kept.
  var moves: [Int?; 12] = [none; 12]
  var refusal: Refusal? = none

  fn owner(month: Int) -> Place {
    id = @moves[month] else return saved.plan.calendar[month]
    saved.plan.place_of(id) else saved.plan.calendar[month]
  }

  fn save() {
    var calendar = copy saved.plan.calendar
    for month in 0..12 { calendar[month] = owner(month) }
    saved.change(plan => plan.move_months(calendar)) catch reason {
      @refusal = reason
      return
    }

    on.done()
  }

  <form on.submit={save()} on.input={@refusal = none}>
    <div class="months">
      for month in 0..12 {
        <label>
          {wording.month_name(month)}
          <select value={saved.plan.seasons[owner(month)].id} on.change={@moves[month] = value}>
            for each in saved.plan.seasons { <option value={each.id}>{each.name}</option> }
          </select>
        </label>
      }
    </div>
    <Reason refusal={@refusal}/>
    <SaveOrCancel on.cancel={on.done()}/>
  </form>
}

pub view RemoveForm(on.done) {
  var chosen: Int? = none
  live others = saved.plan.seasons.filter(each => each.id != saved.season.id)

  // It's none if there's no other season to take the months.
  live heir_id = @others.first_where(each => each.id == @chosen)?.id else @others.first()?.id

  fn remove(id: Int) {
    saved.remove_season(saved.plan.place_of(id) else panic("the heir is one of the plan's seasons"))
    on.done()
  }

  if @heir_id is some(id) {
    <form on.submit={remove(id)}>
      <label>
        "Give its months to"
        <select autofocus value={id} on.change={@chosen = value}>
          for each in @others { <option value={each.id}>{each.name}</option> }
        </select>
      </label>
      <p class="note hint">"Its amounts and its painting go with it. Undo brings them back."</p>
      <footer>
        <button type="button" on.click={on.done()}>"Cancel"</button>
        <button class="danger">"Remove the season"</button>
      </footer>
    </form>
  } else {
    <p class="alert danger" role="alert">"A plan’s only season can’t be removed."</p>
  }
}

view Reason(refusal: Refusal?) {
  if refusal is some(reason) {
    <p class="alert danger" role="alert">{wording.refusal(reason)}</p>
  }
}
