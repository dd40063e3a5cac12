// Fields for naming a period by its days and times.
import ../rules/week { Days, HalfHour, Period, day_size }
import ../wording

const day_options: List<Days> =
  [week.every_day, week.weekdays, week.weekend] + List.filled_by(7, day => week.only(day))

// What the fields hold. `days` is a place in `day_options`.
pub data Choice { days: Int = 0, from: HalfHour = 32, until: HalfHour = 40 }

pub fn Choice.period(self) -> Period { week.between(day_options[@days], @from, @until) }

pub view PeriodFields(edit choice: Choice) {
  <label>
    "Days"
    <select value={edit @choice.days}>
      for index, days in day_options key index {
        <option value={index}>{wording.days(days)}</option>
      }
    </select>
  </label>
  <label>
    "From"
    <select value={edit @choice.from}>
      for at in 0..day_size { <option value={at}>{wording.clock(at)}</option> }
    </select>
  </label>
  <label>
    "Until"
    <select value={edit @choice.until}>
      for at in 1..=day_size {
        <option value={at % day_size}>{wording.clock(at)}</option>
      }
    </select>
  </label>
}
