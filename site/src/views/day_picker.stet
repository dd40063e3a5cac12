import ../rules/week { Day }
import ../wording

pub view DayPicker(edit day: Day) {
  <div class="segmented" role="group" aria-label="Day to look at">
    for choice in 0..7 {
      <button class="small" aria-pressed={choice == @day} on.click={@day = choice}>
        {wording.short_day_name(choice)}
      </button>
    }
  </div>
}
