// Texts for From are put together from their parts, so it's known which half hour each one names.
import unicode

// The ways to write a time, in half hours from midnight.
fn spellings(half_hours: Int) -> List<Text> {
  (hour, minutes) = (half_hours / 2, if half_hours % 2 == 0 { "00" } else { "30" })
  ["{hour}:{minutes}", "{hour.zero_pad(2)}:{minutes}"].flat_map(time => [time, "{time}:00"])
}

const joins: List<Text> = ["-", "–", "—", "\u{2011}", " - ", " –", "— ", "\u{a0}–\u{202f}", "  -  "]

fn names_of(at: HalfHour) -> List<Text> {
  ends = spellings(at + 1) + if at == 47 { spellings(0) } else { [] }
  spellings(at)
    .flat_map(start => [start] + joins.flat_map(dash => ends.map(end => start + dash + end)))
}

fn rows_that_take(text: Str) -> List<HalfHour> {
  List.filled_by(day_size, at => HalfHour(at)).filter(at => names_half_hour(text, at))
}

test "each way to write a half hour is taken by its own row, and by no other" (at: HalfHour) {
  for name in names_of(at) { expect rows_that_take(name) == [at] }
}

test "a range is only taken if it ends with the half hour that it starts with" {
  for start in 0..=day_size {
    for end in 0..=day_size + 1 {
      is_one = start < day_size and (end == start + 1 or (start, end) == (47, 0))
      expect rows_that_take("{spellings(start)[2]}-{spellings(end)[2]}")
        == if is_one { [start] } else { [] }
    }
  }
}

const extras: List<Text> = [
  ",30", ";30", " 30", ",10.5", " PM", " AM", "pm", ":30", ":00:00", ".5", "00", "-", "–17:00",
  "+01:00", "Mon ", "-0", "x",
]

test "anything that's added to a half hour, or left out of it, gets it refused" (
  at: HalfHour,
  choice: u16,
) {
  names = names_of(at)
  name = names[Int(choice) % names.size]
  var texts = extras.flat_map(extra => [name + extra, extra + name])
  for cut in 0..name.size { texts.push(name.first_bytes(cut)) }
  for text in texts {
    expect names_half_hour(text, at) == names.has(unicode.trim(text))
  }
}
