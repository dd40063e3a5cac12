// Which texts the grid takes in its From column. wording.stet has how the page itself writes a
// time.
import unicode
import ./rules/week { HalfHour, day_size }
import ./wording

// The hyphens and dashes, and the minus sign that looks like one.
const dashes = "-\u{2010}\u{2011}\u{2012}–—\u{2015}−"

// Only the amounts are kept, so anything in From besides the row's own half hour would be lost.
pub fn names_half_hour(text: Str, at: HalfHour) -> Bool {
  for dash in dashes.chars {
    if text.cut_text("{dash}") is (start, some(end)) {
      return is_time(start, at) and (is_time(end, at + 1) or is_time(end, (at + 1) % day_size))
    }
  }

  is_time(text, at)
}

// A spreadsheet may write 04:00 as 4:00, and may add the seconds.
fn is_time(text: Str, half_hours: Int) -> Bool {
  (written, time) = (unicode.trim(text), wording.clock(half_hours))
  [time, "{time}:00"].any(form => written == form or "0{written}" == form)
}
