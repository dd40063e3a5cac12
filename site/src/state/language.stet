// What the browser's language means for typing a number. `locale` goes by the page's, which is
// always English.
import browser

pub var has_decimal_comma = writes_decimal_comma()

fn writes_decimal_comma() -> Bool {
  // Some systems give a tag that the browser itself refuses, such as "en-US@posix".
  numbers = NumberFormat(navigator.language) catch _ { return false }
  numbers.format(0.5).has(',')
}
