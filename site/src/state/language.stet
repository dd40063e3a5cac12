// What the browser's language means for typing a number. `locale` goes by the page's, which is
// always English.
import browser

// A tag that the browser can't format for, such as "en-US@posix", has no comma.
pub var has_decimal_comma = (NumberFormat(navigator.language) catch _ { NumberFormat("en") })
  .format(0.5)
  .has(',')
