// An amount that she types in a form, and that only counts once she sets it.
import unicode
import ../rules/amount { nearest_thousandths }
import ../state/language

// An F64 gives back any number of this many digits as it was written.
const exact_digits = 15

pub helper entry(name: HtmlName) {
  pub live id: HtmlName = "{name}-amount"
  var text = ""
  var is_set = false

  // The field's id, while its amount waits to be set.
  pub live waiting: HtmlName? = if @is_set or @text.is_blank() { none } else { @id }

  pub fn enter(typed: Str) { (@text, @is_set) = (typed, false) }

  // `number` is the form's own reading of the field, which knows other scripts and separators, and
  // refuses what could be two numbers. It may have lost digits, so the text itself goes first.
  pub fn thousandths(number: F64?) -> Int? {
    var plain = unicode.trim(@text).replace("−", "-")
    if language.has_decimal_comma { plain = plain.replace(",", ".") }
    if nearest_thousandths(plain) is some(amount) { return amount }
    if plain.char_count() <= exact_digits { nearest_thousandths("{try number}") } else { none }
  }

  pub fn mark_set() { @is_set = true }
  pub fn mark_unset() { @is_set = false }
}
