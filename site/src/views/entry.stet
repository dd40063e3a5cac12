// An amount that she types in a form, and that only counts once she sets it.

pub helper entry(name: HtmlName) {
  pub live id: HtmlName = "{name}-amount"
  var text = ""
  var is_set = false

  // Whether Done has stopped for it since it began to wait.
  pub var is_reminded = false

  pub live is_waiting = not @is_set and not @text.is_blank()

  pub fn enter(typed: Str) {
    (@text, @is_set) = (typed, false)
    if typed.is_blank() { @is_reminded = false }
  }

  pub fn mark_set() { (@is_set, @is_reminded) = (true, false) }
  pub fn mark_unset() { @is_set = false }
  pub fn remind() { @is_reminded = @is_waiting }
}
