// Reads a typed amount as thousandths. It goes by the digits, since a float would round twice.
import decimal

// Halves go away from zero. It's none if the text isn't a number, or is too large for an Int.
pub fn nearest_thousandths(text: Str) -> Int? {
  written = try decimal.split(text)

  // allow(slow-guard): `split` only gives digits, and an amount has few of them.
  size = try nearest_whole(written.digits(), written.scale() + 3)
  if written.is_negative { -size } else { size }
}

// The whole number that's nearest to `digits` times ten to the `exponent`.
fn nearest_whole(digits: [u8], exponent: Int) -> Int? {
  require digits.size > 0 and digits.all(digit => digit.is_digit())
  spec top = value_of_digits(digits, 10) * 10.power(max(exponent, 0))
  spec bottom = 10.power(max(-exponent, 0))

  // It's within a half of top / bottom, and a tie goes up.
  claim if result is some(whole) {
    (2 * whole - 1) * bottom <= 2 * top < (2 * whole + 1) * bottom
  }

  claim if result is none { top >= Int.max_value() * bottom }

  if exponent >= 0 {
    whole = try digits.parse_digits(10)
    return if whole == 0 { 0 } else { whole.checked_mul(try 10.checked_pow(exponent)) }
  }

  kept = digits.size + exponent
  proof is_under_power(digits)
  proof power_grows_with_exponent(10, digits.size, -exponent - 1)
  if kept < 0 { return 0 }
  proof next_digit_bounds(digits, kept)
  whole = if kept == 0 { 0 } else { try digits[..kept].parse_digits(10) }
  if digits[kept] >= '5' { whole.checked_add(1) } else { whole }
}

proof fn is_under_power(digits: [u8]) {
  require digits.all(digit => digit.is_digit())
  claim value_of_digits(digits, 10) < 10.power(digits.size)

  if digits.size > 0 { is_under_power(digits[..digits.size - 1]) }
}

// All the digits after the one at `at` are together worth less than one of its steps.
proof fn next_digit_bounds(digits: [u8], at: Int) {
  require digits.all(digit => digit.is_digit()) and 0 <= at < digits.size

  spec step = 10.power(digits.size - at - 1)
  spec steps = value_of_digits(digits[..at], 10) * 10 + (digits[at] - '0')
  claim steps * step <= value_of_digits(digits, 10) < (steps + 1) * step

  if at < digits.size - 1 { next_digit_bounds(digits[..digits.size - 1], at) }
}
