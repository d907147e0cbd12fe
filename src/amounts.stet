// Exact decimal amounts. Nothing here rounds, so two numbers are equal only if they really are.
import decimal

// Enough for a system that prints its floats in full, as in 0.30000000000000004.
const places = 18
const max_whole_digits = 12

// A count of the smallest units, which are 10^-18. It has room for differences and their totals.
pub type Amount = i128

const one: Amount = 1_000_000_000_000_000_000
pub const cent: Amount = one / 100
const limit: Amount = one * 1_000_000_000_000

// An amount that was read from a file.
pub type Number = Amount where -limit < it < limit

// Reads a plain decimal such as "-12.50". It takes no exponent, since 12E3 may well be a code.
pub fn read(text: Str) -> Number? {
  if text.has('e') or text.has('E') { return none }
  written = try decimal.split(text)
  (digits, exponent) = written.significant()
  if exponent < -places or digits.size + exponent > max_whole_digits { return none }

  var units: Amount = 0
  for digit in digits.bytes { units = units * 10 + (digit - '0') }
  for _ in 0..places + exponent { units *= 10 }
  Number.of(if written.is_negative { -units } else { units })
}

// Writes every digit that matters and no more, as in 2026 or 12.5.
pub fn plain(amount: Amount) -> Text { decimal.text(amount, places).without_trailing_zeros() }

// Writes an amount as 1,200 or 12.50, with more places only if it has them.
pub fn money(amount: Amount) -> Text {
  text = plain(amount).with_commas()
  if text.cut('.').1 is some(fraction) and fraction.size == 1 { text + "0" } else { text }
}

pub fn signed(amount: Amount) -> Text {
  if amount > 0 { "+{money(amount)}" } else { money(amount) }
}
