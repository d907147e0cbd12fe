// The forms in which offices export numbers and dates. A file can't settle its own, since 1/2/2026
// may be in either month, so the user names them. The plain forms are always read too.
import time
import ./amounts { Amount, Number }

pub type Currency = Text where is_currency(it)
pub type DateOrder = dmy | mdy

pub data Format {
  has_thousands: Bool = false,
  currency: Currency? = none,
  date_order: DateOrder? = none,
}

const plus_or_minus = ascii_set("+-")

// No part of a sign may pass for part of a number.
fn is_currency(sign: Str) -> Bool {
  not sign.is_empty()
    and not sign.chars.any(
      char => char.is_digit() or char.is_space() or char is ',' | '.' | '+' | '-'
    )
}

// For claims that needn't look into how a number is read.
pub spec fn Format.reads_as(self, text: Str, amount: Amount) -> Bool {
  @number(text) returns _ and @number(text) == amount
}

pub fn Format.number(self, text: Str) -> Number? {
  // No format changes what a plain number means.
  claim if amounts.read(text) is some(plain) { result == plain }

  if amounts.read(text) is some(plain) { return plain }
  bare = @without_currency(text) else text
  amounts.read(@without_commas(bare) else bare)
}

// A plus or a minus on both sides of the sign leaves two, which is no number.
fn Format.without_currency(self, text: Str) -> Text? {
  (before, after) = text.cut_text(try @currency)
  if before is "" | "+" | "-" { before + try after } else { none }
}

// Checks where the commas are, and leaves the digits to `amounts.read`.
fn Format.without_commas(self, text: Str) -> Text? {
  if not @has_thousands { return none }
  whole = text.cut('.').0
  (first, rest) = whole.cut(',')
  leading = first.trim_chars(plus_or_minus)
  is_grouped = (try rest).split(',').all(group => group.size == 3)
  if not is_grouped or leading.size is not 1..=3 or leading.starts_with("0") { return none }
  whole.replace(",", "") + text[whole.size..]
}

// Drops the commas and the currency sign from a number that was read in any format.
pub fn bare_number(text: Str) -> Text {
  var bare = ""
  for char in text.chars {
    if char.is_digit() or char is '.' | '+' | '-' { bare.push_char(char) }
  }

  bare
}

pub fn Format.date(self, text: Str) -> time.Date? {
  claim if time.Date.parse(text) is some(plain) { result == plain }

  if time.Date.parse(text) is some(plain) { return plain }
  order = try @date_order
  [first, second, year] = text.split('/').list() else return none
  if first.size > 2 or second.size > 2 or year.size != 4 { return none }
  (day, month) = match order {
    :dmy => (first, second)
    :mdy => (second, first)
  }

  time.Date.of(try year.parse_digits(10), try month.parse_digits(10), try day.parse_digits(10))
}
