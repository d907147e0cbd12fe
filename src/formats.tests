import time
import ./test_helpers/fixtures { amount }

const commas = Format { has_thousands: true }
const pounds = Format { currency: "£" }
const both = Format { has_thousands: true, currency: "£" }

test "commas have to part the whole digits into threes" {
  expect commas.number(each("1,200.50", "+1,200.5", "1200.5")) == amount("1200.5")
  expect commas.number("-123,456,789") == amount("-123456789")
  expect commas.number(each("1,20", "1234,567", "0,200", "01,200", ",200", "1,200,", "1.200,50"))
    is none
}

test "a currency sign comes once, with a plus or a minus on at most one side" {
  expect pounds.number(each("£5", "+£5", "£+5", "5")) == amount("5")
  expect pounds.number(each("-£5", "£-5")) == amount("-5")
  expect pounds.number(each("-£-5", "+£-5", "££5", "£ 5", "5£", "$5", "£", "(£5)")) is none
}

test "a sign may have letters, and still allows no exponent" {
  expect Format { currency: "EUR" }.number("EUR5") == amount("5")
  expect Format { currency: "E" }.number(each("1E3", "E1E3", "e5")) is none
}

test "only the forms that are named are read" {
  expect both.number("£1,200.00") == amount("1200")
  expect each(Format {}, commas, pounds).number("£1,200.00") is none
}

test "the limits on a number's digits stay" {
  expect both.number("£999,999,999,999.999999999999999999") is not none
  expect both.number(each("£1,000,000,000,000", "£1,000.0000000000000000001")) is none
}

test "a sign that could pass for part of a number is refused" {
  expect Currency.of(each("£", "EUR", "R$")) is not none
  expect Currency.of(each("", "E1", "£ ", "£\t", "£\u{a0}", ",", "kr.", "+", "A-")) is none
}

test "any number reads back from every form" (number: Number) {
  plain = amounts.plain(number)
  for written in [plain, plain.with_commas()] {
    expect both.number(written) == number and both.number("£{written}") == number
    if number < 0 { expect both.number("-£{written[1..]}") == number }
  }
}

// A slow model, which lists every way to begin a number and writes the commas out afresh.
fn modeled(format: Format, text: Str) -> Number? {
  var starts: List<Text> = ["+", "-", ""]
  if format.currency is some(sign) {
    starts = ["+{sign}", "-{sign}", "{sign}+", "{sign}-", "{sign}"] + starts
  }

  start = try starts.first_where(each => text.starts_with(each))
  unsigned = text[start.size..]
  shape = unsigned.replace("0", "9").replace("1", "9")
  (whole, places) = shape.cut('.')
  if not (places else "").bytes.all(byte => byte == '9') { return none }
  if not whole.bytes.all(byte => byte == '9') {
    grouped = "9".repeat(whole.count("9")).with_commas()
    if not format.has_thousands or whole != grouped or unsigned.starts_with("0") { return none }
  }

  amounts.read((if start.has('-') { "-" } else { "" }) + unsigned.replace(",", ""))
}

fn check_endings(format: Format, start: Str, room: Int) {
  expect (start, format.number(start)) == (start, modeled(format, start))
  if room == 0 { return }
  for piece in ["0", "1", "100", ",", ".", "+", "-", "£"] {
    check_endings(format, start + piece, room - 1)
  }
}

test "every short run of digits, marks and signs is read as the model reads it" {
  check_endings(each(Format {}, commas, pounds, both), "", 6)
}

const day_first = Format { date_order: :dmy }
const month_first = Format { date_order: :mdy }

test "a date is read in the order that's named, and in no other" {
  expect day_first.date(each("1/3/2026", "01/03/2026", "2026-03-01")) == time.Date.of(2026, 3, 1)
  expect month_first.date("1/3/2026") == time.Date.of(2026, 1, 3)
  expect month_first.date("27/02/2026") is none and Format {}.date("27/02/2026") is none
}

test "a date with other digits or marks, or with a time, is text" {
  expect day_first.date(each("1/3/26", "1/3/02026", "001/3/2026", "1/003/2026", "2026/03/01"))
    is none
  expect day_first.date(each("/3/2026", "+1/3/2026", "1/3/+026", "1/ 3/2026", "1-3-2026")) is none
  expect day_first.date(each("1/3/2026/1", "1/3/2026 09:30")) is none
}

test "a date with slashes exists just when its plain form does" {
  year = each("0000", "1900", "2024", "2026", "9999")
  for month in 0..=13 {
    for day in 0..=32 {
      expected = time.Date.parse("{year}-{month.zero_pad(2)}-{day.zero_pad(2)}")
      expect day_first.date("{day}/{month.zero_pad(2)}/{year}") == expected
      expect month_first.date("{month}/{day.zero_pad(2)}/{year}") == expected
    }
  }
}
