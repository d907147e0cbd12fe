test "every spelling of a number has the same value" {
  expect read(each("12.5", "12.50", "+12.5", "00012.500000000000000000000")) == one * 25 / 2
  expect read(each("0", "-0", "0.00", ".0")) == 0
  expect read("-0.01") == -one / 100
}

test "anything but a plain decimal isn't a number" {
  expect read(each("", "-", ".", "1e3", "12E3", "1,200", "£5", "NaN", "1.2.3")) is none
}

test "a number that can't be held exactly isn't rounded" {
  expect read("999999999999.999999999999999999") == limit - 1
  expect read(each("1000000000000", "-1000000000000", "0.0000000000000000001")) is none
}

test "a number reads back as it was written" (number: Number) {
  expect read(plain(number)) == number
}

test "money has commas, and never just one place" {
  expect money(one * 1200) == "1,200"
  expect money(-one * 25 / 2) == "-12.50"
  expect money(one / 8) == "0.125"
  expect signed(one) == "+1" and signed(-one) == "-1" and signed(0) == "0"
}
