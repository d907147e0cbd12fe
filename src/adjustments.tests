import ./formats { Format }
import ./test_helpers/fixtures { amount }

const names: List<Text> = ["sites", "code", "share per head %"]
const office = Choices { text: ["code"], format: Format { has_thousands: true, currency: "£" } }

// Returns the amount as the report words it, or else why it's refused.
fn reworded(text: Str) -> Text {
  adjustment = read(text, names, office) catch e { return e.message }
  adjustment.describe(names)
}

// Returns those of the `changes` that it comes to. `cell` is both the old value and the sites.
fn fitting(text: Str, cell: Str, changes: Str) -> Text {
  adjustment = read(text, names, office)
  changes.words()
    .filter(change => adjustment.comes_to(amount(change), [Cell(cell)], Cell(cell).value))
    .join(" ")
}

test "an amount is worded the same however it's written" {
  expect reworded(each("3.5%", "+3.50%", "03.500000%")) == "+3.5%"
  expect reworded(each("2.5 per sites", "+£2.500000 per sites")) == "+2.50 per sites"
  expect reworded("£-1,200 per sites") == "-1,200 per sites"
  for text in ["-100%", "0%", "+1200%", "+0.0001%", "-0.0001 per share per head %"] {
    expect reworded(text) == text
  }
}

test "a percentage is of the old value without its sign, with halves away from zero" {
  changes = "3.53 3.535 3.54 3.541 -3.53 -3.535 -3.54"
  expect fitting("3.5%", each("101", "-101"), changes) == "3.54"
  expect fitting("-3.5%", each("101", "-101"), changes) == "-3.54"
  expect fitting("3.5%", "100.999999999999999999", changes) == "3.53"
}

test "a rate is multiplied by its input, sign and all, if that's a number" {
  changes = "0 0.02 0.025 0.03 0.05 -0.02 -0.03"
  expect fitting("0.05 per sites", "0.5", changes) == "0.03"
  expect fitting("0.05 per sites", "-0.5", changes) == "-0.03"
  expect fitting("0.05 per sites", each("", "n/a", "2026-02-27"), changes) == ""
}

test "the largest numbers are worked out exactly" {
  most = "999999999999.9999"
  expect fitting("50%", "999999999999.99", "499999999999.99 500000000000") == "500000000000"
  expect fitting("{most} per sites", "0.5", "499999999999.99 500000000000") == "500000000000"
  expect fitting(each("{most}%", "-{most} per sites"), most, "0 {most} -{most}") == ""
}

test "an amount that could be misread is refused" {
  for (complaint, texts) in [
    ("needs over four decimal places", "0.00001%|1.23456 per sites"),
    ("must name an input that isn't ignored", "1 per site|1 per sites per sites"),
    ("names a --text input", "1 per code"),
    ("must be a number", "%|£5%|1,000%|5 %|5%%|5% per sites|per sites|5 per"),
  ] {
    for text in texts.split('|') {
      expect reworded(text).starts_with("the amount \"{text}\" {complaint}")
    }
  }
}
