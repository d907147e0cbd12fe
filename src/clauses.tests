import ./cells { Cell }
import ./conditions { Relation, Scale }
import ./formats { Format }

const office = Choices {
  text: ["code"],
  format: Format { has_thousands: true, currency: "£", date_order: :dmy },
}

// Returns the condition as a pattern would word it, or else why it's refused.
fn reworded(written: Str, names: Str = "type,sites,filed,code") -> Text {
  inputs = names.split(',').map(name => copy name)
  condition = read(written, inputs, office) catch e { return e.message }
  condition.words(inputs)
}

test "each wording is read, alone and among others" {
  term = each(
    `type is "renewal"`,
    `type is not "a \"b\" and c\\ \u{a0}"`,
    `type is "blank"`,
    `code is "007"`,
    `code is not "2026-02-27"`,
    "code is blank",
    "code is not blank",
    "sites is -2.5",
    "sites is not 2",
    "sites is a number other than 2",
    "sites is at least 1200",
    "sites is at most 0",
    "filed is 2026-02-27",
    "filed is not 2026-02-27",
    "filed is on a day other than 2026-02-27",
    "filed is on or after 2026-02-27",
    "filed is on or before 2026-02-27",
    "filed is in May",
    "filed is in a month other than May",
    "filed is in May to December",
    "filed is in January to May",
    "filed is in January to December",
    "filed is on Friday",
    "filed is on a day other than Friday",
    "filed is on Friday to Sunday",
    "filed is on Monday to Friday",
    "filed is on Monday to Sunday",
    "filed is on day 31 of the month",
    "filed is on a day of the month other than 1",
    "filed is on day 9 of the month or later",
    "filed is on day 9 of the month or earlier",
  )
  for written in [copy term, "sites is 1 and {term} and type is blank and {term}"] {
    expect reworded(written) == written
  }
}

test "a value is read by what it means" {
  expect reworded("sites is +02.50") == "sites is 2.5"
  expect reworded("filed is on 2026-02-27") == "filed is 2026-02-27"
  expect reworded(`type is " \u{41} "`) == `type is "A"`
}

test "a condition may have no terms, or thousands" {
  written = List.filled(each(0, 3000), "sites is 2").join(" and ")
  expect reworded(written) == written
}

test "any other wording is refused" {
  term = each(
    "type is renewal",
    "type is",
    "type is not",
    `type = "a"`,
    `type is "a`,
    `type is "a\"`,
    `type is "a"b"`,
    `type is "a\n"`,
    `type is "a" or type is "b"`,
    `type is at least "a"`,
    "sites is 1,200",
    "sites is at least £5",
    "sites is  2",
    "sites is at least 2026-02-27",
    "filed is 27/02/2026",
    "filed is 2026-02-30",
    "filed is in may",
    "filed is in March to May",
    "filed is on day 0 of the month",
    "filed is on day 32 of the month",
  )
  expect reworded(each(term, "sites is 1 and {term}", "{term} and sites is 1"))
    == "a term must be worded as in a pattern, with text in quotes: {term}"
}

test "a term that names no input is refused" {
  term = each("branches is 2", "when sites is 2", "whatever the inputs", "Sites is 2")
  expect reworded(each(term, "sites is 1 and {term}"))
    == "a term must begin with an input that isn't ignored: {term}"
}

test "a --text input has no tests of numbers or dates" {
  term = each("code is 7", "code is not 2026-02-27", "code is at most 7", "code is in May")
  expect reworded(term) == "a --text input has no numbers or dates: {term}"
}

test "quoted text is refused if its input wouldn't read it as text" {
  complaint = "would read this as a number, a date or a blank, so it can't be quoted"
  text = each("2", " 2", "£1,200", "2026-02-27", "27/2/2026", "", " ")
  expect reworded("sites is {each("", "not ")}\"{text}\"") == "sites {complaint}: \"{text}\""
  expect reworded(`code is ""`) == "code {complaint}: \"\""
}

test "an input's name may have the wording's own words, unless that gives two readings" {
  written = "a is 1 and b is 2"
  expect reworded(written, each("a,b", "a,a is 1 and b", "b,a is 1 and b")) == written
  for longer in [copy written, "c is 3 and {written} and c is 3"] {
    expect reworded(longer, "a,b,c,a is 1 and b")
      == "the condition can be read in more than one way: {longer}"
  }
}

test "a name with a line break is read as it's written or as it's printed" {
  expect reworded(each("a\nb is 1", "a\u{fffd}b is 1"), "a\nb") == "a\nb is 1"
  expect reworded("a\u{fffd}b is 1", "a\nb,a\tb").contains("more than one way")
}

table Scrap | text: Str {
  input     | "type"
  verb      | " is "
  negation  | "not "
  joiner    | " and"
  space     | " "
  quote     | "\""
  backslash | "\\"
  digit     | "2"
  letter    | "é"
}

test "any jumble of words is refused, or reads the same again" (scraps: List<Scrap>) {
  inputs: List<Text> = ["type", "type and", "and"]
  jumble = scraps.map(scrap => scrap.text).join("")
  for written in [jumble, "type{jumble}", "type is 2{jumble}", "type is \"{jumble}\""] {
    condition = read(written, inputs, office) catch _ { continue }
    expect read(condition.words(inputs), inputs, office) == condition
  }
}

test "a test of any cell is read back to one that passes the same cells" (text: Text) {
  marks = "|blank|-0.5|007|£1,200.50|1234567890123|1/1/0000|2026-01-05|27/12/2026|9999-12-31"
  cells = marks.split('|').map(mark => Cell(mark, office.format)) + [Cell(text, office.format)]
  for mark in cells {
    var tests: List<Test> = [:equals(mark.value), :differs(mark.value)]
    for scale in Scale.all {
      point = scale.point(mark.value) else continue
      for relation in Relation.all { tests.push(:on_scale(scale, relation, point)) }
    }

    for test in tests {
      stated = Condition { terms: [Term { input: 0, test }] }
      copied = read(stated.words(["x"]), ["x"], office)
      for cell in cells { expect copied.covers([cell]) == stated.covers([cell]) }
    }
  }
}
