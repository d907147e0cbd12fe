import ./test_helpers/analyst
import ./test_helpers/fixtures { amount }

// Returns a test's wording, and which of these values pass it.
fn tried(test: Test, values: Str) -> Text {
  condition = Condition { terms: [Term { input: 0, test }] }
  passed = values.split(',').filter(value => condition.covers([Cell(value)]))
  "{condition.describe(["x"])}: {passed.join(",")}"
}

test "values are tested for equality by what they mean" {
  expect tried(:equals(Cell("2").value), "2,2.0,3,two,") == "when x is 2: 2,2.0"
  expect tried(:equals(:text("blank")), "blank,") == `when x is "blank": blank`
  expect tried(:differs(:blank), "a,,0") == "when x is not blank: a,0"
  expect tried(:differs(:text("a")), "a,,b") == `when x is not "a": ,b`
}

test "a threshold includes its mark, and nothing that's off its scale" {
  values = "9,10,100,n/a,,2026-01-01"
  expect tried(:on_scale(:number, :at_least, amount("10")), values)
    == "when x is at least 10: 10,100"
  expect tried(:on_scale(:number, :at_most, amount("10")), values) == "when x is at most 10: 9,10"
}

test "a date is tested whole, or by its month, weekday or day" {
  dates = "2024-02-29,2026-01-31,2026-02-01,2026-03-02,2"
  march = Scale.date.point(Cell("2026-03-02").value) else panic("it's a date")
  expect tried(:on_scale(:date, :at_least, march), dates)
    == "when x is on or after 2026-03-02: 2026-03-02"
  expect tried(:on_scale(:month, :equal, 2), dates)
    == "when x is in February: 2024-02-29,2026-02-01"
  expect tried(:on_scale(:month, :not_equal, 2), dates)
    == "when x is in a month other than February: 2026-01-31,2026-03-02"
  expect tried(:on_scale(:weekday, :at_least, 6), dates)
    == "when x is on Saturday to Sunday: 2026-01-31,2026-02-01"
  expect tried(:on_scale(:day, :at_most, 2), dates)
    == "when x is on day 2 of the month or earlier: 2026-02-01,2026-03-02"
}

test "a condition needs all of its terms" {
  condition = Condition {
    terms: [Term { input: 0, test: :equals(:text("a")) }, Term { input: 1, test: :equals(:blank) }],
  }

  expect condition.describe(["x", "y"]) == `when x is "a" and y is blank`
  expect condition.covers([Cell("a"), Cell("")])
  expect not condition.covers([Cell("a"), Cell("b")])
  expect Condition { terms: [] }.covers([Cell("a")])
}

// A cell of every kind, and dates in every month and on every weekday.
const written = """
  ,shop,blank,n/a,0,-0.5,0.001,2,2.0,2.5,10,1200,2026,1900-03-01,2000-02-29,2024-02-29,2025-12-31,
  2026-01-01,2026-01-31,2026-02-01,2026-03-02,2026-04-14,2026-05-15,2026-06-30,2026-07-04,
  2026-08-09,2026-09-10,2026-10-21,2026-11-02,9999-12-31
  """

test "every wording is true of just the cells that its test passes" {
  cells = written.split(',').map(cell => copy cell.trim())
  for mark in cells {
    value = Cell(mark).value
    var tests: List<Test> = [:equals(value), :differs(value)]
    for scale in Scale.all {
      point = scale.point(value) else continue
      for relation in Relation.all { tests.push(:on_scale(scale, relation, point)) }
    }

    for tested in tests {
      words = tested.describe()
      passed = cells.filter(cell => Term { input: 0, test: tested }.holds([Cell(cell)]))
      expect (words, passed) == (words, cells.filter(cell => analyst.meets(cell, words)))
    }
  }
}
