import server/scenarios { run_command }
import ./formats { Format }
import ./test_helpers/command { exact_pattern, patterns, with_rows }
import ./test_helpers/fixtures { Row, amount, study_of_fees }

// Makes a case of each old and new fee in a list such as "10>15 20>25".
fn mismatches_of(changes: Str, format: Format = Format {}) -> List<Mismatch> {
  rows = changes.words().map(change => {
    (was, some(now)) = change.cut('>') else panic("a change has a >")
    Row { was, now }
  })

  classify(study_of_fees("", rows, format: format))
}

fn grouped(changes: Str, format: Format = Format {}) -> List<Text> {
  gather(mismatches_of(changes, format))
    .map(group => "{group.mismatches.size}: {group.symptom.describe()}")
}

test "opposite errors of one size are separate groups, and separate totals" {
  changes = "10>15 20>25 30>35 10>5 20>15 30>25 40>35"
  expect grouped(changes) == ["4: fee is lower by 5", "3: fee is higher by 5"]
  expect totals(mismatches_of(changes)) == Totals { higher: amount("15"), lower: amount("20") }
}

test "errors in proportion to the old value are one group" {
  expect grouped("100>102.50 100>102.50 100>102.50 33.33>34.16 -200>-195")
    == ["5: fee is higher by 2.5%"]
}

test "a percentage of small fees is one group, unless rounding to the cent changed it too much" {
  expect grouped("9>9.18 8>8.16 7>7.14 6>6.12 5.25>5.36 2.40>2.45 1.20>1.22")
    == ["6: fee is higher by 2%", "1: fee is higher by 0.01 to under 0.10"]
}

type PerThousand = Int where 10 <= it <= 500
type Cents = Int where 100 <= it <= 100_000
type Fees = List<Cents> where it.size <= 12

table Rounding | extra: Int {
  down         | 0
  nearest      | 500
  up           | 999
}

test "one percentage is one group, of just the fees that rounding leaves within a tenth of it" (
  parts: PerThousand,
  fees: Fees,
  rounding: Rounding,
  is_lower: Bool,
) {
  // The large fees leave no doubt about the percentage.
  var all_fees: List<Int> = List.filled_by(13, at => 200_000 + 1000 * at), changes = ""
  for fee in fees { all_fees.push(fee) }
  var is_near = List<Bool>()
  for fee in all_fees {
    error = (fee * parts + rounding.extra) / 1000
    is_near.push(9 * fee * parts <= 10_000 * error <= 11 * fee * parts)
    now = if is_lower { fee - error } else { fee + error }
    changes.add("{amounts.plain(fee * amounts.cent)}>{amounts.plain(now * amounts.cent)} ")
  }

  symptom = Symptom.amount("fee", if is_lower { :lower } else { :higher }, :per_thousand(parts))
  expect mismatches_of(changes).map(each => each.symptom == symptom) == is_near
}

test "a common percentage doesn't take in what only fits it for being under a cent" {
  expect grouped("100>102 200>204 300>306 0.05>0.055")
    == ["3: fee is higher by 2%", "1: fee is higher by under 0.01"]
}

test "a percentage takes in a rounded cent only if that's within a tenth of it" {
  expect grouped("100>110 200>220 300>330 12.39>13.62 0.22>0.24 0.12>0.13 0.09>0.10")
    == ["5: fee is higher by 10%", "2: fee is higher by 0.01 to under 0.10"]
}

test "a difference may be a whole cent from its nearest percentage, but not from another" {
  common = "100>110 200>220 300>330"
  expect grouped("{common} {each("100>110.01", "100>109.99", "2.01>2.22", "1.99>2.18")}")
    == ["4: fee is higher by 10%"]
  expect grouped("{common} {each("2>2.21", "2>2.19")}")
    == ["3: fee is higher by 10%", "1: fee is higher by 0.10 to under 1"]
}

test "10% takes in 9% and 11%, and nothing beyond" {
  expect grouped("1>1.1 2>2.2 3>3.3 0.909090909090909091>1.009090909090909091").size == 1
  expect grouped("1>1.1 2>2.2 3>3.3 0.909090909090909090>1.009090909090909090").size == 2
  expect grouped("1>1.1 2>2.2 3>3.3 0.111111111111111111>0.121111111111111111").size == 1
  expect grouped("1>1.1 2>2.2 3>3.3 0.111111111111111112>0.121111111111111112").size == 2
}

test "a share that's far from the nearest step of 0.1% has no percentage" {
  expect grouped("1>1.0014 2>2.0028 3>3.0042") == ["3: fee is higher by under 0.01"]
  expect grouped("1>1.0011 2>2.0018 3>3.0033") == ["3: fee is higher by 0.1%"]
}

test "a huge percentage is tried on a huge value without overflow" {
  tiny = "0.000000000000000001>1 0.000000000000000002>2 0.000000000000000003>3"
  expect grouped("{tiny} 900000000000>900000000001").size == 2
}

test "an amount is preferred to a percentage that fits no more mismatches" {
  expect grouped("100>102 100>102 100>102") == ["3: fee is higher by 2"]
}

test "errors that are only roughly in proportion aren't called a percentage" {
  expect grouped("1000>1020.10 1000>1020.20 1000>1020.30")
    == ["3: fee is higher by 10 to under 100"]
}

test "uncommon amounts are grouped by their power of ten" {
  expect grouped("0>10 0>99.99 0>100 0>0.01 0>-0.009") == [
    "2: fee is higher by 10 to under 100",
    "1: fee is higher by 100 to under 1,000",
    "1: fee is higher by 0.01 to under 0.10",
    "1: fee is lower by under 0.01",
  ]
}

test "an amount needs three mismatches to have its own group" {
  expect grouped("0>7 0>7") == ["2: fee is higher by 1 to under 10"]
  expect grouped("0>7 0>7 0>7") == ["3: fee is higher by 7"]
}

test "an amount needs one in twenty of its field's mismatches to have its own group" {
  expect grouped("0>1 ".repeat(57) + "0>7 0>7 0>7")[1] == "3: fee is higher by 7"
  expect grouped("0>1 ".repeat(58) + "0>7 0>7 0>7")[1] == "3: fee is higher by 1 to under 10"
}

test "a common change of text has its own group" {
  expect grouped("a>b a>b a>b b>a 5>") == [
    `3: fee changes from "a" to "b"`,
    "1: fee has assorted changes of text",
    "1: fee becomes blank",
  ]
}

test "changes to and from a blank have groups however few they are, but a common one keeps its own" {
  expect grouped("5> 5> 5> 7> n/a> >2026-02-27 >0 7>n/a") == [
    `3: fee changes from "5" to ""`,
    "2: fee becomes blank",
    "2: fee is no longer blank",
    "1: fee has assorted changes of text",
  ]
}

test "dates are grouped by how many days later or earlier they are" {
  later = "2026-01-01>2026-01-02 2026-02-28>2026-03-01 2026-12-31>2027-01-01"
  expect grouped("{later} 2026-01-02>2026-01-01 2026-01-01>2026-01-11 2026-01-01>") == [
    "3: fee is later by 1 day",
    "1: fee is earlier by 1 to 9 days",
    "1: fee is later by 10 to 99 days",
    "1: fee becomes blank",
  ]
}

test "any two numbers make one group, or none if they're equal" (
  was: amounts.Number,
  now: amounts.Number,
) {
  change = "{amounts.plain(was)}>{amounts.plain(now)} "
  expect grouped(change.repeat(each(1, 3))).size == Int(was != now)
}

const exported = Format { has_thousands: true, currency: "£", date_order: :dmy }

test "a number or a date that turns into text is one group, in whatever forms it's written" {
  expect grouped("1200>n/a £1,200.00>n/a 1,200>n/a", exported)
    == [`3: fee changes from "1200" to "n/a"`]
  expect grouped(">1/3/2026 >01/03/2026 >2026-03-01", exported)
    == [`3: fee changes from "" to "2026-03-01"`]
}

test "such a group keeps a number's digits if all of its cells have the same" {
  expect grouped("5.00>n/a 5.00>n/a 5.00>n/a") == [`3: fee changes from "5.00" to "n/a"`]
  expect grouped("-£5.00>n/a £-5.00>n/a -5.00>n/a", exported)
    == [`3: fee changes from "-5.00" to "n/a"`]
  expect grouped("5.00>n/a 5.00>n/a 5.00>n/a 5.0>n/a") == [`4: fee changes from "5" to "n/a"`]
}

test "two such changes are too few for a group, even when they're spelled the shortest way" {
  expect grouped("5>n/a 5>n/a") == ["2: fee has assorted changes of text"]
}

test "values that doubled aren't said to be higher by 10%" with scenarios {
  rows = List.filled(10, Row { inputs: "renewal", was: "0.0400", now: "0.0440" })
    + List.filled(10, Row { inputs: "renewal", was: "0.0500", now: "0.0550" })
    + List.filled(15, Row { inputs: "new", was: "0.0100", now: "0.0200" })
    + List.filled(40, Row { inputs: "transfer", was: "0.0300", now: "0.0300" })
  with_rows("type", "fee", rows, () => {
    expect patterns() == [
      exact_pattern(
        1,
        `fee is higher by 10% when type is "renewal"`,
        20,
        ", totaling +0.09 (from +0.004 to +0.005)",
      ),
      exact_pattern(
        2,
        `fee is higher by 0.01 when type is "new"`,
        15,
        ", totaling +0.15 (+0.01 each)",
      ),
    ]
  })
}

test "a dropped charge and an added one are two patterns, and neither has an amount"
    with scenarios {
  rows = List.filled_by(30, at => Row { inputs: "new", was: "{10 + at}", now: "" })
    + List.filled_by(20, at => Row { inputs: "renewal", was: "", now: "{50 + at}" })
    + List.filled(60, Row { inputs: "transfer", was: "5", now: "5" })
  with_rows("type", "levy", rows, () => {
    expect patterns() == [
      exact_pattern(1, `levy becomes blank when type is "new"`, 30, ""),
      exact_pattern(2, `levy is no longer blank when type is "renewal"`, 20, ""),
    ]

    expect not run_command("cases old new").stdout.contains("TOTALS")
  })
}
