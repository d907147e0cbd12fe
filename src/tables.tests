// Tests faults in a plain table of codes. search.tests plants them among other inputs and errors.
import server/scenarios
import ./test_helpers/command { exact_pattern, patterns, with_rows }
import ./test_helpers/fixtures { Row }

fn wrong_levels(tallies: [Tally]) -> List<Size> {
  entries = List.filled_by(tallies.size, level => Entry { level, tally: tallies[level] })
  split = split_of(entries, total_of(entries), 1) else return []
  split.wrong.map(entry => entry.level)
}

test "an input that's different in every case is no table, though it sorts them perfectly" {
  tallies = List.filled(each(5, 500), Tally { targets: 1 }) + List.filled(500, Tally { clean: 1 })
  expect wrong_levels(tallies).is_empty()
}

test "a small entry is only wrong if the rest are too seldom wrong for chance to explain it" {
  wrong: List<Tally> = [Tally { targets: 30 }, Tally { targets: 30 }, Tally { targets: 3 }]
  expect wrong_levels(wrong + List.filled(10, Tally { clean: 10 })) == [0, 1, 2]
  expect wrong_levels(wrong + List.filled(10, Tally { targets: 3, clean: 7 })) == [0, 1]
}

// Gives each of the codes P0, P1 and so on the same number of cases.
fn table_of(codes: Size, cases: Size, is_raised: fn(Int) -> Bool) -> List<Row> {
  List.filled_by(codes * cases, at => {
    Row.raised("P{at / cases}", if is_raised(at / cases) { 5 } else { 0 })
  })
}

fn code_pattern(rank: Int, code: Int, cases: Int) -> Text {
  headline = "fee is higher by 5 when code is \"P{code}\""
  exact_pattern(rank, headline, cases, ", totaling +{5 * cases} (+5 each)")
}

test "each wrong code is named, even if half of the codes are wrong" with scenarios {
  (codes, cases) = each((20, 10), (500, 15))
  with_rows("code", "fee", table_of(codes, cases, code => code % 2 == 1), () => {
    expect patterns() == List.filled_by(codes / 2, at => code_pattern(at + 1, 2 * at + 1, cases))
  })
}

test "twelve wrong codes of twenty are twelve patterns, which blame no sound code" with scenarios {
  with_rows("code", "fee", table_of(20, 10, code => code < 12), () => {
    expect patterns() == List.filled_by(12, code => code_pattern(code + 1, code, 10))
  })
}

test "eighteen wrong codes of twenty are one pattern, which fits them exactly" with scenarios {
  with_rows("code", "fee", table_of(20, 10, code => code < 18), () => {
    headline = `fee is higher by 5 when code is not "P18" and code is not "P19"`
    expect patterns() == [exact_pattern(1, headline, 180, ", totaling +900 (+5 each)")]
  })
}
