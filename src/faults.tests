// Runs the real main on plain faults, and expects the report to name each one by itself.
import time
import server/scenarios { run_command, write_file }
import ./main

// A case's inputs as CSV, and its old and new result.
data Row { inputs: Text, was: Text = "100", now: Text }

fn write_files(inputs: Str, field: Str, rows: [Row]) {
  var cases = "id,{inputs}\n", before = "id,{field}\n", after = "id,{field}\n"
  for at, row in rows {
    cases.add("{at + 1},{row.inputs}\n")
    before.add("{at + 1},{row.was}\n")
    after.add("{at + 1},{row.now}\n")
  }

  write_file("cases", cases)
  write_file("old", before)
  write_file("new", after)
}

// Returns each entry of PATTERNS, without its samples.
fn patterns(options: Str = "") -> List<Text> {
  result = run_command("cases old new --samples 0 {options}")
  expect result.exit_code == 1
  section = result.stdout.cut_text("PATTERNS\n").1 else return []
  section.cut_text("UNEXPLAINED").0.trim_end().split_text("\n\n").map(entry => copy entry)
}

// Words a pattern that explains every case that it covers.
fn exact_pattern(rank: Int, headline: Str, cases: Int, total: Str) -> Text {
  """
    {rank}. {headline}
       Explains {cases} mismatches{total}.
       Covers {cases} cases: {cases} disagreeing, 0 agreeing.
    """
}

fn days_of_2026() -> List<time.Date> {
  new_year = time.Date { year: 2026, month: 1, day: 1 }
  List.filled_by(365, days => new_year.plus_days(days) else panic("it's in 2026"))
}

// February's renewals with two sites are wrong, and so is each `nth` case if it's a renewal.
fn write_renewals(regions: [Str], days: [time.Date], nth: Int) {
  var rows = List<Row>()
  for kind in ["new", "renewal", "transfer"] {
    for sites in 1..=5 {
      for region in regions {
        for filed in days {
          is_struck = (sites == 2 and filed.month == 2) or (rows.size + 1) % nth == 0
          now = if kind == "renewal" and is_struck { "125" } else { "100" }
          rows.push(Row { inputs: "{kind},{sites},{region},{filed}", now })
        }
      }
    }
  }

  write_files("type,sites,region,filed", "fee", rows)
}

const february_renewals =
  `fee is higher by 25 when type is "renewal" and sites is 2 and filed is in February`

test "February's renewals are named, though one in nine of the others is wrong too" with scenarios {
  set_time_limit(120s)
  scenarios.run(main.main, autostart: false, () => {
    write_renewals(["north", "south", "east", "west"], days_of_2026(), 9)
    expect patterns() == [exact_pattern(1, february_renewals, 112, ", totaling +2,800 (+25 each)")]
  })
}

test "they're named in a small plan, where one in three of the others is wrong" with scenarios {
  scenarios.run(main.main, autostart: false, () => {
    write_renewals(["north"], days_of_2026().filter(date => date.month <= 4 and date.day <= 20), 3)
    expect patterns() == [exact_pattern(1, february_renewals, 20, ", totaling +500 (+25 each)")]
  })
}

// Gives each of the codes P0, P1 and so on the same number of cases.
fn write_codes(codes: Size, cases: Size, is_wrong: fn(Int) -> Bool) {
  write_files("code", "fee", List.filled_by(codes * cases, at => {
    Row { inputs: "P{at / cases}", now: if is_wrong(at / cases) { "105" } else { "100" } }
  }))
}

fn code_pattern(rank: Int, code: Int, cases: Int) -> Text {
  headline = "fee is higher by 5 when code is \"P{code}\""
  exact_pattern(rank, headline, cases, ", totaling +{5 * cases} (+5 each)")
}

test "each wrong code is named, even if half of the codes are wrong" with scenarios {
  (codes, cases) = each((20, 10), (500, 15))
  scenarios.run(main.main, autostart: false, () => {
    write_codes(codes, cases, code => code % 2 == 1)
    expect patterns() == List.filled_by(codes / 2, at => code_pattern(at + 1, 2 * at + 1, cases))
  })
}

test "twelve wrong codes of twenty are twelve patterns, which blame no sound code" with scenarios {
  scenarios.run(main.main, autostart: false, () => {
    write_codes(20, 10, code => code < 12)
    expect patterns() == List.filled_by(12, code => code_pattern(code + 1, code, 10))
  })
}

test "eighteen wrong codes of twenty are one pattern, which fits them exactly" with scenarios {
  scenarios.run(main.main, autostart: false, () => {
    write_codes(20, 10, code => code < 18)
    headline = `fee is higher by 5 when code is not "P18" and code is not "P19"`
    expect patterns() == [exact_pattern(1, headline, 180, ", totaling +900 (+5 each)")]
  })
}

test "values that doubled aren't said to be higher by 10%" with scenarios {
  rows = List.filled(10, Row { inputs: "renewal", was: "0.0400", now: "0.0440" })
    + List.filled(10, Row { inputs: "renewal", was: "0.0500", now: "0.0550" })
    + List.filled(15, Row { inputs: "new", was: "0.0100", now: "0.0200" })
    + List.filled(40, Row { inputs: "transfer", was: "0.0300", now: "0.0300" })
  scenarios.run(main.main, autostart: false, () => {
    write_files("type", "fee", rows)
    expect patterns() == [
      exact_pattern(
        1,
        `fee is higher by 10% when type is "renewal"`,
        20,
        ", totaling +0.09 (from +0.004 to +0.005)",
      ),
      exact_pattern(
        2,
        `fee is higher by 0.01 when type is "new"`,
        15,
        ", totaling +0.15 (+0.01 each)",
      ),
    ]
  })
}

test "a dropped charge and an added one are two patterns, and neither has an amount"
    with scenarios {
  rows = List.filled_by(30, at => Row { inputs: "new", was: "{10 + at}", now: "" })
    + List.filled_by(20, at => Row { inputs: "renewal", was: "", now: "{50 + at}" })
    + List.filled(60, Row { inputs: "transfer", was: "5", now: "5" })
  scenarios.run(main.main, autostart: false, () => {
    write_files("type", "levy", rows)
    expect patterns() == [
      exact_pattern(1, `levy becomes blank when type is "new"`, 30, ""),
      exact_pattern(2, `levy is no longer blank when type is "renewal"`, 20, ""),
    ]

    expect not run_command("cases old new").stdout.contains("TOTALS")
  })
}
