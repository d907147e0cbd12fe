// Words the report for analysts.
import unicode
import ./amounts { Amount }
import ./approvals { Approvals, Scope }
import ./groups { Mismatch }
import ./study { Study }

pub fn text(compared: Study, approved: Approvals, mismatches: [Mismatch]) -> Text {
  sections = [
    summary(compared),
    approvals_section(compared, approved),
    totals_section(compared, mismatches),
    groups_section(mismatches),
  ]
  sections.filter(each => not each.is_empty()).join("\n")
}

// Returns a table under a title, or nothing if it has no rows.
fn section(
  title: Str,
  header: List<Text>,
  alignments: [unicode.Align],
  rows: List<List<Text>>,
) -> Text {
  if rows.is_empty() { return "" }
  "{title}\n{indented("  ", unicode.format_table([header] + rows, alignments))}"
}

fn indented(margin: Str, lines: Str) -> Text {
  lines.lines().map(line => "{margin}{line.trim_end()}\n").join("")
}

fn summary(compared: Study) -> Text {
  rows: List<List<Text>> = [
    ["Cases compared", compared.cases.size.with_commas()],
    ["  agreeing", compared.count(:agrees).with_commas()],
    ["  differing only as approved", compared.count(:approved).with_commas()],
    ["  disagreeing", compared.count(:disagrees).with_commas()],
  ]

  unicode.format_table(rows, [:left, :right])
}

// Approvals that differ only in their case share a row. One that excused nothing shows a 0.
fn approvals_section(compared: Study, approved: Approvals) -> Text {
  var uses = Map<Scope, Int>()
  for case in compared.cases {
    for difference in case.approved {
      uses.increment(approved.find(case.pair.id, difference) else panic("it was approved"))
    }
  }

  var counts = Map<(Text, Amount, Text), Int>()
  for scope, reason in approved.reasons {
    counts.get_or_insert((scope.field, scope.amount, reason), 0) += uses.get(scope) else 0
  }

  var rows = List<List<Text>>()
  for (field, amount, reason), count in counts {
    rows.push([field, amounts.signed(amount), count.with_commas(), reason])
  }

  header: List<Text> = ["field", "amount", "cases", "reason"]
  section("APPROVED DIFFERENCES", header, [:left, :right, :right], rows)
}

fn totals_section(compared: Study, mismatches: [Mismatch]) -> Text {
  var rows = List<List<Text>>()
  for field in compared.fields {
    totals = groups.totals(mismatches.filter(mismatch => mismatch.difference.field == field))
    if totals.higher > 0 or totals.lower > 0 {
      rows.push([field, amounts.signed(totals.higher), amounts.signed(-totals.lower)])
    }
  }

  header: List<Text> = ["field", "new is higher", "new is lower"]
  section("TOTALS OF THE MISMATCHES", header, [:left, :right, :right], rows)
}

fn groups_section(mismatches: [Mismatch]) -> Text {
  rows: List<List<Text>> = groups.gather(mismatches).map(group => {
    [group.symptom.describe(), group.mismatches.size.with_commas(), total_of(group.mismatches)]
  })

  section("GROUPS", ["difference", "mismatches", "total"], [:left, :right, :right], rows)
}

// Returns nothing for mismatches that have no amounts.
fn total_of(mismatches: [Mismatch]) -> Text {
  totals = groups.totals(mismatches)
  [totals.higher, -totals.lower].filter(total => total != 0).map(amounts.signed).join(" and ")
}
