// Words the report's three sections on approvals.
import unicode
import ./layout
import ./quoting
import ./rules { Rule }
import ./study { Study }
import ./summary
import ./unchanged

pub fn differences(compared: Study) -> Text {
  counts = summary.approval_counts(compared)
  about = RuleColumns.of(compared, counts.map((row, _) => row.rule))
  cases = Column {
    heading: "cases",
    align: :right,
    cells: counts.map((_, count) => count.with_commas()),
  }

  reason = Column { heading: "reason", cells: counts.map((row, _) => row.reason) }
  section("APPROVED DIFFERENCES", [about.field, about.amount, cases, about.when, reason])
}

pub fn unused(compared: Study) -> Text {
  scopes = summary.unused_approvals(compared)
  about = RuleColumns.of(compared, scopes.map(scope => scope.rule))
  case = Column {
    heading: "case",
    cells: scopes.map(scope => scope.case.map(id => quoting.if_needed(id)) else "(any)"),
  }

  reason = Column {
    heading: "reason",
    cells: scopes.map(scope => compared.approvals.reasons[scope]),
  }

  section("UNUSED APPROVALS", [about.field, about.amount, case, about.when, reason])
}

pub fn unchanged_cases(compared: Study, sample_count: Size) -> Text {
  found = unchanged.find(compared, sample_count)
  about = RuleColumns.of(compared, found.map(each => each.row.rule))
  cases = Column {
    heading: "cases",
    align: :right,
    cells: found.map(each => each.cases.with_commas()),
  }

  samples = Column {
    heading: "samples",
    cells: found.map(each => each.samples.map(quoting.in_list).join(", ")),
  }

  section("APPROVED BUT UNCHANGED", [about.field, about.amount, cases, about.when, samples])
}

data Column { heading: Text, align: unicode.Align = :left, cells: List<Text> }

// There's a `when` in every section if any approval has a condition, and otherwise in none.
data RuleColumns { field: Column, amount: Column, when: Column? }

fn RuleColumns.of(compared: Study, listed: [Rule]) -> RuleColumns {
  amounts = listed.map(rule => rule.amount.describe(compared.inputs))
  has_conditions =
    compared.approvals.reasons.any((scope, _) => not scope.rule.condition.terms.is_empty())
  RuleColumns {
    field: Column { heading: "field", cells: listed.map(rule => quoting.if_needed(rule.field)) },
    amount: Column { heading: "amount", align: :right, cells: amounts },
    when: if has_conditions {
      Column { heading: "when", cells: listed.map(rule => rule.condition.words(compared.inputs)) }
    } else {
      none
    },
  }
}

fn section(title: Str, columns: [Column?]) -> Text {
  shown = columns.filter_map(column => column)
  rows = List.filled_by(shown[0].cells.size, at => shown.map(column => column.cells[at]))
  layout.section(
    title,
    shown.map(column => column.heading),
    shown.map(column => column.align),
    rows,
  )
}
