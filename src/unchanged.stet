// Finds where an agreed change seems to have been forgotten.
import ./approvals { Approvals }
import ./study { Study }
import ./summary { ApprovalRow }

// `samples` has the first few ids, in the order of the cases.
pub data Unchanged { row: ApprovalRow, cases: Int, samples: List<Text> }

// Has an entry for each row of a policy that has any such cases, in the rows' order.
pub fn find(compared: Study, sample_count: Size) -> List<Unchanged> {
  rows = cases_by_row(compared.approvals)
  if rows.is_empty() { return [] }

  // Each case may have a row of its own, so a row only looks at the cases that it names.
  all_cases: List<Size> = List.filled_by(compared.cases.size, at => at)
  by_id = Map.of(all_cases, at => (compared.cases[at].pair.id, at))
  found = rows.map((row, ids) => {
    if ids.has(none) { return among(compared, all_cases, row, sample_count) }
    named: List<Size> = ids.filter_map(id => by_id.get(try id))
    among(compared, named.sorted(), row, sample_count)
  })

  found.filter(each => each.cases > 0)
}

// Returns the `case` of each approval that shares a policy's row.
fn cases_by_row(approved: Approvals) -> Map<ApprovalRow, List<Text?>> {
  var rows = Map<ApprovalRow, List<Text?>>()
  for scope, reason in approved.reasons {
    if not scope.rule.is_policy() { continue }
    rows.get_or_insert(ApprovalRow { rule: scope.rule, reason }, []).push(scope.case)
  }

  rows
}

fn among(compared: Study, cases: [Size], row: ApprovalRow, sample_count: Size) -> Unchanged {
  field = compared.fields.find(row.rule.field) else return Unchanged { row, cases: 0, samples: [] }
  found = cases.filter(at => row.rule.is_forgotten(compared.cases[at].pair, field))
  samples = found.first_items(sample_count).map(at => compared.cases[at].pair.id)
  Unchanged { row, cases: found.size, samples }
}
