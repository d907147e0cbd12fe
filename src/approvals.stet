// The differences that someone has signed off.
import ./choices { Choices }
import ./clauses
import ./conditions { Condition }
import ./differences { Difference }
import ./pairing { Pair }
import ./rules { Rule }
import ./sheets { Row, Sheet }

// What an approval excuses. With no case, it applies to every case.
pub data Scope { rule: Rule, case: Text? }

// In the order of each approval's first row.
type Reasons = Map<Scope, Text>

// There may be an approval for every case, so they can't all be tried on each difference. A plain
// one is looked up by its amount, and `policies` has the positions of the rest, by their case.
pub type Approvals { pub readonly reasons: Reasons, policies: Policies }
  claim is_index(@policies, @reasons)

type Policies = Map<Text?, List<Size>>

// Each policy is listed under its own case, and under no other.
spec fn is_index(policies: Policies, reasons: Reasons) -> Bool {
  (every case, positions in policies {
    every at in positions { at < reasons.size and reasons.key_at(at).case == case }
  })
    and every at in 0..reasons.size {
      if reasons.key_at(at).rule.is_policy() {
        policies.get(reasons.key_at(at).case) is some(positions) and positions.has(at)
      }
    }
}

const known_columns: List<Text> = ["field", "amount", "case", "reason", "when"]

// The row approves just this. It's for every case only if it names none.
spec fn states(sheet: Sheet, row: Row, inputs: [Text], chosen: Choices, scope: Scope) -> Bool {
  opaque
  scope.rule.field == sheet.entry(row, "field")
    and scope.rule.amount.is_read_from(sheet.entry(row, "amount"), inputs, chosen)
    and clauses.read(sheet.entry(row, "when"), inputs, chosen) returns condition
    and scope.rule.condition == condition
    and (scope.case else "") == sheet.entry(row, "case")
    and scope.case != ""
}

// Reads the files as if their rows were in one. `inputs` has the names of the input fields.
pub fn read(files: [Sheet], inputs: [Text], chosen: Choices) -> Approvals {
  // No approval is made up, widened or lost.
  claim if succeeds {
    every scope, _ in result.reasons {
      any sheet in files {
        any row in sheet.rows { states(sheet, row, inputs, chosen, scope) }
      }
    }
  }

  claim if succeeds {
    every sheet in files {
      every row in sheet.rows {
        any scope, _ in result.reasons { states(sheet, row, inputs, chosen, scope) }
      }
    }
  }

  var reasons = Reasons()
  for sheet in files { add_rows(edit reasons, sheet, inputs, chosen) }
  Approvals { policies: policies_by_case(reasons), reasons }
}

fn policies_by_case(reasons: Reasons) -> Policies {
  claim is_index(result, reasons)

  var policies = Policies()
  for at in 0..reasons.size {
    scope = reasons.key_at(at)
    if scope.rule.is_policy() { policies.get_or_insert(scope.case, []).push(at) }
  }

  policies
}

fn add_rows(edit reasons: Reasons, sheet: Sheet, inputs: [Text], chosen: Choices) {
  claim every scope, _ in old reasons { reasons.has(scope) }
  claim if succeeds {
    every row in sheet.rows {
      any scope, _ in reasons { states(sheet, row, inputs, chosen, scope) }
    }
  }

  claim every scope, _ in reasons {
    (old reasons).has(scope) or any row in sheet.rows { states(sheet, row, inputs, chosen, scope) }
  }

  // If a misspelled "case" were skipped, its approvals would apply to every case.
  if sheet.columns.first_where(column => not known_columns.has(column)) is some(unknown) {
    fail sheet.error("column \"{unknown}\" isn't one of {known_columns.join(", ")}")
  }

  field_at = sheet.position("field")
  amount_at = sheet.position("amount")
  case_at = sheet.find_column("case")
  when_at = sheet.find_column("when")
  reason_at = sheet.find_column("reason")
  for row in sheet.rows {
    field = row.cells[field_at].trim()
    if field.is_empty() { fail sheet.error_at(row, "the approval names no field") }
    when = optional_cell(row, when_at) else ""
    rule = rules.read(field, row.cells[amount_at].trim(), when, inputs, chosen) catch e {
      fail sheet.error_at(row, e.message)
    }

    scope = Scope { rule, case: optional_cell(row, case_at) }
    prove states(sheet, row, inputs, chosen, scope)
    reasons[scope] = optional_cell(row, reason_at) else ""
  }
}

fn optional_cell(row: Row, position: Size?) -> Text? {
  text = row.cells[try position].trim()
  if text.is_empty() { none } else { text }
}

// The approval has this very field and amount, and its case and its condition both fit.
pub spec fn Scope.names(self, pair: Pair, difference: Difference) -> Bool {
  (@case is none or @case == pair.id) and @rule.names(pair.inputs, difference)
}

// The lowest tier is credited first.
fn Scope.tier(self) -> Int {
  if @case is not none { 0 } else if not @rule.condition.terms.is_empty() { 1 } else { 2 }
}

// Those that name the case come first, and then those with a condition.
spec fn Scope.outranks(self, other: Scope) -> Bool {
  other.case is none
    and (@case is not none
      or (@rule.condition.terms.size > 0 and other.rule.condition.terms.size == 0))
}

// Of the approvals that excuse the difference, this is the earliest that none outranks.
pub spec fn Approvals.credits(self, scope: Scope, pair: Pair, difference: Difference) -> Bool {
  place = @reasons.position(scope) else return false
  scope.names(pair, difference) and every at in 0..@reasons.size {
    if @reasons.key_at(at).names(pair, difference) {
      scope.outranks(@reasons.key_at(at))
        or (place <= at and not @reasons.key_at(at).outranks(scope))
    }
  }
}

// The approval at this position is credited, and no other is.
pub spec fn Approvals.credits_only(self, at: Size, pair: Pair, difference: Difference) -> Bool {
  at < @reasons.size and every scope: Scope {
    (@reasons.key_at(at) == scope) == @credits(scope, pair, difference)
  }
}

// Returns the position in `reasons` of the approval that's credited with the difference.
pub fn Approvals.find(self, pair: Pair, difference: Difference) -> Size? {
  claim if result is some(at) { @credits_only(at, pair, difference) }
  claim (result is not none) == @names(pair, difference)

  excusing = @excusing(pair.id, pair, difference) + @excusing(none, pair, difference)
  excusing.min_by(at => (@reasons.key_at(at).tier(), at))
}

// Returns the positions of the approvals that have just this `case`, and excuse the difference.
fn Approvals.excusing(self, case: Text?, pair: Pair, difference: Difference) -> List<Size> {
  claim every at in result {
    at < @reasons.size
      and @reasons.key_at(at).case == case
      and @reasons.key_at(at).rule.names(pair.inputs, difference)
  }

  claim every at in 0..@reasons.size {
    if @reasons.key_at(at).case == case
        and @reasons.key_at(at).rule.names(pair.inputs, difference) {
      result.has(at)
    }
  }

  field = difference.field else return []
  :amount(amount) = difference.change else return []
  var found = List<Size>()
  if @policies.get(case) is some(positions) {
    found = positions.filter(at => @reasons.key_at(at).rule.excuses(pair.inputs, difference))
  }

  plain = Rule { field, amount: :fixed(amount), condition: Condition { terms: [] } }
  if @reasons.position(Scope { rule: plain, case }) is some(at) { found.push(at) }
  found
}

pub spec fn Approvals.names(self, pair: Pair, difference: Difference) -> Bool {
  any scope, _ in @reasons { scope.names(pair, difference) }
}
