// The differences that someone has signed off.
import ./amounts { Amount }
import ./differences { Difference }
import ./formats { Format }
import ./sheets { Row, Sheet }

// What an approval excuses. With no case, it applies to every case.
pub data Scope { field: Text, amount: Amount, case: Text? }
pub data Approvals { reasons: Map<Scope, Text> = Map() }

const known_columns: List<Text> = ["field", "amount", "case", "reason"]

// The row approves just this. It's for every case only if it names none.
spec fn states(sheet: Sheet, row: Row, format: Format, scope: Scope) -> Bool {
  scope.field == sheet.entry(row, "field")
    and format.reads_as(sheet.entry(row, "amount"), scope.amount)
    and (scope.case else "") == sheet.entry(row, "case")
    and scope.case != ""
}

// Reads the files as if their rows were in one.
pub fn read(files: [Sheet], format: Format) -> Approvals {
  // No approval is made up, widened or lost.
  claim if succeeds {
    every scope, _ in result.reasons {
      any sheet in files {
        any row in sheet.rows { states(sheet, row, format, scope) }
      }
    }
  }

  claim if succeeds {
    every sheet in files {
      every row in sheet.rows {
        any scope, _ in result.reasons { states(sheet, row, format, scope) }
      }
    }
  }

  var approvals = Approvals {}
  for sheet in files { approvals.add_rows(sheet, format) }
  approvals
}

fn Approvals.add_rows(edit self, sheet: Sheet, format: Format) {
  claim every scope, _ in old @reasons { @reasons.has(scope) }
  claim if succeeds {
    every row in sheet.rows {
      any scope, _ in @reasons { states(sheet, row, format, scope) }
    }
  }

  claim every scope, _ in @reasons {
    (old @reasons).has(scope) or any row in sheet.rows { states(sheet, row, format, scope) }
  }

  // If a misspelled "case" were skipped, its approvals would apply to every case.
  if sheet.columns.first_where(column => not known_columns.has(column)) is some(unknown) {
    fail sheet.error("column \"{unknown}\" isn't one of {known_columns.join(", ")}")
  }

  field_at = sheet.position("field")
  amount_at = sheet.position("amount")
  case_at = sheet.find_column("case")
  reason_at = sheet.find_column("reason")
  for row in sheet.rows {
    field = row.cells[field_at].trim()
    if field.is_empty() { fail sheet.error_at(row, "the approval names no field") }
    amount = format.number(row.cells[amount_at].trim())
      else fail sheet.error_at(row, "the amount must be a number, such as +5 or -0.01")
    scope = Scope { field, amount, case: optional_cell(row, case_at) }
    @reasons[scope] = optional_cell(row, reason_at) else ""
  }
}

fn optional_cell(row: Row, position: Size?) -> Text? {
  text = row.cells[try position].trim()
  if text.is_empty() { none } else { text }
}

// This is the approval that excuses the difference. One that names the case comes first.
pub spec fn Approvals.credits(self, scope: Scope, case: Text, difference: Difference) -> Bool {
  @reasons.has(scope)
    and difference.field == scope.field
    and difference.change == :amount(scope.amount)
    and (scope.case == case or (scope.case is none and not @reasons.has(Scope { ..scope, case })))
}

pub fn Approvals.find(self, case: Text, difference: Difference) -> Scope? {
  claim every scope: Scope { (result == scope) == @credits(scope, case, difference) }

  field = try difference.field
  :amount(amount) = difference.change else return none
  for_this_case = Scope { field, amount, case }
  if @reasons.has(for_this_case) { return for_this_case }
  for_every_case = Scope { field, amount, case: none }
  if @reasons.has(for_every_case) { for_every_case } else { none }
}

// Some approval has this very field and amount, and isn't for another case.
pub spec fn Approvals.names(self, case: Str, difference: Difference) -> Bool {
  any scope, _ in @reasons {
    difference.field == scope.field
      and difference.change == :amount(scope.amount)
      and (scope.case is none or scope.case == case)
  }
}

pub fn Approvals.excuses(self, case: Text, difference: Difference) -> Bool {
  claim result == @names(case, difference)

  @find(case, difference) is not none
}
