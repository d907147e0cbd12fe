import ./study { Case }
import ./test_helpers/fixtures { study_of }

// Compares case a, whose old fee and tax were both 10, with this new row.
fn compared(after: Str, approved: Str) -> Case {
  study_of(
    "id\na",
    "id,fee,tax\na,10,10",
    "id,fee,tax\n{after}",
    "field,amount,case\n{approved}",
  ).cases[0]
}

fn refusal(text: Str) -> Text {
  _ = read([sheets.read("ok", text)], ["sites"], Choices {}) catch e { return e.message }
  "accepted"
}

test "an approval excuses its field and amount, in its own case or in all" {
  expect compared("a,15,10", each("fee,+5,", "fee,5.00,a")).outcome() == :approved
}

test "an approval excuses no other amount, direction, field or case" {
  case = compared("a,15,10", each("fee,4,", "fee,5.01,", "fee,-5,", "tax,5,", "fee,5,b"))
  expect case.outcome() == :disagrees and case.approved.is_empty()
}

test "approvals don't add up, or shrink a larger difference" {
  expect compared("a,15,10", "fee,2,\nfee,3,").mismatches == compared("a,15,10", "").mismatches
}

test "a case with an approved difference keeps its other mismatches" {
  case = compared("a,15,15", "fee,5,")
  expect case.outcome() == :disagrees
  expect case.approved.map(each => each.difference.field) == ["fee"]
  expect case.mismatches.map(each => each.field) == ["tax"]
}

test "a blank or a missing result is never excused" {
  expect compared(each("a,,10", ""), "fee,-10,\nfee,0,").outcome() == :disagrees
}

test "an approval that could be misread is refused" {
  expect refusal("field,amount,case_id\nfee,5,a")
    == `ok: column "case_id" isn't one of field, amount, case, reason, when`
  expect refusal("field\nfee") == `ok: there's no column "amount"`
  expect refusal("field,amount\n,5") == "ok: line 2: the approval names no field"
  amount = each("", "5 percent", "any")
  expect refusal("field,amount\nfee,{amount}")
    == "ok: line 2: the amount \"{amount}\" must be a number, such as +5 or -0.01, "
      + "or be like +3.5% or +15 per sites"
}

test "a condition that can't be read is refused, with its file and line" {
  expect refusal("field,amount,when\nfee,5,sites is 2\nfee,5,fee is 2")
    == "ok: line 3: a term must begin with an input that isn't ignored: fee is 2"
}
