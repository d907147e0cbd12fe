import ./differences { Change }
import ./test_helpers/fixtures { amount, study_of }

// Compares one case, given its rows of id, fee and tax.
fn compared(before: Str, after: Str) -> Case {
  study_of("id\na", "id,fee,tax\n{before}", "id,fee,tax\n{after}").cases[0]
}

fn Case.changes(self) -> List<(Text?, Change)> {
  @mismatches.map(each => (each.field, each.change))
}

test "equal values agree, however they're written" {
  expect compared("a,10,paid", "a, 10.00 ,paid").outcome() == :agrees
}

test "the smallest difference is a mismatch" {
  expect compared("a,0.3,0", "a,0.30000000000000004,0").changes()
    == [("fee", :amount(amount("0.00000000000000004")))]
}

test "opposite errors in one case are two mismatches" {
  expect compared("a,10,5", "a,12,3").changes()
    == [("fee", :amount(amount("2"))), ("tax", :amount(amount("-2")))]
}

test "a blank isn't zero, and text has no amount" {
  expect compared("a,0,5", "a,,ERROR").changes() == [("fee", :text), ("tax", :text)]
}

test "a case that either system didn't answer disagrees" {
  expect compared("", "a,1,1").changes() == [(none, :no_result(:from_old))]
  expect compared("a,1,1", "").changes() == [(none, :no_result(:from_new))]
  expect compared("", "").changes() == [(none, :no_result(:from_both))]
}
