// The cases once they've been compared. Everything later refers to a case by its position here.
import ./approvals { Approvals }
import ./differences { Difference }
import ./pairing { Pair, Pairing }

pub type Outcome = agrees | approved | disagrees

// A mismatch is a difference that isn't approved.
pub data Case { pair: Pair, approved: List<Difference>, mismatches: List<Difference> }

pub data Study { inputs: List<Text>, fields: List<Text>, cases: List<Case> }

pub fn compare(take pairing: Pairing, approvals: Approvals) -> Study {
  Pairing { inputs, fields, pairs } = take pairing
  var cases = List<Case>()
  for pair in take pairs { cases.push(compare_case(fields, pair, approvals)) }
  Study { inputs, fields, cases }
}

fn compare_case(fields: [Text], take pair: Pair, approvals: Approvals) -> Case {
  found = differences.find(fields, pair)
  approved = found.filter(difference => approvals.excuses(pair.id, difference))
  mismatches = found.filter(difference => not approvals.excuses(pair.id, difference))
  Case { pair, approved, mismatches }
}

pub fn Case.outcome(self) -> Outcome {
  if not @mismatches.is_empty() { return :disagrees }
  if @approved.is_empty() { :agrees } else { :approved }
}

pub fn Study.count(self, outcome: Outcome) -> Int {
  @cases.count(case => case.outcome() == outcome)
}
