// The cases once they've been compared. Everything later refers to a case by its position here.
import ./approvals { Approvals }
import ./differences { Difference }
import ./pairing { Pair, Pairing }

pub type Outcome = agrees | approved | disagrees

// A mismatch is a difference that isn't approved.
pub data Case { pair: Pair, approved: List<Difference>, mismatches: List<Difference> }

// Only `compare` can make a study, so whatever is counted or shown as agreeing really did agree.
pub type Study {
  pub readonly inputs: List<Text>,
  pub readonly fields: List<Text>,
  pub readonly uncompared: List<Text>,
  pub readonly cases: List<Case>,
}
  claim every case in @cases {
    (case.outcome() == :agrees) == differences.is_agreed(@fields, case.pair)
  }
  claim every case in @cases { case.approved.all_distinct(each => each.field) }

pub fn compare(take pairing: Pairing, approvals: Approvals) -> Study {
  proved require pairing.fields.all_distinct(field => field)
  claim result.inputs == (old pairing).inputs and result.fields == (old pairing).fields
  claim result.uncompared == (old pairing).uncompared
  claim result.cases
    == (old pairing).pairs.map(pair => compare_case(result.fields, pair, approvals))

  Pairing { inputs, fields, uncompared, pairs } = take pairing
  var cases = List<Case>()
  for pair in take pairs { cases.push(compare_case(fields, pair, approvals)) }
  Study { inputs, fields, uncompared, cases }
}

fn compare_case(fields: [Text], take pair: Pair, approvals: Approvals) -> Case {
  claim result.pair == old pair
  claim (result.outcome() == :agrees) == differences.is_agreed(fields, result.pair)

  // A difference is set aside just when an approval names it, and none is lost.
  claim every each in result.approved { approvals.names(result.pair, each) }
  claim every each in result.mismatches { not approvals.names(result.pair, each) }
  claim is_permutation(result.approved + result.mismatches, differences.find(fields, result.pair))

  claim if fields.all_distinct(field => field) { result.approved.all_distinct(each => each.field) }

  // Whatever is approved, a case that lacks a result disagrees.
  claim if result.pair.before is none or result.pair.after is none {
    result.outcome() == :disagrees
  }

  found = differences.find(fields, pair)
  approved = found.filter(difference => approvals.excuses(pair, difference))
  mismatches = found.filter(difference => not approvals.excuses(pair, difference))
  Case { pair, approved, mismatches }
}

pub fn Case.outcome(self) -> Outcome {
  claim (result == :disagrees) == (@mismatches.size > 0)

  if not @mismatches.is_empty() { return :disagrees }
  if @approved.is_empty() { :agrees } else { :approved }
}
