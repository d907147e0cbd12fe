// The cases once they've been compared. Everything later refers to a case by its position here.
import ./approvals { Approvals }
import ./differences { Difference }
import ./pairing { Pair, Pairing }

pub type Outcome = agrees | approved | disagrees

// An approved difference, with the position of the approval that's credited with it.
pub data Credit { difference: Difference, approval: Size }

// A mismatch is a difference that isn't approved.
pub data Case { pair: Pair, approved: List<Credit>, mismatches: List<Difference> }

// Only `compare` can make a study, so whatever is counted or shown as agreeing really did agree.
pub type Study {
  pub readonly inputs: List<Text>,
  pub readonly fields: List<Text>,
  pub readonly uncompared: List<Text>,
  pub readonly approvals: Approvals,
  pub readonly cases: List<Case>,
}
  claim every case in @cases {
    (case.outcome() == :agrees) == differences.is_agreed(@fields, case.pair)
  }
  claim every case in @cases { case.approved.all_distinct(each => each.difference.field) }
  claim every case in @cases { case.is_credited_by(@approvals) }

spec fn Case.is_credited_by(self, approvals: Approvals) -> Bool {
  every each in @approved {
    approvals.credits_only(each.approval, @pair, each.difference)
  }
}

pub fn compare(take pairing: Pairing, take approvals: Approvals) -> Study {
  proved require pairing.fields.all_distinct(field => field)
  claim result.inputs == (old pairing).inputs and result.fields == (old pairing).fields
  claim result.uncompared == (old pairing).uncompared
  claim identical(result.approvals, old approvals)
  claim result.cases
    == (old pairing).pairs.map(pair => compare_case(result.fields, pair, result.approvals))

  Pairing { inputs, fields, uncompared, pairs } = take pairing
  var cases = List<Case>()
  for pair in take pairs { cases.push(compare_case(fields, pair, approvals)) }
  Study { inputs, fields, uncompared, approvals, cases }
}

fn compare_case(fields: [Text], take pair: Pair, approvals: Approvals) -> Case {
  claim result.pair == old pair
  claim (result.outcome() == :agrees) == differences.is_agreed(fields, result.pair)

  // A difference is set aside just when an approval names it, and none is lost.
  claim every each in result.approved { approvals.names(result.pair, each.difference) }
  claim every each in result.mismatches { not approvals.names(result.pair, each) }
  claim is_permutation(
    result.approved.map(each => each.difference) + result.mismatches,
    differences.find(fields, result.pair),
  )

  claim result.is_credited_by(approvals)
  claim if fields.all_distinct(field => field) {
    result.approved.all_distinct(each => each.difference.field)
  }

  // Whatever is approved, a case that lacks a result disagrees.
  claim if result.pair.before is none or result.pair.after is none {
    result.outcome() == :disagrees
  }

  found = differences.find(fields, pair)
  var approved = List<Credit>(), mismatches = List<Difference>()
  for at, difference in found {
    invariant every each in approved {
      any done in 0..at { each.difference.field == found[done].field }
    }

    if approvals.find(pair, difference) is some(approval) {
      approved.push(Credit { difference, approval })
    } else {
      mismatches.push(difference)
    }
  }

  Case { pair, approved, mismatches }
}

pub fn Case.outcome(self) -> Outcome {
  claim (result == :disagrees) == (@mismatches.size > 0)

  if not @mismatches.is_empty() { return :disagrees }
  if @approved.is_empty() { :agrees } else { :approved }
}
