// The counts at the top of the report.
import ./differences
import ./findings { Findings }
import ./study { Study }

pub data Summary {
  cases: Int,
  agreeing: Int,
  approved: Int,
  disagreeing: Int,
  mismatches: Int,
  explained: Int,
  unexplained: Int,
}

pub fn of(compared: Study, found: Findings) -> Summary {
  proved require found.accounts_for(compared)

  claim result.cases == compared.cases.size
  claim result.agreeing
    == compared.cases.count(case => differences.is_agreed(compared.fields, case.pair))
  claim result.disagreeing == compared.cases.count(case => case.mismatches.size > 0)
  claim result.agreeing + result.approved + result.disagreeing == result.cases

  claim result.mismatches == compared.cases.sum(case => case.mismatches.size)
  claim result.unexplained == found.unexplained.size
  claim result.explained + result.unexplained == result.mismatches

  Summary {
    cases: compared.cases.size,
    agreeing: compared.cases.count(case => case.outcome() == :agrees),
    approved: compared.cases.count(case => case.outcome() == :approved),
    disagreeing: compared.cases.count(case => case.outcome() == :disagrees),
    mismatches: compared.cases.sum(case => case.mismatches.size),
    explained: found.patterns.sum(pattern => pattern.mismatches.size),
    unexplained: found.unexplained.size,
  }
}
