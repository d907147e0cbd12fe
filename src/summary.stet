// The counts at the top of the report, and what became of the approvals.
import ./approvals { Approvals, Scope }
import ./differences { Difference }
import ./findings { Findings }
import ./pairing { Pair }
import ./rules { Rule }
import ./study { Case, Credit, Study }

pub data Summary {
  cases: Int,
  agreeing: Int,
  approved: Int,
  disagreeing: Int,
  mismatches: Int,
  explained: Int,
  unexplained: Int,
}

pub fn of(compared: Study, found: Findings) -> Summary {
  proved require found.accounts_for(compared)

  claim result.cases == compared.cases.size
  claim result.agreeing
    == compared.cases.count(case => differences.is_agreed(compared.fields, case.pair))
  claim result.disagreeing == compared.cases.count(case => case.mismatches.size > 0)
  claim result.agreeing + result.approved + result.disagreeing == result.cases

  claim result.mismatches == compared.cases.sum(case => case.mismatches.size)
  claim result.unexplained == found.unexplained.size
  claim result.explained + result.unexplained == result.mismatches

  Summary {
    cases: compared.cases.size,
    agreeing: compared.cases.count(case => case.outcome() == :agrees),
    approved: compared.cases.count(case => case.outcome() == :approved),
    disagreeing: compared.cases.count(case => case.outcome() == :disagrees),
    mismatches: compared.cases.sum(case => case.mismatches.size),
    explained: found.patterns.sum(pattern => pattern.mismatches.size),
    unexplained: found.unexplained.size,
  }
}

// Approvals that differ only in their case share a row of the report.
pub data ApprovalRow { rule: Rule, reason: Text }

spec fn ApprovalRow.excuses(self, approved: Approvals, pair: Pair, difference: Difference) -> Bool {
  opaque

  claim if result { difference.field == @rule.field }

  any scope, reason in approved.reasons {
    approved.credits(scope, pair, difference) and scope.rule == @rule and reason == @reason
  }
}

spec fn ApprovalRow.is_used_by(self, approved: Approvals, case: Case) -> Bool {
  any each in case.approved { @excuses(approved, case.pair, each.difference) }
}

// Returns how many cases each row's approvals were used for, even if that's 0.
pub fn approval_counts(compared: Study) -> Map<ApprovalRow, Int> {
  spec approved = compared.approvals
  claim every row: ApprovalRow {
    result.has(row)
      == any scope, reason in approved.reasons { row == ApprovalRow { rule: scope.rule, reason } }
  }

  claim every row, count in result {
    count == compared.cases.count(case => row.is_used_by(approved, case))
  }

  // Each approved difference is counted on exactly one row.
  claim result.values().sum() == compared.cases.sum(case => case.approved.size)

  var counts = Map<ApprovalRow, Int>()
  for scope, reason in compared.approvals.reasons {
    counts[ApprovalRow { rule: scope.rule, reason }] = 0
  }

  for at, case in compared.cases {
    invariant counts.values().sum() == compared.cases[..at].sum(each => each.approved.size)
    invariant every row, count in counts {
      count == compared.cases[..at].count(each => row.is_used_by(approved, each))
    }

    spec earlier = counts
    for done, credit in case.approved {
      invariant counts.values().sum() == earlier.values().sum() + done
      invariant every row, count in counts {
        count
          == earlier[row]
            + if any each in case.approved[..done] {
              row.excuses(approved, case.pair, each.difference)
            } {
              1
            } else {
              0
            }
      }

      counts[row_of(compared.approvals, credit)] += 1
    }
  }

  counts
}

fn row_of(approved: Approvals, credit: Credit) -> ApprovalRow {
  claim every pair: Pair {
    if approved.credits_only(credit.approval, pair, credit.difference) {
      credit.difference.field == result.rule.field and every row: ApprovalRow {
        (row == result) == row.excuses(approved, pair, credit.difference)
      }
    }
  }

  scope = approved.reasons.key_at(credit.approval)
  ApprovalRow { rule: scope.rule, reason: approved.reasons.value_at(credit.approval) }
}

spec fn is_credited(approved: Approvals, scope: Scope, case: Case) -> Bool {
  any each in case.approved { approved.credits(scope, case.pair, each.difference) }
}

// Returns the approvals that excused nothing, since a row that they share with others hides that.
pub fn unused_approvals(compared: Study) -> List<Scope> {
  spec approved = compared.approvals
  claim every scope: Scope {
    result.has(scope)
      == (approved.reasons.has(scope)
        and not any case in compared.cases { is_credited(approved, scope, case) })
  }

  var used = Set<Scope>()
  for at, case in compared.cases {
    invariant every scope: Scope {
      used.has(scope) == any each in compared.cases[..at] { is_credited(approved, scope, each) }
    }

    spec earlier = used
    for done, credit in case.approved {
      invariant every scope: Scope {
        used.has(scope)
          == (earlier.has(scope) or any each in case.approved[..done] {
            approved.credits(scope, case.pair, each.difference)
          })
      }

      used.add(compared.approvals.reasons.key_at(credit.approval))
    }
  }

  compared.approvals.reasons.keys().filter(scope => not used.has(scope))
}
