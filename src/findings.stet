// Turns proposed conditions into patterns. Every number that a pattern states is counted here, from
// the cases themselves, so a poor proposal can make a dull pattern but not a false one.
import ./conditions { Condition }
import ./groups { Mismatch }
import ./study { Outcome, Study }
import ./symptoms { Symptom }

pub data Proposal { symptom: Symptom, condition: Condition }

// Counts every case that meets a condition, including those that other patterns cover too.
pub data Coverage { agreeing: Int, approved: Int, disagreeing: Int }

pub data Pattern { proposal: Proposal, coverage: Coverage, mismatches: List<Mismatch> }

// The patterns are ranked, with the one that explains the most mismatches first.
pub data Findings { patterns: List<Pattern>, unexplained: List<Mismatch> }

spec fn count_covered(compared: Study, condition: Condition, outcome: Outcome) -> Int {
  compared.cases.count(case => condition.covers(case.pair.inputs) and case.outcome() == outcome)
}

spec fn Coverage.is_exact(self, compared: Study, condition: Condition) -> Bool {
  @agreeing == count_covered(compared, condition, :agrees)
    and @approved == count_covered(compared, condition, :approved)
    and @disagreeing == count_covered(compared, condition, :disagrees)
}

spec fn Pattern.describes_its_mismatches(self, compared: Study) -> Bool {
  every each in @mismatches {
    each.symptom == @proposal.symptom
      and compared.cases.get(each.case) is some(case)
      and @proposal.condition.covers(case.pair.inputs)
  }
}

// What the report asks of its findings, so that `main` can't hand it those of a part of the study.
pub spec fn Findings.accounts_for(self, compared: Study) -> Bool {
  @patterns.sum(pattern => pattern.mismatches.size) + @unexplained.size
      == compared.cases.sum(case => case.mismatches.size)
    and every pattern in @patterns {
      pattern.coverage.is_exact(compared, pattern.proposal.condition)
    }
}

// Gives each mismatch to the first proposal that describes it.
pub fn assign(compared: Study, mismatches: [Mismatch], proposals: [Proposal]) -> Findings {
  claim every pattern in result.patterns {
    pattern.coverage.is_exact(compared, pattern.proposal.condition)
  }

  // No mismatch is lost, repeated or made up.
  claim every mismatch: Mismatch {
    result.patterns.sum(pattern => pattern.mismatches.count(each => each == mismatch))
        + result.unexplained.count(each => each == mismatch)
      == mismatches.count(each => each == mismatch)
  }

  claim result.patterns.sum(pattern => pattern.mismatches.size) + result.unexplained.size
    == mismatches.size
  claim every pattern in result.patterns { pattern.mismatches.size > 0 }

  // A pattern only takes mismatches of its own group, whose cases meet its condition.
  claim every pattern in result.patterns { pattern.describes_its_mismatches(compared) }
  claim every pattern in result.patterns { groups.point_one_way(pattern.mismatches) }
  claim every pattern in result.patterns { groups.keep_blanks_apart(pattern.mismatches) }

  // A mismatch is only unexplained if no proposal describes it.
  claim every each in result.unexplained {
    every proposal in proposals {
      if each.symptom == proposal.symptom and compared.cases.get(each.case) is some(case) {
        not proposal.condition.covers(case.pair.inputs)
      }
    }
  }

  claim every at in 1..result.patterns.size {
    result.patterns[at - 1].mismatches.size >= result.patterns[at].mismatches.size
  }

  coverages = coverages_of(compared, proposals)
  var unexplained = List<Mismatch>()
  var patterns = List.filled_by(proposals.size, at => {
    Pattern { proposal: proposals[at], coverage: coverages[at], mismatches: [] }
  })

  for mismatch in mismatches {
    if patterns.find_where(pattern => pattern.proposal.describes(compared, mismatch)) is some(at) {
      patterns[at].mismatches.push(mismatch)
    } else {
      unexplained.push(mismatch)
    }
  }

  patterns.retain(pattern => not pattern.mismatches.is_empty())
  patterns.sort_by(pattern => pattern.rank())
  Findings { patterns, unexplained }
}

fn Proposal.describes(self, compared: Study, mismatch: Mismatch) -> Bool {
  mismatch.symptom == @symptom and @condition.covers(compared.cases[mismatch.case].pair.inputs)
}

// It visits each case just once, since fetching one from memory takes far longer than testing it.
fn coverages_of(compared: Study, proposals: [Proposal]) -> List<Coverage> {
  claim result.size == proposals.size
  claim every at, coverage in result { coverage.is_exact(compared, proposals[at].condition) }

  var coverages = List.filled(proposals.size, Coverage { agreeing: 0, approved: 0, disagreeing: 0 })
  for case in compared.cases {
    for at, proposal in proposals {
      if not proposal.condition.covers(case.pair.inputs) { continue }
      match case.outcome() {
        :agrees => coverages[at].agreeing += 1
        :approved => coverages[at].approved += 1
        :disagrees => coverages[at].disagreeing += 1
      }
    }
  }

  coverages
}

// The amount at stake settles a tie.
fn Pattern.rank(self) -> (Int, i128) {
  totals = groups.totals(@mismatches)
  (-@mismatches.size, -(totals.higher + totals.lower))
}
