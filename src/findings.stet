// Turns proposed conditions into patterns. Every number that a pattern states is counted here, from
// the cases themselves, so a poor proposal can make a dull pattern but not a false one.
import ./conditions { Condition }
import ./groups { Mismatch }
import ./study { Study }
import ./symptoms { Symptom }

pub data Proposal { symptom: Symptom, condition: Condition }

// Counts every case that meets a condition, including those that other patterns cover too.
pub data Coverage { agreeing: Int, approved: Int, disagreeing: Int }

pub data Pattern { proposal: Proposal, coverage: Coverage, mismatches: List<Mismatch> }

// The patterns are ranked, with the one that explains the most mismatches first.
pub data Findings { patterns: List<Pattern>, unexplained: List<Mismatch> }

// Gives each mismatch to the first proposal that describes it.
pub fn assign(compared: Study, mismatches: [Mismatch], proposals: [Proposal]) -> Findings {
  var patterns = List<Pattern>(), unexplained = copy mismatches
  for proposal in proposals {
    described = unexplained.filter(mismatch => proposal.describes(compared, mismatch))
    if described.is_empty() { continue }
    unexplained.retain(mismatch => not proposal.describes(compared, mismatch))
    coverage = coverage_of(compared, proposal.condition)
    patterns.push(Pattern { proposal, coverage, mismatches: described })
  }

  patterns.sort_by(pattern => pattern.rank())
  Findings { patterns, unexplained }
}

fn Proposal.describes(self, compared: Study, mismatch: Mismatch) -> Bool {
  mismatch.symptom == @symptom and @condition.covers(compared.cases[mismatch.case].pair.inputs)
}

fn coverage_of(compared: Study, condition: Condition) -> Coverage {
  var coverage = Coverage { agreeing: 0, approved: 0, disagreeing: 0 }
  for case in compared.cases {
    if not condition.covers(case.pair.inputs) { continue }
    match case.outcome() {
      :agrees => coverage.agreeing += 1
      :approved => coverage.approved += 1
      :disagrees => coverage.disagreeing += 1
    }
  }

  coverage
}

// The amount at stake settles a tie.
fn Pattern.rank(self) -> (Int, i128) {
  totals = groups.totals(@mismatches)
  (-@mismatches.size, -(totals.higher + totals.lower))
}
