// The cases once they've been compared. Everything later refers to a case by its position here.
import ./differences { Difference }
import ./pairing { Pair, Pairing }

pub type Outcome = agrees | disagrees

pub data Case { pair: Pair, mismatches: List<Difference> }

pub data Study { inputs: List<Text>, fields: List<Text>, cases: List<Case> }

pub fn compare(take pairing: Pairing) -> Study {
  Pairing { inputs, fields, pairs } = take pairing
  var cases = List<Case>()
  for pair in take pairs { cases.push(compare_case(fields, pair)) }
  Study { inputs, fields, cases }
}

fn compare_case(fields: [Text], take pair: Pair) -> Case {
  mismatches = differences.find(fields, pair)
  Case { pair, mismatches }
}

pub fn Case.outcome(self) -> Outcome {
  if @mismatches.is_empty() { :agrees } else { :disagrees }
}

pub fn Study.count(self, outcome: Outcome) -> Int {
  @cases.count(case => case.outcome() == outcome)
}
