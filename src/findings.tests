import ./cells { Cell }
import ./conditions { Term }
import ./test_helpers/fixtures { amount, study_of }

// Cases a to d are 5 higher, e is 9 lower, f differs as approved, and g and h agree.
fn sample() -> Study {
  study_of(
    "id,kind,sites\na,x,1\nb,x,2\nc,y,2\nd,z,3\ne,x,1\nf,x,1\ng,x,2\nh,y,1",
    "id,fee\na,10\nb,10\nc,10\nd,10\ne,10\nf,10\ng,10\nh,10",
    "id,fee\na,15\nb,15\nc,15\nd,15\ne,1\nf,11\ng,10\nh,10",
    "field,amount\nfee,1",
  )
}

fn higher() -> Symptom { :amount("fee", :higher, :exactly(amount("5"))) }
fn lower() -> Symptom { :amount("fee", :lower, :band(amount("1"))) }

fn proposal(symptom: Symptom, input: Size, value: Str) -> Proposal {
  Proposal {
    symptom,
    condition: Condition { terms: [Term { input, test: :equals(Cell(value).value) }] },
  }
}

fn found(proposals: [Proposal]) -> Findings {
  assign(sample(), groups.classify(sample()), proposals)
}

fn ids(mismatches: [Mismatch]) -> Text {
  mismatches.map(mismatch => sample().cases[mismatch.case].pair.id).join("")
}

test "a pattern counts an opposite error as disagreeing, but doesn't explain it" {
  findings = found([proposal(higher(), 0, "x")])
  expect findings.patterns[0].coverage == Coverage { agreeing: 1, approved: 1, disagreeing: 3 }
  expect ids(findings.patterns[0].mismatches) == "ab"
  expect ids(findings.unexplained) == "cde"
}

test "overlapping patterns both count a case, but only one gets its mismatch" {
  findings = found([proposal(higher(), 0, "x"), proposal(higher(), 1, "2")])
  expect findings.patterns.map(pattern => ids(pattern.mismatches)) == ["ab", "c"]
  expect findings.patterns[1].coverage == Coverage { agreeing: 1, approved: 0, disagreeing: 2 }
}

test "patterns are ranked by their mismatches, and then by their amounts" {
  findings =
    found([proposal(higher(), 0, "z"), proposal(lower(), 0, "x"), proposal(higher(), 1, "2")])
  expect findings.patterns.map(pattern => ids(pattern.mismatches)) == ["bc", "e", "d"]
}

test "a proposal that explains nothing makes no pattern" {
  findings = found([proposal(lower(), 0, "y")])
  expect findings.patterns.is_empty() and ids(findings.unexplained) == "abcde"
}
