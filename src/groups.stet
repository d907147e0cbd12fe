// Groups the mismatches by their symptoms, and adds them up.
import ./amounts { Amount }
import ./differences { Difference }
import ./study { Study }
import ./symptoms { Symptom }

// A narrow symptom gets a group only if it's common: at least this many mismatches have it, and
// at least one in so many of those in its field. Otherwise chance would make hundreds of groups.
const min_group_size = 3
const rarest_share = 20

// `case` is a position in the study.
pub data Mismatch { case: Size, difference: Difference, symptom: Symptom }

pub data Group { symptom: Symptom, mismatches: List<Mismatch> }

// Returns all of the study's mismatches, each with the symptom of its group.
pub fn classify(compared: Study) -> List<Mismatch> {
  claim result.size == compared.cases.sum(case => case.mismatches.size)
  claim every at, case in compared.cases {
    every difference in case.mismatches {
      any each in result { each.case == at and each.difference == difference }
    }
  }

  claim every each in result { each.symptom.fits(each.difference) }

  census = Census.of(compared)
  var found = List<Mismatch>()
  for at, case in compared.cases {
    for difference in case.mismatches {
      found.push(Mismatch { case: at, difference, symptom: census.symptom_for(difference) })
    }
  }

  found
}

// Returns the largest group first.
pub fn gather(mismatches: [Mismatch]) -> List<Group> {
  mismatches
    .group_by(mismatch => mismatch.symptom)
    .map((symptom, members) => Group { symptom, mismatches: members })
    .sorted_by(group => -group.mismatches.size)
}

type Census { by_field: Map<Text?, Int> = Map(), by_symptom: Map<Symptom, Int> = Map() }

fn Census.of(compared: Study) -> Census {
  var census = Census {}
  for case in compared.cases {
    for difference in case.mismatches {
      census.by_field.increment(difference.field)
      for symptom in symptoms.narrow(difference) { census.by_symptom.increment(symptom) }
    }
  }

  census
}

fn Census.symptom_for(self, difference: Difference) -> Symptom {
  claim result.fits(difference)

  in_field = @by_field.get(difference.field) else panic("every mismatch was counted")
  var best = symptoms.broad(difference)
  var needed = max(min_group_size, in_field.ceil_div(rarest_share))
  for symptom in symptoms.narrow(difference) {
    count = @by_symptom.get(symptom) else panic("every symptom was counted")
    if count >= needed { (best, needed) = (symptom, count + 1) }
  }

  best
}

// There's no net figure, on purpose. Both totals are positive.
pub data Totals { higher: Amount, lower: Amount }

spec fn amount_of(mismatch: Mismatch) -> Int {
  if mismatch.difference.change is :amount(amount) { amount } else { 0 }
}

pub fn totals(mismatches: [Mismatch]) -> Totals {
  claim result.higher == mismatches.sum(each => max(amount_of(each), 0))
  claim result.lower == mismatches.sum(each => max(-amount_of(each), 0))

  // No error is hidden by the others.
  claim every each in mismatches { -result.lower <= amount_of(each) <= result.higher }

  var higher: Amount = 0, lower: Amount = 0
  for mismatch in mismatches {
    if mismatch.difference.change is :amount(amount) {
      if amount > 0 { higher += amount } else { lower -= amount }
    }
  }

  Totals { higher, lower }
}
