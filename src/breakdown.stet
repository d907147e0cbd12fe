// Breaks the results down by the values of one input.
import ./cells { Value }
import ./groups { Mismatch }
import ./study { Case, Study }

// Counts the cases that share a value. `first` is the position of the earliest in the study.
pub data Tally { first: Size, cases: Int = 0, disagreeing: Int = 0 }
pub data Row { value: Value, tally: Tally, mismatches: List<Mismatch> }

spec fn has_value(case: Case, input: Size, value: Value) -> Bool {
  case.pair.inputs.get(input) is some(cell) and cell.value == value
}

spec fn Tally.counts(self, cases: [Case], input: Size, value: Value) -> Bool {
  @cases == cases.count(case => has_value(case, input, value))
    and @disagreeing
      == cases.count(case => has_value(case, input, value) and case.mismatches.size > 0)
}

spec fn is_first(at: Size, cases: [Case], input: Size, value: Value) -> Bool {
  at < cases.size
    and has_value(cases[at], input, value)
    and every earlier in 0..at { not has_value(cases[earlier], input, value) }
}

spec fn Tally.may_precede(self, next: Tally) -> Bool {
  @disagreeing > next.disagreeing or (@disagreeing == next.disagreeing and @first <= next.first)
}

// Returns a row for each value, most disagreeing first. `input` is a position among the inputs.
pub fn by_input(compared: Study, mismatches: [Mismatch], input: Size) -> List<Row> {
  // Each case belongs to exactly one row, which counts all of its own cases and no others.
  claim every case in compared.cases {
    any row in result { has_value(case, input, row.value) }
  }

  claim result.all_distinct(row => row.value)
  claim every row in result { row.tally.counts(compared.cases, input, row.value) }
  claim every row in result { is_first(row.tally.first, compared.cases, input, row.value) }

  // The counts add up to the summary's.
  claim result.sum(row => row.tally.cases) == compared.cases.size
  claim result.sum(row => row.tally.disagreeing)
    == compared.cases.count(case => case.mismatches.size > 0)

  // A value never looks ready while one of its cases has a mismatch.
  claim every row in result {
    every case in compared.cases {
      if row.tally.disagreeing == 0 and has_value(case, input, row.value) {
        case.mismatches.is_empty()
      }
    }
  }

  claim every row in result {
    row.mismatches == mismatches.filter(each => value_of(compared, each, input) == row.value)
  }

  claim every at in 1..result.size { result[at - 1].tally.may_precede(result[at].tally) }

  tallies = tally_by_value(compared.cases, input)
  by_value = mismatches.group_by(each => value_of(compared, each, input))
  rows =
    tallies.map((value, tally) => Row { value, tally, mismatches: by_value.get(value) else [] })
  rows.sorted_by(row => (-row.tally.disagreeing, row.tally.first))
}

fn value_of(compared: Study, mismatch: Mismatch, input: Size) -> Value {
  claim has_value(compared.cases[mismatch.case], input, result)

  compared.cases[mismatch.case].pair.inputs[input].value
}

fn tally_by_value(cases: [Case], input: Size) -> Map<Value, Tally> {
  claim every case in cases {
    case.pair.inputs.get(input) is some(cell) and result.has(cell.value)
  }

  claim every value, tally in result {
    tally.counts(cases, input, value) and is_first(tally.first, cases, input, value)
  }

  claim result.values().sum(tally => tally.cases) == cases.size
  claim result.values().sum(tally => tally.disagreeing)
    == cases.count(case => case.mismatches.size > 0)

  var tallies = Map<Value, Tally>()
  for at, case in cases {
    invariant every each in cases[..at] {
      each.pair.inputs.get(input) is some(cell) and tallies.has(cell.value)
    }

    invariant every value, tally in tallies { tally.counts(cases[..at], input, value) }
    invariant every value, tally in tallies { is_first(tally.first, cases, input, value) }
    invariant tallies.values().sum(tally => tally.cases) == at
    invariant tallies.values().sum(tally => tally.disagreeing)
      == cases[..at].count(each => each.mismatches.size > 0)

    edit tally = tallies.get_or_insert(case.pair.inputs[input].value, Tally { first: at })
    tally.cases += 1
    if case.outcome() == :disagrees { tally.disagreeing += 1 }
  }

  tallies
}
