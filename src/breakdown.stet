// Breaks the results down by the values of one input.
import ./cells { Value }
import ./groups { Mismatch }
import ./study { Study }

// The cases that share a value. `first` is the position of the earliest in the study.
pub data Row { first: Size, cases: Int, disagreeing: Int, mismatches: List<Mismatch> }

// Returns a row for each value, most disagreeing first. `input` is a position among the inputs.
pub fn by_input(compared: Study, mismatches: [Mismatch], input: Size) -> List<Row> {
  all_cases: List<Size> = List.filled_by(compared.cases.size, at => at)
  cases_by_value = all_cases.group_by(at => value_at(compared, input, at))
  mismatches_by_value = mismatches.group_by(each => value_at(compared, input, each.case))
  rows = cases_by_value.map((value, members) => Row {
    first: members[0],
    cases: members.size,
    disagreeing: members.count(at => compared.cases[at].outcome() == :disagrees),
    mismatches: mismatches_by_value.get(value) else [],
  })

  rows.sorted_by(row => (-row.disagreeing, row.first))
}

fn value_at(compared: Study, input: Size, case: Size) -> Value {
  compared.cases[case].pair.inputs[input].value
}
