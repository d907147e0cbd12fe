// The inputs in the form that the search reads. A feature is one view of an input field, such as
// its value or its month, with a small number for each case in place of the cell.
import ./cells { Value }
import ./conditions { Relation, Scale, Term, Test }
import ./study { Study }

// What the codes stand for. A scale's marks are in rising order.
type Legend = values(List<Value>) | marks(Scale, List<i128>)

pub type Feature {
  pub readonly input: Size,
  legend: Legend,
  pub readonly codes: List<Size>,  // by case, with `code_count()` for one that's off the scale
}

// Leaves out any feature that has fewer than two codes, since it says nothing new.
pub fn of(compared: Study) -> List<Feature> {
  var features = List<Feature>()
  for input in 0..compared.inputs.size {
    values = compared.cases.map(case => case.pair.inputs[input].value)
    features.push(by_value(input, values))
    for scale in Scale.all { features.push(by_scale(input, values, scale)) }
    features.retain(feature => feature.code_count() >= 2)
  }

  features
}

fn by_value(input: Size, values: [Value]) -> Feature {
  (distinct, codes) = numbered(values)
  Feature { input, legend: :values(distinct), codes }
}

// Returns the distinct values, and where each of `values` is among them.
pub fn numbered(values: [Value]) -> (List<Value>, List<Size>) {
  var seen = Map<Value, Size>(), codes = List<Size>()
  for value in values {
    next_code = seen.size
    codes.push(seen.get_or_insert(value, next_code))
  }

  (seen.keys(), codes)
}

fn by_scale(input: Size, values: [Value], scale: Scale) -> Feature {
  var marks = values.filter_map(value => scale.point(value)).sorted()
  marks.dedup()
  codes: List<Size> = values.map(value => {
    point = scale.point(value) else return marks.size
    marks.partition_point(mark => mark < point)
  })

  Feature { input, legend: :marks(scale, marks), codes }
}

pub fn Feature.code_count(self) -> Size {
  match @legend {
    :values(values) => values.size
    :marks(_, marks) => marks.size
  }
}

// A number or a date is tested for equality by its value, so its scale doesn't repeat that.
pub fn Feature.relations(self) -> List<Relation> {
  match @legend {
    :values(_) => [:equal, :not_equal]
    :marks(:number | :date, _) => [:at_least, :at_most]
    :marks(:month | :weekday | :day, _) => [:equal, :not_equal, :at_least, :at_most]
  }
}

pub fn Feature.passes(self, case: Size, relation: Relation, code: Size) -> Bool {
  @codes[case] < @code_count() and relation.holds(@codes[case], code)
}

// Returns the term that holds for just the cases that pass.
pub fn Feature.term(self, relation: Relation, code: Size) -> Term {
  test: Test = match @legend {
    :values(values) if relation == :equal => :equals(values[code])
    :values(values) => :differs(values[code])
    :marks(scale, marks) => :on_scale(scale, relation, marks[code])
  }

  Term { input: @input, test }
}
