// The inputs in the form that the search reads. A feature is one view of an input field, such as
// its value or its month. In place of its cell, each case has a level, which is a small number that
// stands for one value, or for one mark on a scale.
import ./cells { Value }
import ./conditions { Relation, Scale, Term, Test }
import ./study { Study }

// What the levels stand for. A scale's marks are in rising order.
type Legend = values(List<Value>) | marks(Scale, List<i128>)

pub type Feature {
  pub readonly input: Size,
  legend: Legend,
  pub readonly levels: List<Size>,  // by case, with `level_count()` for one that's off the scale
}

// Leaves out any feature that has fewer than two levels, since it says nothing new.
pub fn of(compared: Study) -> List<Feature> {
  var features = List<Feature>()
  for input in 0..compared.inputs.size {
    values = compared.cases.map(case => case.pair.inputs[input].value)
    features.push(by_value(input, values))
    for scale in Scale.all { features.push(by_scale(input, values, scale)) }
    features.retain(feature => feature.level_count() >= 2)
  }

  features
}

fn by_value(input: Size, values: [Value]) -> Feature {
  (distinct, levels) = numbered(values)
  Feature { input, legend: :values(distinct), levels }
}

// Returns the distinct values, and where each of `values` is among them.
pub fn numbered(values: [Value]) -> (List<Value>, List<Size>) {
  var seen = Map<Value, Size>(), levels = List<Size>()
  for value in values {
    next_level = seen.size
    levels.push(seen.get_or_insert(value, next_level))
  }

  (seen.keys(), levels)
}

fn by_scale(input: Size, values: [Value], scale: Scale) -> Feature {
  var marks = values.filter_map(value => scale.point(value)).sorted()
  marks.dedup()
  levels: List<Size> = values.map(value => {
    point = scale.point(value) else return marks.size
    marks.partition_point(mark => mark < point)
  })

  Feature { input, legend: :marks(scale, marks), levels }
}

pub fn Feature.level_count(self) -> Size {
  match @legend {
    :values(values) => values.size
    :marks(_, marks) => marks.size
  }
}

// A number or a date is tested for equality by its value, so its scale doesn't repeat that.
pub fn Feature.relations(self) -> List<Relation> {
  match @legend {
    :values(_) => [:equal, :not_equal]
    :marks(:number | :date, _) => [:at_least, :at_most]
    :marks(:month | :weekday | :day, _) => [:equal, :not_equal, :at_least, :at_most]
  }
}

pub fn Feature.passes(self, case: Size, relation: Relation, level: Size) -> Bool {
  @levels[case] < @level_count() and relation.holds(@levels[case], level)
}

// Returns the term that holds for just the cases that pass.
pub fn Feature.term(self, relation: Relation, level: Size) -> Term {
  test: Test = match @legend {
    :values(values) if relation == :equal => :equals(values[level])
    :values(values) => :differs(values[level])
    :marks(scale, marks) => :on_scale(scale, relation, marks[level])
  }

  Term { input: @input, test }
}
