// Conditions on a case's inputs: what each means, and how it's worded.
import time
import ./amounts
import ./cells { Cell, Value }
import ./quoting

// A way to put values in order. The last three are parts of a date.
pub type Scale = number | date | month | weekday | day
pub type Relation = equal | not_equal | at_least | at_most

pub type Test = equals(Value) | differs(Value) | on_scale(Scale, Relation, mark: i128)

// `input` is a position among the input fields.
pub data Term { input: Size, test: Test }

// A case has to meet all of the terms, so a condition that has none covers every case.
pub data Condition { terms: List<Term> }

pub spec fn Condition.is_met(self, inputs: [Cell]) -> Bool {
  every term in @terms {
    inputs.get(term.input) is some(cell) and term.test.passes(cell.value)
  }
}

pub fn Condition.covers(self, inputs: [Cell]) -> Bool {
  claim result == @is_met(inputs)

  @terms.all(term => term.holds(inputs))
}

pub fn Term.holds(self, inputs: [Cell]) -> Bool { @test.passes(inputs[@input].value) }

// A value that isn't on a scale, such as a blank, passes none of that scale's tests.
fn Test.passes(self, value: Value) -> Bool {
  match self {
    :equals(other) => value == other
    :differs(other) => value != other
    :on_scale(scale, relation, mark) => scale.point(value) is some(at) and relation.holds(at, mark)
  }
}

pub fn Scale.point(self, value: Value) -> i128? {
  if value is :number(number) and self == :number { return number }
  :date(date) = value else return none
  match self {
    :number => none
    :date => i128(date.day_number())
    :month => i128(date.month)
    :weekday => i128(date.weekday())
    :day => i128(date.day)
  }
}

pub fn Relation.holds(self, point: i128, mark: i128) -> Bool {
  match self {
    :equal => point == mark
    :not_equal => point != mark
    :at_least => point >= mark
    :at_most => point <= mark
  }
}

// `inputs` has the names of the input fields.
pub fn Condition.describe(self, inputs: [Text]) -> Text {
  if @terms.is_empty() { "whatever the inputs" } else { "when {@words(inputs)}" }
}

pub fn Condition.words(self, inputs: [Text]) -> Text {
  @terms.map(term => "{inputs[term.input]} {term.test.describe()}").join(" and ")
}

fn Test.describe(self) -> Text {
  match self {
    :equals(value) => "is {value_text(value)}"
    :differs(value) => "is not {value_text(value)}"
    :on_scale(scale, relation, mark) => wording(scale, relation).replace("#", scale.label(mark))
  }
}

// Undoes `describe`, except for quoted text, whose meaning depends on its input. A whole range, as
// in "is on Monday to Sunday", fits two wordings, but both pass every date.
pub fn Test.read(words: Str) -> Test? {
  if value_after("is not ", words) is some(value) { return :differs(value) }
  if value_after("is ", words) is some(value) { return :equals(value) }
  if value_after("is on ", words) is some(:date(date)) { return :equals(:date(date)) }
  for scale in Scale.all {
    for relation in Relation.all {
      if label_in(words, wording(scale, relation)) is some(label)
          and scale.mark(label) is some(mark) {
        return :on_scale(scale, relation, mark)
      }
    }
  }

  none
}

// Returns what the words have in place of the template's #.
fn label_in(words: Str, template: Str) -> Str? {
  (before, some(after)) = template.cut('#') else panic("every wording has a mark")
  (try words.strip_prefix(before)).strip_suffix(after)
}

table wording(scale: Scale, relation: Relation) -> Str {
  :number  | :equal     => "is #"
  :number  | :not_equal => "is a number other than #"
  :number  | :at_least  => "is at least #"
  :number  | :at_most   => "is at most #"
  :date    | :at_least  => "is on or after #"
  :date    | :at_most   => "is on or before #"
  :month   | :equal     => "is in #"
  :month   | :not_equal => "is in a month other than #"
  :month   | :at_least  => "is in # to December"
  :month   | :at_most   => "is in January to #"
  :weekday | :at_least  => "is on # to Sunday"
  :weekday | :at_most   => "is on Monday to #"
  :day     | :equal     => "is on day # of the month"
  :day     | :not_equal => "is on a day of the month other than #"
  :day     | :at_least  => "is on day # of the month or later"
  :day     | :at_most   => "is on day # of the month or earlier"
  _        | :equal     => "is on #"
  _        | :not_equal => "is on a day other than #"
}

const weekday_names: List<Text> = [
  "Monday", "Tuesday", "Wednesday", "Thursday", "Friday", "Saturday", "Sunday",
]

fn Scale.label(self, mark: i128) -> Text {
  match self {
    :number => amounts.plain(mark)
    :date => "{time.Date.from_day_number(Int(mark))}"
    :month => "{time.month_names[Int(mark) - 1]}"
    :weekday => weekday_names[Int(mark) - 1]
    :day => "{mark}"
  }
}

fn Scale.mark(self, label: Str) -> i128? {
  match self {
    :number => try amounts.read(label)
    :date => i128((try time.Date.parse(label)).day_number())
    :month => i128((try time.month_names.find_where(name => name == label)) + 1)
    :weekday => i128((try weekday_names.find_where(name => name == label)) + 1)
    :day => if label.parse_digits(10) is some(day) and 1 <= day <= 31 { i128(day) } else { none }
  }
}

// Text is quoted, so that a value such as "blank" or "a and b" can't pass for the wording.
fn value_text(value: Value) -> Text {
  match value {
    :blank => "blank"
    :number(number) => amounts.plain(number)
    :date(date) => "{date}"
    :text(text) => quoting.quoted(text)
  }
}

fn value_after(prefix: Str, words: Str) -> Value? {
  text = try words.strip_prefix(prefix)
  if text == "blank" { return :blank }
  if amounts.read(text) is some(number) { return :number(number) }
  :date(try time.Date.parse(text))
}
