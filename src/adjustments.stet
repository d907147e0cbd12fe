// An approval's amount: how it's read and worded, and what it comes to in a case.
import ./amounts { Amount, Number, cent }
import ./cells { Cell, Value }
import ./choices { Choices }
import ./quoting { quoted }
import ./refusals { BadInput }

// A percentage or a rate has at most four places, so it's kept as a count of ten-thousandths.
const factor_step: Amount = cent / 100
pub type Factor = i128 where -10_000_000_000_000_000 < it < 10_000_000_000_000_000

// `input` is a position among the input fields.
pub type Adjustment = fixed(Amount) | percent(Factor) | rate(Factor, input: Size)

// The text states just this. A percentage takes only the plain form.
pub spec fn Adjustment.is_read_from(self, text: Str, inputs: [Text], chosen: Choices) -> Bool {
  opaque
  match self {
    :fixed(amount) => chosen.format.reads_as(text, amount)
    :percent(factor) => {
      text.strip_suffix("%") is some(share)
        and amounts.read(share) returns _
        and amounts.read(share) is some(number)
        and number == factor * factor_step
    }
    :rate(factor, input) => {
      text.cut_text(" per ") is (rate, some(name))
        and inputs.get(input) is some(named)
        and named == name
        and chosen.format.number(rate) returns _
        and chosen.format.number(rate) is some(number)
        and number == factor * factor_step
    }
  }
}

// `inputs` has the names of the input fields.
pub fn read(text: Str, inputs: [Text], chosen: Choices) -> Adjustment {
  claim if succeeds { result.is_read_from(text, inputs, chosen) }

  if text.cut_text(" per ") is (rate, some(name)) {
    factor = factor_of(chosen.format.number(rate) else fail unreadable(text), text)
    input = inputs.find_where(each => each == name)
      else fail refusal(text, "must name an input that isn't ignored")
    if chosen.text.has(inputs[input]) { fail refusal(text, "names a --text input") }
    return :rate(factor, input)
  }

  if text.strip_suffix("%") is some(share) {
    return :percent(factor_of(amounts.read(share) else fail unreadable(text), text))
  }

  :fixed(chosen.format.number(text) else fail unreadable(text))
}

fn factor_of(number: Number, text: Str) -> Factor {
  claim succeeds == (number % factor_step == 0)
  claim if succeeds { result * factor_step == number }

  if number % factor_step != 0 { fail refusal(text, "needs over four decimal places") }
  number / factor_step
}

fn unreadable(text: Str) -> BadInput {
  refusal(text, "must be a number, such as +5 or -0.01, or be like +3.5% or +15 per sites")
}

fn refusal(text: Str, complaint: Str) -> BadInput {
  BadInput { message: "the amount {quoted(text)} {complaint}" }
}

pub fn Adjustment.describe(self, inputs: [Text]) -> Text {
  match self {
    :fixed(amount) => amounts.signed(amount)
    :percent(factor) => {
      "{if factor > 0 { "+" } else { "" }}{amounts.plain(factor * factor_step)}%"
    }
    :rate(factor, input) => "{amounts.signed(factor * factor_step)} per {inputs[input]}"
  }
}

// The change is `exact / scale` to the nearest cent, with halves away from zero.
spec fn is_rounded(change: Int, exact: Int, scale: Int) -> Bool {
  excess = 2 * (change * scale - exact)
  change % cent == 0
    and if exact >= 0 {
      -cent * scale < excess <= cent * scale
    } else {
      -cent * scale <= excess < cent * scale
    }
}

// It comes to exactly this change, for a case with these inputs and this old value.
pub spec fn Adjustment.means(self, change: Amount, inputs: [Cell], was: Value) -> Bool {
  match self {
    :fixed(amount) => change == amount
    :percent(factor) =>
      was is :number(base) and is_rounded(change, max(base, -base) * factor, 100 * 10_000)
    :rate(factor, input) => {
      inputs.get(input) is some(cell)
        and cell.value is :number(count)
        and is_rounded(change, count * factor, 10_000)
    }
  }
}

pub fn Adjustment.comes_to(self, change: Amount, inputs: [Cell], was: Value) -> Bool {
  claim result == @means(change, inputs, was)

  if self is :fixed(amount) { return change == amount }
  @cents(inputs, was) is some(cents) and cents.checked_mul(cent) == change
}

// It applies, and doesn't come to 0.
pub fn Adjustment.asks_for_change(self, inputs: [Cell], was: Value) -> Bool {
  claim every change: Amount {
    if @means(change, inputs, was) { result == (change != 0) }
  }

  if self is :fixed(amount) { return amount != 0 }
  @cents(inputs, was) is some(cents) and cents != 0
}

// Works out a percentage or a rate, if it applies. It's in cents, since it may not fit an Amount.
fn Adjustment.cents(self, inputs: [Cell], was: Value) -> i128? {
  if self is :percent(factor) and was is :number(base) {
    base.abs().mul_div(factor, 100 * 10_000 * cent, :half_up)
  } else if self is :rate(factor, input) and inputs[input].value is :number(count) {
    count.mul_div(factor, 10_000 * cent, :half_up)
  } else {
    none
  }
}
