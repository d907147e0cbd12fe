// Picks a pattern's sample cases, and for each the most similar case that agreed.
import parallel
import ./cells { Value }
import ./conditions { Condition, Scale }
import ./differences { is_agreed }
import ./features
import ./findings { Pattern }
import ./groups { Mismatch }
import ./study { Outcome, Study }

// `similar` is a position in the study.
pub data Sample { mismatch: Mismatch, similar: Size? }

// `eligible` has the positions of the cases that may be shown as similar.
pub type Sampler { compared: read Study, eligible: List<Size>, columns: List<Column> }
  claim every at in @eligible { may_be_shown(@compared, at) }
  claim if @eligible.is_empty() { may_be_shown(@compared, none) }

// A case that differs only as approved stands in if none agrees, as when an approved change touches
// every case.
pub fn Sampler.new(compared: Study) -> Sampler {
  var eligible = positions_of(compared, :agrees)
  if eligible.is_empty() { eligible = positions_of(compared, :approved) }
  columns = parallel.filled_by(compared.inputs.size, input => Column(compared, input))
  Sampler { compared, eligible, columns }
}

fn positions_of(compared: Study, outcome: Outcome) -> List<Size> {
  claim every at in result {
    compared.cases.get(at) is some(case) and case.outcome() == outcome
  }

  claim if result.is_empty() {
    every case in compared.cases { case.outcome() != outcome }
  }

  var positions = List<Size>()
  for at, case in compared.cases {
    if case.outcome() == outcome { positions.push(at) }
  }

  positions
}

// The case really agreed. Only if none did may it be one that differs as approved, and only if
// all of them disagree is there none.
spec fn may_be_shown(compared: Study, similar: Size?) -> Bool {
  at = similar else return every case in compared.cases { case.mismatches.size > 0 }
  shown = compared.cases.get(at) else return false
  shown.mismatches.size == 0
    and (is_agreed(compared.fields, shown.pair)
      or every case in compared.cases { not is_agreed(compared.fields, case.pair) })
}

// Returns at most `wanted` samples, spread evenly through the pattern's mismatches.
pub fn Sampler.pick(self, pattern: Pattern, wanted: Size) -> List<Sample> {
  claim result.size == min(wanted, pattern.mismatches.size)
  claim every sample in result { pattern.mismatches.has(sample.mismatch) }
  claim every sample in result { may_be_shown(@compared, sample.similar) }

  count = min(wanted, pattern.mismatches.size)
  List.filled_by(count, turn => {
    mismatch = pattern.mismatches[turn * pattern.mismatches.size / count]
    held = all_but_one(pattern.proposal.condition, turn)
    Sample { mismatch, similar: @most_similar(mismatch.case, held) }
  })
}

// Each sample frees another of the terms, so that together they show that each term matters.
fn all_but_one(condition: Condition, turn: Size) -> Condition {
  var terms = condition.terms
  if not terms.is_empty() { _ = terms.remove(turn % terms.size) }
  Condition { terms }
}

// Prefers a case that meets more of the `held` terms, and then a nearer one.
fn Sampler.most_similar(self, sample: Size, held: Condition) -> Size? {
  claim may_be_shown(@compared, result)

  var best = try @eligible.first(), best_key = (Int.max_value(), 0.0)
  for at in @eligible {
    // Once a case has met every term, most others are ruled out by an input or two.
    if best_key.0 == 0 and @distance(sample, at, enough: best_key.1) >= best_key.1 { continue }
    unmet = held.terms.count(term => not term.holds(@compared.cases[at].pair.inputs))
    key = (unmet, @distance(sample, at))
    if key < best_key { (best, best_key) = (at, key) }
  }

  best
}

// Each input adds from 0 to 1, until the total is `enough`.
fn Sampler.distance(self, this: Size, that: Size, enough: F64 = F64.infinity()) -> F64 {
  var total = 0.0
  for column in @columns {
    total += column.gap(this, that)
    if total >= enough { break }
  }

  total
}

// One input of every case. Each sample reads all of them, and the cases themselves are too
// scattered in memory for that.
type Column {
  levels: List<Size>,         // by case
  values: List<Value>,        // by level
  spans: List<(Scale, F64)>,  // how far apart its numbers lie, and its dates, if it has any
}

fn Column.new(compared: Study, input: Size) -> Column {
  (values, levels) = features.numbered(compared.cases.map(case => case.pair.inputs[input].value))
  spans = [Scale.number, :date].filter_map(scale => {
    points = values.filter_map(value => scale.point(value))
    (scale, F64((try points.max()) - (try points.min())))
  })

  Column { levels, values, spans }
}

fn Column.gap(self, this: Size, that: Size) -> F64 {
  if @levels[this] == @levels[that] { return 0.0 }
  for (scale, span) in @spans {
    if scale.point(@values[@levels[this]]) is some(a)
        and scale.point(@values[@levels[that]]) is some(b) {
      return F64((a - b).abs()) / span
    }
  }

  1.0
}
