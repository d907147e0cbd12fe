// Picks a pattern's sample cases, and for each the most similar case that agreed.
import ./cells { Cell }
import ./conditions { Condition, Scale }
import ./differences { is_agreed }
import ./findings { Pattern }
import ./groups { Mismatch }
import ./study { Study }

// `similar` is a position in the study.
pub data Sample { mismatch: Mismatch, similar: Size? }

// `spans` has how far apart each input's values lie on each of the measured scales.
pub type Sampler { compared: read Study, spans: Map<(Size, Scale), i128> }

const measured: [Scale; 2] = [:number, :date]

pub fn Sampler.new(compared: Study) -> Sampler {
  var spans = Map<(Size, Scale), i128>()
  for input in 0..compared.inputs.size {
    for scale in measured {
      points = compared.cases.filter_map(case => scale.point(case.pair.inputs[input].value))
      if points.min() is some(low) and points.max() is some(high) {
        spans[(input, scale)] = high - low
      }
    }
  }

  Sampler { compared, spans }
}

// The case really agreed. Only if none did may it be one that differs as approved, and only if
// all of them disagree is there none.
spec fn may_be_shown(compared: Study, similar: Size?) -> Bool {
  at = similar else return every case in compared.cases { case.mismatches.size > 0 }
  shown = compared.cases.get(at) else return false
  shown.mismatches.size == 0
    and (is_agreed(compared.fields, shown.pair)
      or every case in compared.cases { not is_agreed(compared.fields, case.pair) })
}

// Returns at most `wanted` samples, spread evenly through the pattern's mismatches.
pub fn Sampler.pick(self, pattern: Pattern, wanted: Size) -> List<Sample> {
  claim result.size == min(wanted, pattern.mismatches.size)
  claim every sample in result { pattern.mismatches.has(sample.mismatch) }
  claim every sample in result { may_be_shown(@compared, sample.similar) }

  count = min(wanted, pattern.mismatches.size)
  List.filled_by(count, turn => {
    mismatch = pattern.mismatches[turn * pattern.mismatches.size / count]
    held = all_but_one(pattern.proposal.condition, turn)
    Sample { mismatch, similar: @most_similar(@compared.cases[mismatch.case].pair.inputs, held) }
  })
}

// Each sample frees another of the terms, so that together they show that each term matters.
fn all_but_one(condition: Condition, turn: Size) -> Condition {
  var terms = condition.terms
  if not terms.is_empty() { _ = terms.remove(turn % terms.size) }
  Condition { terms }
}

// Prefers a case that meets more of the `held` terms, and then a nearer one. A case that differs
// only as approved stands in if none agrees, as when an approved change touches every case.
fn Sampler.most_similar(self, inputs: [Cell], held: Condition) -> Size? {
  claim may_be_shown(@compared, result)

  var best: Size? = none, best_key = (true, Int.max_value(), 0.0)
  for at, case in @compared.cases {
    invariant if best is some(chosen) {
      chosen < at
        and @compared.cases[chosen].outcome() == if best_key.0 { :approved } else { :agrees }
    } else {
      best_key.0
        and best_key.1 == Int.max_value()
        and every each in @compared.cases[..at] { each.outcome() == :disagrees }
    }

    if case.outcome() == :disagrees { continue }
    is_stand_in = case.outcome() == :approved
    unmet = held.terms.count(term => not term.holds(case.pair.inputs))
    if (is_stand_in, unmet) > (best_key.0, best_key.1) { continue }
    key = (is_stand_in, unmet, @distance(inputs, case.pair.inputs))
    if best is none or key < best_key { (best, best_key) = (at, key) }
  }

  best
}

// Each input adds from 0 to 1.
fn Sampler.distance(self, these: [Cell], those: [Cell]) -> F64 {
  var total = 0.0
  for input, cell in these {
    if cell.value != those[input].value { total += @gap(input, cell, those[input]) }
  }

  total
}

fn Sampler.gap(self, input: Size, this: Cell, that: Cell) -> F64 {
  for scale in measured {
    if scale.point(this.value) is some(a) and scale.point(that.value) is some(b) {
      span = @spans.get((input, scale)) else panic("both points were measured")
      return F64((a - b).abs()) / F64(span)
    }
  }

  1.0
}
