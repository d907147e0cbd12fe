// Searches for short conditions that describe each group. It only proposes: findings.stet does the
// counting and assigning that's reported.
//
// It finds one fault at a time, sets its mismatches aside, and starts again. In each round:
// 1. beam.stet finds the conditions that stand out. If none does, the only hope is a table with so
//    many wrong values that they hide each other, which `tables.wrong_values` looks for.
// 2. narrowing.stet looks inside the best of them, for a narrower condition or for such a table.
// 3. If that leaves a single condition, it may name one of a table's many wrong values. Then
//    `tables.siblings` adds the others, to save a round for each.
import parallel
import ./beam
import ./candidates { Candidate, Pool }
import ./conditions { Condition }
import ./features
import ./findings { Proposal }
import ./groups { Mismatch }
import ./limits { Limits }
import ./narrowing { Fault }
import ./study { Study }
import ./tables

pub fn propose(compared: Study, mismatches: [Mismatch], limits: Limits) -> List<Proposal> {
  all_features = features.of(compared)
  var proposals = List<Proposal>()
  for group in groups.gather(mismatches) {
    var pool = Pool.of(compared, all_features, group, limits)
    for found in all_rounds(edit pool) {
      terms = found.cuts.map(cut => all_features[cut.feature].term(cut.relation, cut.level))
      condition = Condition { terms: terms.sorted_by(term => term.input) }
      proposals.push(Proposal { symptom: group.symptom, condition })
    }
  }

  proposals
}

// A condition that's too patchy to state is set aside all the same, or it would hide smaller
// faults.
fn all_rounds(edit pool: Pool) -> List<Candidate> {
  var stated = List<Candidate>()
  loop {
    found = next_round(pool)
    if found.is_empty() { return stated }
    for each in found { pool.set_aside(each) }
    stated.append(found.filter(each => pool.grade(each) != :patchy))
  }
}

fn next_round(pool: Pool) -> List<Candidate> {
  finalists = beam.finalists(pool)
  fault = best_fault(pool, finalists) else return tables.wrong_values(pool, pool.everything())
  match fault {
    :single(condition) => with_siblings(pool, condition, finalists)
    :per_value(conditions) => conditions
  }
}

// The first finalist may be just a sliver of a fault that's hidden inside the strongest one.
// Returns none if there are no finalists.
fn best_fault(pool: Pool, finalists: [Candidate]) -> Fault? {
  strongest = try finalists.min_by(each => -each.score)
  first = narrowing.plainest(pool, finalists[0])
  if strongest == finalists[0] { return first }
  hidden = narrowing.plainest(pool, strongest)
  if pool.rank(hidden.conditions()[0]) < pool.rank(first.conditions()[0]) { hidden } else { first }
}

// A sibling that has a plainer fault inside it is left for a round of its own.
fn with_siblings(pool: Pool, found: Candidate, finalists: [Candidate]) -> List<Candidate> {
  siblings = tables.siblings(pool, found, finalists)
  kept = parallel.map(siblings, each => {
    if narrowing.plainer_than(pool, each) is none { some(copy each) } else { none }
  })

  [found] + kept.filter_map(each => each)
}
