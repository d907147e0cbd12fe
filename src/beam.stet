// A beam search, which adds one term at a time to the most promising conditions. It doesn't try
// every condition, so it can miss one.
import parallel
import ./candidates { Candidate, Cut, Pool }
import ./evidence { Tally }

const beam_width = 12

// Returns the conditions that are beyond chance, with the best first.
pub fn finalists(pool: Pool) -> List<Candidate> {
  if pool.whole.targets < pool.limits.min_cases { return [] }
  everything = pool.everything()
  var beam: List<Candidate> = [everything], found: List<Candidate> = [everything]
  for _ in 0..pool.limits.max_terms {
    beam = most_promising(pool, parallel.map(beam, parent => extensions(pool, parent)).join([]))
    if beam.is_empty() { break }
    found.append(parallel.map(beam, candidate => pool.tidied(candidate)))
  }

  found.retain(candidate => pool.is_beyond_chance(candidate))
  found.sorted_by(candidate => pool.rank(candidate))
}

// Keeps the best candidates, and as many of the best sharp ones. Two that have the same tally are
// nearly always one set of cases in different words, so only the better is kept. But in a test plan
// that tries every combination, first cuts on different inputs tie, and any may be the one to
// extend.
fn most_promising(pool: Pool, take candidates: List<Candidate>) -> List<Candidate> {
  candidates.sort_by(candidate => -candidate.score)
  var kept = List<Candidate>(), seen = Set<(Tally, Size?)>()
  for candidate in take candidates {
    room = if candidate.tally.is_sharp() { 2 * beam_width } else { beam_width }
    sole_input: Size? = if candidate.cuts is [cut] {
      pool.features[cut.feature].input
    } else {
      none
    }

    if kept.size < room and seen.add((candidate.tally, sole_input)) { kept.push(candidate) }
  }

  kept
}

// Returns the parent with one more cut, for each feature and relation.
fn extensions(pool: Pool, parent: Candidate) -> List<Candidate> {
  var found = List<Candidate>()
  if parent.tally.targets == parent.tally.cases() { return found }
  cases = pool.covered(parent.cuts)
  for at, feature in pool.features {
    by_level = pool.histogram(feature, cases)
    for relation in feature.relations() {
      (level, tally) = pool.best_level(by_level, relation) else continue
      if tally != parent.tally {
        found.push(pool.candidate(parent.cuts + [Cut { feature: at, relation, level }], tally))
      }
    }
  }

  found
}
