// Searches for short conditions that describe each group. It only proposes: findings.stet does the
// counting and assigning that's reported.
import parallel
import ./beam
import ./candidates { Candidate, Cut, Grade, Pool, without }
import ./conditions { Condition }
import ./evidence
import ./features
import ./findings { Proposal }
import ./groups { Mismatch }
import ./limits { Limits }
import ./study { Study }
import ./tables

// With fewer wrong codes than this, there's time to search afresh for each.
const fewest_siblings = 20

pub fn propose(compared: Study, mismatches: [Mismatch], limits: Limits) -> List<Proposal> {
  all_features = features.of(compared)
  var proposals = List<Proposal>()
  for group in groups.gather(mismatches) {
    var pool = Pool.of(compared, all_features, group, limits)
    for found in run(edit pool) {
      terms = found.cuts.map(cut => all_features[cut.feature].term(cut.relation, cut.level))
      condition = Condition { terms: terms.sorted_by(term => term.input) }
      proposals.push(Proposal { symptom: group.symptom, condition })
    }
  }

  proposals
}

// Takes the best condition for a group, and searches again for the mismatches that it leaves. A
// condition that's too patchy to state is set aside all the same, or it would hide smaller faults.
fn run(edit pool: Pool) -> List<Candidate> {
  var stated = List<Candidate>()
  loop {
    faults = next(pool)
    if faults.is_empty() { return stated }
    for found in faults { pool.set_aside(found) }
    stated.append(faults.filter(found => pool.grade(found) != :patchy))
  }
}

// The best finalist may be just a sliver of a fault that's hidden inside the strongest one.
fn next(pool: Pool) -> List<Candidate> {
  finalists = beam.finalists(pool)
  strongest =
    finalists.min_by(each => -each.score) else return wrong_entries(pool, pool.counted([]))
  var best = refined(pool, finalists[0])
  if strongest != finalists[0] {
    hidden = refined(pool, strongest)
    if pool.rank(hidden[0]) < pool.rank(best[0]) { best = hidden }
  }

  if best.size == 1 { best.append(siblings(pool, best[0], finalists)) }
  best
}

// A fault in a table would take a whole search for each code. So this returns the conditions that
// those searches would find next: `found` with each other wrong code. No two of them share a case.
fn siblings(pool: Pool, found: Candidate, finalists: [Candidate]) -> List<Candidate> {
  for at, cut in found.cuts {
    if cut.relation != :equal { continue }
    drafts = with_other_levels(pool, found.cuts, at, finalists)
    if drafts.size < fewest_siblings { continue }
    return parallel
      .map(drafts, draft => settled(pool, draft, draft.cuts[at]))
      .filter_map(each => each)
      .sorted_by(each => pool.rank(each))
  }

  []
}

// Tries each other level in the cut `at`. It leaves those that a finalist across several levels
// outranks, since that should have the first turn at their cases.
fn with_other_levels(pool: Pool, cuts: [Cut], at: Size, finalists: [Candidate]) -> List<Candidate> {
  feature = pool.features[cuts[at].feature]
  rival = finalists.first_where(each => pool.histogram(feature, pool.covered(each.cuts)).size != 1)
  pool.histogram(feature, pool.covered(without(cuts, at))).filter_map(entry => {
    var changed = copy cuts
    changed[at].level = entry.level
    draft = pool.candidate(changed, entry.tally)
    if entry.level == cuts[at].level or not pool.is_beyond_chance(draft) { return none }
    if rival is some(other) and pool.rank(other) <= pool.rank(draft) { none } else { draft }
  })
}

// Tidies the draft. Returns none if a search would drop `cut`, or find better words for its cases.
fn settled(pool: Pool, draft: Candidate, cut: Cut) -> Candidate? {
  found = pool.tidied(draft)
  if not found.cuts.has(cut) or not pool.is_beyond_chance(found) { return none }
  if pool.rank(pool.counted([cut])) < pool.rank(found) or refined(pool, found) != [found] {
    none
  } else {
    found
  }
}

// A condition that's only true of some of its cases may take in plainer faults, which stand out
// among those cases. Returns those if there are any, or else just `found`.
fn refined(pool: Pool, found: Candidate) -> List<Candidate> {
  entries = if found.tally.clean > 0 { wrong_entries(pool, found) } else { List<Candidate>() }
  if entries.is_empty() and pool.grade(found) == :sharp { return [found] }

  // One condition, such as a range, is plainer than the entries that it takes in.
  if best_within(pool, found) is some(inner)
      and entries.all(entry => entry.tally.targets < inner.tally.targets) {
    parts: List<Candidate> = if inner.tally.clean < found.tally.clean {
      refined(pool, inner)
    } else {
      [inner]
    }

    if parts.all(part => replaces(pool.grade(part), pool.grade(found))) { return parts }
  }

  if entries.is_empty() { [found] } else { entries }
}

table replaces(inner: Grade, outer: Grade) -> Bool {
  :sharp | _       => true
  :broad | :patchy => true
  _      | _       => false
}

fn best_within(pool: Pool, outer: Candidate) -> Candidate? {
  for finalist in beam.finalists(pool.within(outer)) {
    // It takes firm evidence to narrow a condition that could be stated as it is.
    if pool.grade(outer) != :patchy and finalist.score <= evidence.full_margin { continue }

    // The fault may need the outer cuts too, though they tell nothing apart inside.
    joined = pool.pruned(outer.cuts[..] + finalist.cuts)
    inner = if joined.cuts.size <= pool.limits.max_terms {
      joined
    } else {
      pool.counted(finalist.cuts)
    }

    if pool.is_beyond_chance(inner) and inner.tally.is_denser_than(outer.tally) { return inner }
  }

  none
}

// If one feature decides which of `outer`'s cases are wrong, returns a condition for each of its
// wrong values.
fn wrong_entries(pool: Pool, outer: Candidate) -> List<Candidate> {
  cases = pool.covered(outer.cuts)
  var faults = List<(Size, tables.Fault)>()
  for at, feature in pool.features {
    if not feature.relations().has(:equal) { continue }
    fault =
      tables.fault_in(pool.histogram(feature, cases), outer.tally, pool.input_count) else continue
    faults.push((at, fault))
  }

  (feature, fault) = faults.min_by(each => -each.1.score) else return []

  // A sharp condition is only worth splitting if it blames values that couldn't be a pattern.
  if pool.grade(outer) == :sharp and fault.rest.mismatches_reach(pool.limits.min_share) {
    return []
  }

  entries = fault.wrong.filter(entry => entry.tally.targets >= pool.limits.min_cases)
  found = parallel.map(entries, entry => {
    pool.pruned(outer.cuts + [Cut { feature, relation: :equal, level: entry.level }], kept: 1)
  })

  found.filter(each => each.cuts.size <= pool.limits.max_terms and pool.grade(each) != :patchy)
}
