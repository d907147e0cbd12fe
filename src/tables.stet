// Finds a fault in a table of codes, where some values of an input are wrong and the rest aren't.
// There are two routes, and each gives a condition for every wrong value.
// - The more values are wrong, the less any one stands out, so the beam search may name none of
//   them. `wrong_values` weighs them together.
// - If it has named one, it would go on to name the rest, but at the cost of a whole search for
//   each. `siblings` is a shortcut to those.
import parallel
import ./candidates { Candidate, Cut, Entry, Pool, total_of, without }
import ./evidence { Tally, gain }

// If one feature decides which of `outer`'s cases are wrong, returns a condition for each of its
// wrong values.
pub fn wrong_values(pool: Pool, outer: Candidate) -> List<Candidate> {
  cases = pool.covered(outer.cuts)
  var splits = List<(Size, Split)>()
  for at, feature in pool.features {
    if not feature.relations().has(:equal) { continue }
    split = split_of(pool.histogram(feature, cases), outer.tally, pool.input_count) else continue
    splits.push((at, split))
  }

  (feature, split) = splits.min_by(each => -each.1.score) else return []

  // A sharp condition is only worth splitting if it blames values that couldn't be a pattern.
  if pool.grade(outer) == :sharp and split.rest.mismatches_reach(pool.limits.min_share) {
    return []
  }

  entries = split.wrong.filter(entry => entry.tally.targets >= pool.limits.min_cases)

  // The split has paid for the values together. Weighed alone, each one's cut might be pruned away.
  found = parallel.map(entries, entry => {
    pool.pruned(outer.cuts, paid: [Cut { feature, relation: :equal, level: entry.level }])
  })

  found.filter(each => each.cuts.size <= pool.limits.max_terms and pool.grade(each) != :patchy)
}

// A feature's wrong entries, and the rest. The score is the gain less the price of choosing them.
data Split { wrong: List<Entry>, rest: Tally, score: F64 }

fn is_wrong(entry: Entry) -> Bool { entry.tally.targets > 0 and entry.tally.is_sharp() }

// Returns none if chance could sort the cases of `whole` as well, in one of so many inputs.
fn split_of(entries: [Entry], whole: Tally, input_count: Size) -> Split? {
  var wrong = entries.filter(is_wrong)
  together = total_of(wrong)
  price = evidence.price(input_count) + evidence.subset_price(wrong.size, entries.size)
  score = gain(together, whole) - price
  if score <= evidence.full_margin { return none }

  // Where the rest have errors too, chance may have struck every case of a sound entry.
  rest = whole.minus(together)
  entry_price = evidence.price(entries.size - wrong.size + 1)
  wrong.retain(entry => {
    wider = rest.plus(entry.tally)
    gain(entry.tally, wider) > entry_price + evidence.margin(entry.tally, wider)
  })

  Split { wrong, rest, score }
}

// With fewer wrong values than this, there's time to search afresh for each.
const fewest_siblings = 20

// If `found` names one of a table's many wrong values, returns it with each of the others in that
// place, best first. No two of them share a case.
pub fn siblings(pool: Pool, found: Candidate, finalists: [Candidate]) -> List<Candidate> {
  for at, cut in found.cuts {
    if cut.relation != :equal { continue }
    drafts = draft_siblings(pool, found.cuts, at, finalists)
    if drafts.size < fewest_siblings { continue }
    return parallel
      .map(drafts, draft => tidied_sibling(pool, draft, draft.cuts[at]))
      .filter_map(each => each)
      .sorted_by(each => pool.rank(each))
  }

  []
}

// Tries each other level in the cut `at`. It leaves those that a finalist across several levels
// outranks, since that should have the first turn at their cases.
fn draft_siblings(pool: Pool, cuts: [Cut], at: Size, finalists: [Candidate]) -> List<Candidate> {
  feature = pool.features[cuts[at].feature]
  rival = finalists.first_where(each => pool.histogram(feature, pool.covered(each.cuts)).size != 1)
  pool.histogram(feature, pool.covered(without(cuts, at))).filter_map(entry => {
    var changed = copy cuts
    changed[at].level = entry.level
    draft = pool.candidate(changed, entry.tally)
    if entry.level == cuts[at].level or not pool.is_beyond_chance(draft) { return none }
    if rival is some(other) and pool.rank(other) <= pool.rank(draft) { none } else { draft }
  })
}

// Returns none if a search would drop the cut that names the value, or would prefer it alone.
fn tidied_sibling(pool: Pool, draft: Candidate, value: Cut) -> Candidate? {
  found = pool.tidied(draft)
  if not found.cuts.has(value) or not pool.is_beyond_chance(found) { return none }
  if pool.rank(pool.counted([value])) < pool.rank(found) { none } else { found }
}
