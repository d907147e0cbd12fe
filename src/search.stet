// Searches for short conditions that describe each group. It's a beam search, which adds one term
// at a time to the most promising conditions, so it can miss one. It only proposes: findings.stet
// does the counting and assigning that's reported.
import parallel
import ./conditions { Condition, Relation }
import ./evidence { Role, Tally, gain }
import ./features { Feature }
import ./findings { Proposal }
import ./groups { Group, Mismatch }
import ./study { Case, Study }
import ./tables { Entry }

pub type Count = Int where it >= 1
pub type Percent = Int where 1 <= it <= 100

pub data Limits { max_terms: Count = 3, min_cases: Count = 3, min_share: Percent = 50 }

const beam_width = 12

// With fewer wrong codes than this, there's time to search afresh for each.
const fewest_siblings = 20

pub fn propose(compared: Study, mismatches: [Mismatch], limits: Limits) -> List<Proposal> {
  all_features = features.of(compared)
  var proposals = List<Proposal>()
  for group in groups.gather(mismatches) {
    var search = Search.of(compared, all_features, group, limits)
    for found in search.run() {
      terms = found.cuts.map(cut => all_features[cut.feature].term(cut.relation, cut.level))
      condition = Condition { terms: terms.sorted_by(term => term.input) }
      proposals.push(Proposal { symptom: group.symptom, condition })
    }
  }

  proposals
}

// A term, by the position of its feature and one of that feature's levels.
data Cut { feature: Size, relation: Relation, level: Size }

// The score is the gain less the price of the cuts.
data Candidate { cuts: List<Cut>, tally: Tally, score: F64 }

// How many of a condition's cases have a mismatch, from best to worst. A sharp one is taken before
// any other, so that two faults come out as two patterns, and not as the little that they share. A
// patchy one isn't stated.
type Grade = sharp | broad | patchy

type Search {
  features: [Feature],
  input_count: Size,
  limits: Limits,
  roles: List<Role>,  // by case
  open: List<Size>,   // the cases that still count for or against a condition
  whole: Tally,       // of the open cases
}

fn Search.of(compared: Study, all_features: [Feature], group: Group, limits: Limits) -> Search {
  field = group.symptom.field()
  var roles: List<Role> = compared.cases.map(case => {
    if case.mismatches.any(mismatch => mismatch.field == field) { :other } else { :clean }
  })

  for mismatch in group.mismatches { roles[mismatch.case] = :target }

  // A case that lacks a result says nothing about a field, either way.
  var open = List<Size>()
  for at, case in compared.cases {
    if field is none or is_answered(case) { open.push(at) }
  }

  whole = tally_of(roles, open)
  Search { features: all_features, input_count: compared.inputs.size, limits, roles, open, whole }
}

fn is_answered(case: Case) -> Bool { case.pair.before is not none and case.pair.after is not none }

fn tally_of(roles: [Role], cases: [Size]) -> Tally {
  var tally = Tally {}
  for case in cases { tally.add(roles[case]) }
  tally
}

// Takes the best condition for a group, and searches again for the mismatches that it leaves. A
// condition that's too patchy to state is set aside all the same, or it would hide smaller faults.
fn Search.run(edit self) -> List<Candidate> {
  var stated = List<Candidate>()
  loop {
    faults = @next()
    if faults.is_empty() { return stated }
    for found in faults { @set_aside(found) }
    stated.append(faults.filter(found => @grade(found) != :patchy))
  }
}

// Explained cases stop counting, so that a later condition can't take credit for them.
fn Search.set_aside(edit self, found: Candidate) {
  @open = @open.filter(case => @roles[case] != :target or not @passes(case, found.cuts))
  @whole = tally_of(@roles, @open)
}

fn Search.passes(self, case: Size, cuts: [Cut]) -> Bool {
  cuts.all(cut => @features[cut.feature].passes(case, cut.relation, cut.level))
}

fn Search.covered(self, cuts: [Cut]) -> List<Size> { @open.filter(case => @passes(case, cuts)) }

// The best finalist may be just a sliver of a fault that's hidden inside the strongest one.
fn Search.next(self) -> List<Candidate> {
  finalists = @finalists()
  strongest = finalists.min_by(each => -each.score) else return @wrong_entries(@counted([]))
  var best = @refined(finalists[0])
  if strongest != finalists[0] {
    hidden = @refined(strongest)
    if @rank(hidden[0]) < @rank(best[0]) { best = hidden }
  }

  if best.size == 1 { best.append(@siblings(best[0], finalists)) }
  best
}

// A fault in a table would take a whole search for each code. So this returns the conditions that
// those searches would find next: `found` with each other wrong code. No two of them share a case.
fn Search.siblings(self, found: Candidate, finalists: [Candidate]) -> List<Candidate> {
  for at, cut in found.cuts {
    if cut.relation != :equal { continue }
    drafts = @with_other_levels(found.cuts, at, finalists)
    if drafts.size < fewest_siblings { continue }
    return parallel
      .map(drafts, draft => @settled(draft, draft.cuts[at]))
      .filter_map(each => each)
      .sorted_by(each => @rank(each))
  }

  []
}

// Tries each other level in the cut `at`. It leaves those that a finalist across several levels
// outranks, since that should have the first turn at their cases.
fn Search.with_other_levels(
  self,
  cuts: [Cut],
  at: Size,
  finalists: [Candidate],
) -> List<Candidate> {
  feature = @features[cuts[at].feature]
  rival = finalists.first_where(each => @histogram(feature, @covered(each.cuts)).size != 1)
  @histogram(feature, @covered(without(cuts, at))).filter_map(entry => {
    var changed = copy cuts
    changed[at].level = entry.level
    draft = @candidate(changed, entry.tally)
    if entry.level == cuts[at].level or not @is_beyond_chance(draft) { return none }
    if rival is some(other) and @rank(other) <= @rank(draft) { none } else { draft }
  })
}

// Tidies the draft. Returns none if a search would drop `cut`, or find better words for its cases.
fn Search.settled(self, draft: Candidate, cut: Cut) -> Candidate? {
  found = @tidied(draft)
  if not found.cuts.has(cut) or not @is_beyond_chance(found) { return none }
  if @rank(@counted([cut])) < @rank(found) or @refined(found) != [found] { none } else { found }
}

// A condition that's only true of some of its cases may take in plainer faults, which stand out
// among those cases. Returns those if there are any, or else just `found`.
fn Search.refined(self, found: Candidate) -> List<Candidate> {
  entries = if found.tally.clean > 0 { @wrong_entries(found) } else { List<Candidate>() }
  if entries.is_empty() and @grade(found) == :sharp { return [found] }

  // One condition, such as a range, is plainer than the entries that it takes in.
  if @best_within(found) is some(inner)
      and entries.all(entry => entry.tally.targets < inner.tally.targets) {
    parts: List<Candidate> = if inner.tally.clean < found.tally.clean {
      @refined(inner)
    } else {
      [inner]
    }

    if parts.all(part => replaces(@grade(part), @grade(found))) { return parts }
  }

  if entries.is_empty() { [found] } else { entries }
}

table replaces(inner: Grade, outer: Grade) -> Bool {
  :sharp | _       => true
  :broad | :patchy => true
  _      | _       => false
}

fn Search.best_within(self, outer: Candidate) -> Candidate? {
  inside = Search { ..self, open: @covered(outer.cuts), whole: outer.tally }
  for finalist in inside.finalists() {
    // It takes firm evidence to narrow a condition that could be stated as it is.
    if @grade(outer) != :patchy and finalist.score <= evidence.full_margin { continue }

    // The fault may need the outer cuts too, though they tell nothing apart inside.
    joined = @pruned(outer.cuts[..] + finalist.cuts)
    inner = if joined.cuts.size <= @limits.max_terms { joined } else { @counted(finalist.cuts) }
    if @is_beyond_chance(inner) and inner.tally.is_denser_than(outer.tally) { return inner }
  }

  none
}

// If one feature decides which of `outer`'s cases are wrong, returns a condition for each of its
// wrong values.
fn Search.wrong_entries(self, outer: Candidate) -> List<Candidate> {
  cases = @covered(outer.cuts)
  var faults = List<(Size, tables.Fault)>()
  for at, feature in @features {
    if not feature.relations().has(:equal) { continue }
    fault = tables.fault_in(@histogram(feature, cases), outer.tally, @input_count) else continue
    faults.push((at, fault))
  }

  (feature, fault) = faults.min_by(each => -each.1.score) else return []

  // A sharp condition is only worth splitting if it blames values that couldn't be a pattern.
  if @grade(outer) == :sharp and fault.rest.mismatches_reach(@limits.min_share) { return [] }
  entries = fault.wrong.filter(entry => entry.tally.targets >= @limits.min_cases)
  found = parallel.map(entries, entry => {
    @pruned(outer.cuts + [Cut { feature, relation: :equal, level: entry.level }], kept: 1)
  })

  found.filter(each => each.cuts.size <= @limits.max_terms and @grade(each) != :patchy)
}

fn Search.grade(self, candidate: Candidate) -> Grade {
  if not candidate.tally.mismatches_reach(@limits.min_share) { return :patchy }
  if candidate.tally.is_sharp() { :sharp } else { :broad }
}

// The lowest is the best.
fn Search.rank(self, candidate: Candidate) -> (Int, F64) {
  (Int(@grade(candidate)), -candidate.score)
}

// Returns the conditions that are beyond chance, with the best first.
fn Search.finalists(self) -> List<Candidate> {
  if @whole.targets < @limits.min_cases { return [] }
  everything = @candidate([], @whole)
  var beam: List<Candidate> = [everything], finalists: List<Candidate> = [everything]
  for _ in 0..@limits.max_terms {
    beam = @most_promising(parallel.map(beam, parent => @extensions(parent)).join([]))
    if beam.is_empty() { break }
    finalists.append(parallel.map(beam, candidate => @tidied(candidate)))
  }

  finalists.retain(candidate => @is_beyond_chance(candidate))
  finalists.sorted_by(candidate => @rank(candidate))
}

fn Search.is_beyond_chance(self, candidate: Candidate) -> Bool {
  tally = candidate.tally
  if candidate.cuts.is_empty() {
    return tally.is_sharp() and tally.targets * 2 > tally.cases()
  }

  candidate.score > evidence.margin(tally, @whole) and tally.targets >= @limits.min_cases
}

// Keeps the best candidates, and as many of the best sharp ones. Two that have the same tally are
// nearly always one set of cases in different words, so only the better is kept. But in a test plan
// that tries every combination, first cuts on different inputs tie, and any may be the one to
// extend.
fn Search.most_promising(self, take candidates: List<Candidate>) -> List<Candidate> {
  candidates.sort_by(candidate => -candidate.score)
  var kept = List<Candidate>(), seen = Set<(Tally, Size?)>()
  for candidate in take candidates {
    room = if candidate.tally.is_sharp() { 2 * beam_width } else { beam_width }
    sole_input: Size? = if candidate.cuts is [cut] { @features[cut.feature].input } else { none }
    if kept.size < room and seen.add((candidate.tally, sole_input)) { kept.push(candidate) }
  }

  kept
}

fn Search.candidate(self, take cuts: List<Cut>, tally: Tally) -> Candidate {
  var score = gain(tally, @whole)
  for cut in cuts { score -= @price(cut) }
  Candidate { cuts, tally, score }
}

fn Search.counted(self, cuts: [Cut]) -> Candidate {
  @candidate(cuts, tally_of(@roles, @covered(cuts)))
}

// Where two terms fit equally well, the plainer one costs less.
fn Search.price(self, cut: Cut) -> F64 {
  weight = match cut.relation {
    :equal => 1
    :at_least | :at_most => 2
    :not_equal => 3
  }

  evidence.price(@input_count * @features[cut.feature].level_count() * weight)
}

// Returns the parent with one more cut, for each feature and relation.
fn Search.extensions(self, parent: Candidate) -> List<Candidate> {
  var found = List<Candidate>()
  if parent.tally.targets == parent.tally.cases() { return found }
  cases = @covered(parent.cuts)
  for at, feature in @features {
    by_level = @histogram(feature, cases)
    for relation in feature.relations() {
      (level, tally) = @best_level(by_level, relation) else continue
      if tally != parent.tally {
        found.push(@candidate(parent.cuts + [Cut { feature: at, relation, level }], tally))
      }
    }
  }

  found
}

// Returns an entry for each level that the cases have, in order. It leaves out the cases that are
// off the feature's scale.
fn Search.histogram(self, feature: Feature, cases: [Size]) -> List<Entry> {
  var entries = List<Entry>()
  if cases.size < feature.level_count() / 8 {
    // It's quicker to sort a few cases than to make room for every level.
    for alike in cases
        .sorted_by(case => feature.levels[case])
        .chunks_by(case => feature.levels[case]) {
      entries.push(Entry { level: feature.levels[alike[0]], tally: tally_of(@roles, alike) })
    }
  } else {
    entries = List.filled_by(feature.level_count() + 1, level => Entry { level, tally: Tally {} })
    for case in cases { entries[feature.levels[case]].tally.add(@roles[case]) }
  }

  entries.retain(entry => entry.level < feature.level_count() and entry.tally.cases() > 0)
  entries
}

// Returns the level whose cut gains the most, and the tally of the cases that pass it. Even one
// that gains nothing may be worth trying, since a fault may show only in two inputs together.
fn Search.best_level(self, by_level: [Entry], relation: Relation) -> (Size, Tally)? {
  total = tables.total(by_level)
  var best: (Size, Tally)? = none, best_gain = 0.0, below = Tally {}, last_weighed = Tally {}
  for entry in by_level {
    (level, here) = (entry.level, entry.tally)
    passing = match relation {
      :equal => here
      :not_equal => total.minus(here)
      :at_least => total.minus(below)
      :at_most => below.plus(here)
    }

    below = below.plus(here)

    // A threshold is always a target's own value, and only other cases are worth excluding.
    is_relevant = if relation == :not_equal {
      here.cases() > here.targets
    } else {
      here.targets > 0
    }

    if not is_relevant or passing.targets < @limits.min_cases { continue }

    // In a field whose values are all different, most levels give the same tally.
    if passing == last_weighed { continue }
    last_weighed = passing
    gained = gain(passing, @whole)
    if best is none or gained > best_gain { (best, best_gain) = ((level, passing), gained) }
  }

  best
}

// A cut was chosen before the later ones were known. So this fits each threshold again beside the
// other cuts, and then prunes them.
fn Search.tidied(self, candidate: Candidate) -> Candidate {
  var cuts = candidate.cuts
  for at in 0..cuts.size {
    if cuts[at].relation is :equal | :not_equal { continue }
    by_level = @histogram(@features[cuts[at].feature], @covered(without(cuts, at)))
    if @best_level(by_level, cuts[at].relation) is some((level, _)) { cuts[at].level = level }
  }

  @pruned(cuts)
}

// Drops each cut that doesn't gain its price beside the others, except for the last `kept`.
fn Search.pruned(self, cuts: [Cut], kept: Size = 0) -> Candidate {
  var found = @counted(cuts), at = 0
  while at < found.cuts.size - kept {
    wider = @counted(without(found.cuts, at))
    needed = @price(found.cuts[at]) + evidence.margin(found.tally, wider.tally)
    if gain(found.tally, wider.tally) > needed { at += 1 } else { (found, at) = (wider, 0) }
  }

  found
}

fn without(cuts: [Cut], at: Size) -> List<Cut> {
  var rest = copy cuts
  _ = rest.remove(at)
  rest
}
