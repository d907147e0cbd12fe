// Searches for short conditions that describe each group. It's a beam search, which adds one term
// at a time to the most promising conditions, so it can miss one. It only proposes: findings.stet
// does the counting and assigning that's reported.
import parallel
import ./conditions { Condition, Relation }
import ./evidence { Role, Tally, gain }
import ./features { Feature }
import ./findings { Proposal }
import ./groups { Group, Mismatch }
import ./study { Case, Study }

pub type Count = Int where it >= 1
pub type Percent = Int where 1 <= it <= 100

pub data Limits { max_terms: Count = 3, min_cases: Count = 3, min_share: Percent = 50 }

const beam_width = 12

// A condition is sharp if nearly all of its cases have a mismatch. A sharp one is taken before any
// other, so that two faults come out as two patterns, and not as the little that they share.
const sharp_percent = 95

// Takes the best condition for a group, and searches again for the mismatches that it leaves. A
// condition that's too patchy to state is set aside all the same, or it would hide smaller faults.
pub fn propose(compared: Study, mismatches: [Mismatch], limits: Limits) -> List<Proposal> {
  all_features = features.of(compared)
  var proposals = List<Proposal>()
  for group in groups.gather(mismatches) {
    var search = Search.of(compared, all_features, group, limits)
    while search.next() is some(found) {
      search.set_aside(found)
      if search.grade(found) == :patchy { continue }
      terms = found.cuts.map(cut => all_features[cut.feature].term(cut.relation, cut.code))
      condition = Condition { terms: terms.sorted_by(term => term.input) }
      proposals.push(Proposal { symptom: group.symptom, condition })
    }
  }

  proposals
}

// A term, by the position of its feature and one of that feature's codes.
data Cut { feature: Size, relation: Relation, code: Size }

// The score is the gain less the price of the cuts.
data Candidate { cuts: List<Cut>, tally: Tally, score: F64 }

fn Candidate.is_sharp(self) -> Bool { @tally.mismatches_reach(sharp_percent) }

// How many of a condition's cases have a mismatch, from best to worst. A patchy one isn't stated.
type Grade = sharp | broad | patchy

type Search {
  features: [Feature],
  input_count: Size,
  limits: Limits,
  roles: List<Role>,  // by case
  open: List<Size>,   // the cases that still count for or against a condition
  whole: Tally,       // of the open cases
}

fn Search.of(compared: Study, all_features: [Feature], group: Group, limits: Limits) -> Search {
  field = group.symptom.field()
  var roles: List<Role> = compared.cases.map(case => {
    if case.mismatches.any(mismatch => mismatch.field == field) { :other } else { :clean }
  })

  for mismatch in group.mismatches { roles[mismatch.case] = :target }

  // A case that lacks a result says nothing about a field, either way.
  var open = List<Size>()
  for at, case in compared.cases {
    if field is none or is_answered(case) { open.push(at) }
  }

  whole = tally_of(roles, open)
  Search { features: all_features, input_count: compared.inputs.size, limits, roles, open, whole }
}

fn is_answered(case: Case) -> Bool { case.pair.before is not none and case.pair.after is not none }

fn tally_of(roles: [Role], cases: [Size]) -> Tally {
  var tally = Tally {}
  for case in cases { tally.add(roles[case]) }
  tally
}

// Explained cases stop counting, so that a later condition can't take credit for them.
fn Search.set_aside(edit self, found: Candidate) {
  @open = @open.filter(case => @roles[case] != :target or not @passes(case, found.cuts))
  @whole = tally_of(@roles, @open)
}

fn Search.passes(self, case: Size, cuts: [Cut]) -> Bool {
  cuts.all(cut => @features[cut.feature].passes(case, cut.relation, cut.code))
}

fn Search.covered(self, cuts: [Cut]) -> List<Size> { @open.filter(case => @passes(case, cuts)) }

// The best finalist may be just a sliver of a fault that's hidden inside the strongest one.
fn Search.next(self) -> Candidate? {
  finalists = @finalists()
  var leads: List<Candidate> = [try finalists.first()]
  leads.push_unique(try finalists.min_by(candidate => -candidate.score))
  leads.map(lead => @refined(lead)).min_by(candidate => @rank(candidate))
}

// A condition that's only true of some of its cases may take in a plainer fault, which stands out
// among those cases. Returns that fault if there is one, or else `found`.
fn Search.refined(self, take found: Candidate) -> Candidate {
  if @grade(found) == :sharp { return found }
  var inner = @best_within(found) else return found
  if inner.tally.clean < found.tally.clean { inner = @refined(inner) }
  if Int(@grade(inner)) < Int(@grade(found)) { inner } else { found }
}

fn Search.best_within(self, outer: Candidate) -> Candidate? {
  inside = Search { ..self, open: @covered(outer.cuts), whole: outer.tally }
  cuts = try inside.finalists().first()?.cuts

  // The fault may need the outer cuts too, though they tell nothing apart inside.
  joined = @pruned(outer.cuts + cuts)
  inner = if joined.cuts.size <= @limits.max_terms { joined } else { @counted(cuts) }
  if @is_beyond_chance(inner) { inner } else { none }
}

fn Search.grade(self, candidate: Candidate) -> Grade {
  if not candidate.tally.mismatches_reach(@limits.min_share) { return :patchy }
  if candidate.is_sharp() { :sharp } else { :broad }
}

// The lowest is the best.
fn Search.rank(self, candidate: Candidate) -> (Int, F64) {
  (Int(@grade(candidate)), -candidate.score)
}

// Returns the conditions that are beyond chance, with the best first.
fn Search.finalists(self) -> List<Candidate> {
  if @whole.targets < @limits.min_cases { return [] }
  everything = @candidate([], @whole)
  var beam: List<Candidate> = [everything], finalists: List<Candidate> = [everything]
  for _ in 0..@limits.max_terms {
    beam = @most_promising(parallel.map(beam, parent => @extensions(parent)).join([]))
    if beam.is_empty() { break }
    finalists.append(parallel.map(beam, candidate => @tidied(candidate)))
  }

  finalists.retain(candidate => @is_beyond_chance(candidate))
  finalists.sorted_by(candidate => @rank(candidate))
}

fn Search.is_beyond_chance(self, candidate: Candidate) -> Bool {
  tally = candidate.tally
  if candidate.cuts.is_empty() {
    return candidate.is_sharp() and tally.targets * 2 > tally.cases()
  }

  candidate.score > evidence.margin(tally, @whole) and tally.targets >= @limits.min_cases
}

// Keeps the best candidates, and as many of the best sharp ones. Two that have the same tally are
// nearly always one set of cases in different words, so only the better is kept. But in a test plan
// that tries every combination, first cuts on different inputs tie, and any may be the one to
// extend.
fn Search.most_promising(self, take candidates: List<Candidate>) -> List<Candidate> {
  candidates.sort_by(candidate => -candidate.score)
  var kept = List<Candidate>(), seen = Set<(Tally, Size?)>()
  for candidate in take candidates {
    room = if candidate.is_sharp() { 2 * beam_width } else { beam_width }
    sole_input: Size? = if candidate.cuts is [cut] { @features[cut.feature].input } else { none }
    if kept.size < room and seen.add((candidate.tally, sole_input)) { kept.push(candidate) }
  }

  kept
}

fn Search.candidate(self, take cuts: List<Cut>, tally: Tally) -> Candidate {
  var score = gain(tally, @whole)
  for cut in cuts { score -= @price(cut) }
  Candidate { cuts, tally, score }
}

fn Search.counted(self, cuts: [Cut]) -> Candidate {
  @candidate(cuts, tally_of(@roles, @covered(cuts)))
}

// Where two terms fit equally well, the plainer one costs less.
fn Search.price(self, cut: Cut) -> F64 {
  weight = match cut.relation {
    :equal => 1
    :at_least | :at_most => 2
    :not_equal => 3
  }

  evidence.price(@input_count * @features[cut.feature].code_count() * weight)
}

// Returns the parent with one more cut, for each feature and relation.
fn Search.extensions(self, parent: Candidate) -> List<Candidate> {
  var found = List<Candidate>()
  if parent.tally.targets == parent.tally.cases() { return found }
  cases = @covered(parent.cuts)
  for at, feature in @features {
    by_code = @histogram(feature, cases)
    for relation in feature.relations() {
      (code, tally) = @best_code(by_code, relation) else continue
      if tally != parent.tally {
        found.push(@candidate(parent.cuts + [Cut { feature: at, relation, code }], tally))
      }
    }
  }

  found
}

// Returns a tally for each code. It leaves out the cases that are off the feature's scale.
fn Search.histogram(self, feature: Feature, cases: [Size]) -> List<Tally> {
  var by_code = List.filled(feature.code_count() + 1, Tally {})
  for case in cases { by_code[feature.codes[case]].add(@roles[case]) }
  by_code.truncate(feature.code_count())
  by_code
}

// Returns the code whose cut gains the most, and the tally of the cases that pass it. Even one that
// gains nothing may be worth trying, since a fault may show only in two inputs together.
fn Search.best_code(self, by_code: [Tally], relation: Relation) -> (Size, Tally)? {
  var total = Tally {}
  for tally in by_code { total = total.plus(tally) }

  var best: (Size, Tally)? = none, best_gain = 0.0, below = Tally {}, last_weighed = Tally {}
  for code, here in by_code {
    if here.cases() == 0 { continue }
    passing = match relation {
      :equal => here
      :not_equal => total.minus(here)
      :at_least => total.minus(below)
      :at_most => below.plus(here)
    }

    below = below.plus(here)

    // A threshold is always a target's own value, and only other cases are worth excluding.
    is_relevant = if relation == :not_equal {
      here.cases() > here.targets
    } else {
      here.targets > 0
    }

    if not is_relevant or passing.targets < @limits.min_cases { continue }

    // In a field whose values are all different, most codes give the same tally.
    if passing == last_weighed { continue }
    last_weighed = passing
    gained = gain(passing, @whole)
    if best is none or gained > best_gain { (best, best_gain) = ((code, passing), gained) }
  }

  best
}

// A cut was chosen before the later ones were known. So this fits each threshold again beside the
// other cuts, and then prunes them.
fn Search.tidied(self, candidate: Candidate) -> Candidate {
  var cuts = candidate.cuts
  for at in 0..cuts.size {
    if cuts[at].relation is :equal | :not_equal { continue }
    by_code = @histogram(@features[cuts[at].feature], @covered(without(cuts, at)))
    if @best_code(by_code, cuts[at].relation) is some((code, _)) { cuts[at].code = code }
  }

  @pruned(cuts)
}

// Drops each cut that doesn't gain its price beside the others.
fn Search.pruned(self, cuts: [Cut]) -> Candidate {
  var found = @counted(cuts), at = 0
  while at < found.cuts.size {
    wider = @counted(without(found.cuts, at))
    needed = @price(found.cuts[at]) + evidence.margin(found.tally, wider.tally)
    if gain(found.tally, wider.tally) > needed { at += 1 } else { (found, at) = (wider, 0) }
  }

  found
}

fn without(cuts: [Cut], at: Size) -> List<Cut> {
  var rest = copy cuts
  _ = rest.remove(at)
  rest
}
