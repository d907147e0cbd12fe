// What every step of the search works with: candidate conditions, and the pool of cases on which
// they're counted, scored and tidied.
import ./conditions { Relation }
import ./evidence { Role, Tally, gain }
import ./features { Feature }
import ./groups { Group }
import ./limits { Limits }
import ./study { Case, Study }

// A term, by the position of its feature and one of that feature's levels.
pub data Cut { feature: Size, relation: Relation, level: Size }

// The score is the gain less the price of the cuts.
pub data Candidate { cuts: List<Cut>, tally: Tally, score: F64 }

// How many of a condition's cases have a mismatch, from best to worst. A sharp one is taken before
// any other, so that two faults come out as two patterns, and not as the little that they share. A
// patchy one isn't stated.
pub type Grade = sharp | broad | patchy

// The cases that have one of a feature's levels.
pub data Entry { level: Size, tally: Tally }

// The cases as the search for one group sees them.
pub type Pool {
  pub readonly features: [Feature],
  pub readonly input_count: Size,
  pub readonly limits: Limits,
  roles: List<Role>,          // by case
  open: List<Size>,           // the cases that still count for or against a condition
  pub readonly whole: Tally,  // of the open cases
}

pub fn Pool.of(compared: Study, all_features: [Feature], group: Group, limits: Limits) -> Pool {
  field = group.symptom.field()
  var roles: List<Role> = compared.cases.map(case => {
    if case.mismatches.any(mismatch => mismatch.field == field) { :other } else { :clean }
  })

  for mismatch in group.mismatches { roles[mismatch.case] = :target }

  // A case that lacks a result says nothing about a field, either way.
  var open = List<Size>()
  for at, case in compared.cases {
    if field is none or is_answered(case) { open.push(at) }
  }

  whole = tally_of(roles, open)
  Pool { features: all_features, input_count: compared.inputs.size, limits, roles, open, whole }
}

fn is_answered(case: Case) -> Bool { case.pair.before is not none and case.pair.after is not none }

fn tally_of(roles: [Role], cases: [Size]) -> Tally {
  var tally = Tally {}
  for case in cases { tally.add(roles[case]) }
  tally
}

// Returns a pool of just the cases that `outer` covers.
pub fn Pool.within(self, outer: Candidate) -> Pool {
  Pool { ..self, open: @covered(outer.cuts), whole: outer.tally }
}

// Explained cases stop counting, so that a later condition can't take credit for them.
pub fn Pool.set_aside(edit self, found: Candidate) {
  @open = @open.filter(case => @roles[case] != :target or not @passes(case, found.cuts))
  @whole = tally_of(@roles, @open)
}

fn Pool.passes(self, case: Size, cuts: [Cut]) -> Bool {
  cuts.all(cut => @features[cut.feature].passes(case, cut.relation, cut.level))
}

pub fn Pool.covered(self, cuts: [Cut]) -> List<Size> { @open.filter(case => @passes(case, cuts)) }

pub fn Pool.candidate(self, take cuts: List<Cut>, tally: Tally) -> Candidate {
  var score = gain(tally, @whole)
  for cut in cuts { score -= @price(cut) }
  Candidate { cuts, tally, score }
}

// The condition that has no cuts.
pub fn Pool.everything(self) -> Candidate { @candidate([], @whole) }

pub fn Pool.counted(self, cuts: [Cut]) -> Candidate {
  @candidate(cuts, tally_of(@roles, @covered(cuts)))
}

// Where two terms fit equally well, the plainer one costs less.
fn Pool.price(self, cut: Cut) -> F64 {
  weight = match cut.relation {
    :equal => 1
    :at_least | :at_most => 2
    :not_equal => 3
  }

  evidence.price(@input_count * @features[cut.feature].level_count() * weight)
}

pub fn Pool.grade(self, candidate: Candidate) -> Grade {
  if not candidate.tally.mismatches_reach(@limits.min_share) { return :patchy }
  if candidate.tally.is_sharp() { :sharp } else { :broad }
}

// The lowest is the best.
pub fn Pool.rank(self, candidate: Candidate) -> (Int, F64) {
  (Int(@grade(candidate)), -candidate.score)
}

pub fn Pool.is_beyond_chance(self, candidate: Candidate) -> Bool {
  tally = candidate.tally
  if candidate.cuts.is_empty() {
    return tally.is_sharp() and tally.targets * 2 > tally.cases()
  }

  candidate.score > evidence.margin(tally, @whole) and tally.targets >= @limits.min_cases
}

// Returns an entry for each level that the cases have, in order. It leaves out the cases that are
// off the feature's scale.
pub fn Pool.histogram(self, feature: Feature, cases: [Size]) -> List<Entry> {
  var entries = List<Entry>()
  if cases.size < feature.level_count() / 8 {
    // It's quicker to sort a few cases than to make room for every level.
    for alike in cases
        .sorted_by(case => feature.levels[case])
        .chunks_by(case => feature.levels[case]) {
      entries.push(Entry { level: feature.levels[alike[0]], tally: tally_of(@roles, alike) })
    }
  } else {
    entries = List.filled_by(feature.level_count() + 1, level => Entry { level, tally: Tally {} })
    for case in cases { entries[feature.levels[case]].tally.add(@roles[case]) }
  }

  entries.retain(entry => entry.level < feature.level_count() and entry.tally.cases() > 0)
  entries
}

pub fn total_of(entries: [Entry]) -> Tally {
  var sum = Tally {}
  for entry in entries { sum = sum.plus(entry.tally) }
  sum
}

// Returns the level whose cut gains the most, and the tally of the cases that pass it. Even one
// that gains nothing may be worth trying, since a fault may show only in two inputs together.
pub fn Pool.best_level(self, by_level: [Entry], relation: Relation) -> (Size, Tally)? {
  total = total_of(by_level)
  var best: (Size, Tally)? = none, best_gain = 0.0, below = Tally {}, last_weighed = Tally {}
  for entry in by_level {
    (level, here) = (entry.level, entry.tally)
    passing = match relation {
      :equal => here
      :not_equal => total.minus(here)
      :at_least => total.minus(below)
      :at_most => below.plus(here)
    }

    below = below.plus(here)

    // A threshold is always a target's own value, and only other cases are worth excluding.
    is_relevant = if relation == :not_equal {
      here.cases() > here.targets
    } else {
      here.targets > 0
    }

    if not is_relevant or passing.targets < @limits.min_cases { continue }

    // In a field whose values are all different, most levels give the same tally.
    if passing == last_weighed { continue }
    last_weighed = passing
    gained = gain(passing, @whole)
    if best is none or gained > best_gain { (best, best_gain) = ((level, passing), gained) }
  }

  best
}

// A cut was chosen before the later ones were known. So this fits each threshold again beside the
// other cuts, and then prunes them.
pub fn Pool.tidied(self, candidate: Candidate) -> Candidate {
  var cuts = candidate.cuts
  for at in 0..cuts.size {
    if cuts[at].relation is :equal | :not_equal { continue }
    by_level = @histogram(@features[cuts[at].feature], @covered(without(cuts, at)))
    if @best_level(by_level, cuts[at].relation) is some((level, _)) { cuts[at].level = level }
  }

  @pruned(cuts)
}

// Drops each of `cuts` that doesn't gain its price beside the others. The `paid` ones have earned
// their place in some other way, so they're added without that test.
pub fn Pool.pruned(self, cuts: [Cut], paid: [Cut] = []) -> Candidate {
  var found = @counted(cuts + paid), at = 0
  while at < found.cuts.size - paid.size {
    wider = @counted(without(found.cuts, at))
    needed = @price(found.cuts[at]) + evidence.margin(found.tally, wider.tally)
    if gain(found.tally, wider.tally) > needed { at += 1 } else { (found, at) = (wider, 0) }
  }

  found
}

pub fn without(cuts: [Cut], at: Size) -> List<Cut> {
  var rest = copy cuts
  _ = rest.remove(at)
  rest
}
