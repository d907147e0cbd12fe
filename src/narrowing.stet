// Looks inside a condition that's only true of some of its cases. It may take in a plainer fault,
// which stands out among those cases though it didn't among them all.
import ./beam
import ./candidates { Candidate, Grade, Pool }
import ./evidence
import ./tables

pub type Fault =
  | single(Candidate)
  | per_value(List<Candidate>)  // a table's wrong values, if there are several

pub fn Fault.conditions(self) -> List<Candidate> {
  match self {
    :single(condition) => [condition]
    :per_value(conditions) => conditions
  }
}

pub fn plainest(pool: Pool, found: Candidate) -> Fault {
  plainer_than(pool, found) else :single(found)
}

// Returns none if `outer` is best left as it is.
pub fn plainer_than(pool: Pool, outer: Candidate) -> Fault? {
  values = if outer.tally.clean > 0 { tables.wrong_values(pool, outer) } else { List<Candidate>() }
  if values.is_empty() and pool.grade(outer) == :sharp { return none }

  // One condition, such as a range, is plainer than the values that it takes in.
  if best_within(pool, outer) is some(inner)
      and values.all(value => value.tally.targets < inner.tally.targets) {
    fault: Fault = if inner.tally.clean < outer.tally.clean {
      plainest(pool, inner)
    } else {
      :single(inner)
    }

    if fault.conditions().all(each => replaces(pool.grade(each), pool.grade(outer))) {
      // Each step inward may also drop cuts, so two of them can lead back to the start.
      return if fault == :single(outer) { none } else { fault }
    }
  }

  match values {
    [] => none
    [only] => :single(only)
    else => :per_value(values)
  }
}

table replaces(inner: Grade, outer: Grade) -> Bool {
  :sharp | _       => true
  :broad | :patchy => true
  _      | _       => false
}

fn best_within(pool: Pool, outer: Candidate) -> Candidate? {
  for finalist in beam.finalists(pool.within(outer)) {
    // It takes firm evidence to narrow a condition that could be stated as it is.
    if pool.grade(outer) != :patchy and finalist.score <= evidence.full_margin { continue }

    // The fault may need the outer cuts too, though they tell nothing apart inside.
    joined = pool.pruned(outer.cuts[..] + finalist.cuts)
    inner = if joined.cuts.size <= pool.limits.max_terms {
      joined
    } else {
      pool.counted(finalist.cuts)
    }

    if pool.is_beyond_chance(inner) and inner.tally.is_denser_than(outer.tally) { return inner }
  }

  none
}
