// Groups the mismatches by their symptoms, and adds them up.
import ./amounts { Amount }
import ./differences { Difference }
import ./study { Study }
import ./symptoms { Symptom }

// A narrow symptom gets a group only if it's common: at least this many mismatches have it, and
// at least one in so many of those in its field. Otherwise chance would make hundreds of groups.
const min_group_size = 3
const rarest_share = 20

// `case` is a position in the study.
pub type Mismatch {
  pub readonly case: Size,
  pub readonly difference: Difference,
  pub readonly symptom: Symptom,
}
  claim @symptom.fits(@difference)

pub data Group { symptom: Symptom, mismatches: List<Mismatch> }

// Returns all of the study's mismatches, each with the symptom of its group.
pub fn classify(compared: Study) -> List<Mismatch> {
  claim result.size == compared.cases.sum(case => case.mismatches.size)
  claim every at, case in compared.cases {
    every difference in case.mismatches {
      any each in result { each.case == at and each.difference == difference }
    }
  }

  claim every each in result {
    compared.cases.get(each.case) is some(case) and case.mismatches.has(each.difference)
  }

  census = Census.of(compared)
  var found = List<Mismatch>()
  for at, case in compared.cases {
    for difference in case.mismatches {
      found.push(Mismatch { case: at, difference, symptom: census.symptom_for(difference) })
    }
  }

  found
}

spec fn rise_of(mismatch: Mismatch) -> Int {
  if mismatch.difference.change is :days(days) { days } else { amount_of(mismatch) }
}

// None of them could offset another.
pub spec fn point_one_way(mismatches: [Mismatch]) -> Bool {
  every this in mismatches {
    every that in mismatches { not (rise_of(this) > 0 and rise_of(that) < 0) }
  }
}

spec fn drops_value(difference: Difference) -> Bool {
  difference.change is :text
    and difference.before.value != :blank
    and difference.after.value == :blank
}

spec fn adds_value(difference: Difference) -> Bool {
  difference.change is :text
    and difference.before.value == :blank
    and difference.after.value != :blank
}

// A result that became blank isn't beside one that stopped being blank.
pub spec fn keep_blanks_apart(mismatches: [Mismatch]) -> Bool {
  every this in mismatches {
    every that in mismatches {
      not (drops_value(this.difference) and adds_value(that.difference))
    }
  }
}

// Returns the largest group first.
pub fn gather(mismatches: [Mismatch]) -> List<Group> {
  // Each symptom has one group, which holds all of its mismatches and no others.
  claim every each in mismatches {
    any group in result { group.symptom == each.symptom }
  }

  claim result.all_distinct(group => group.symptom)
  claim every group in result {
    group.mismatches.size > 0
      and group.mismatches == mismatches.filter(each => each.symptom == group.symptom)
  }

  claim result.sum(group => group.mismatches.size) == mismatches.size
  claim every group in result { point_one_way(group.mismatches) }
  claim every group in result { keep_blanks_apart(group.mismatches) }
  claim every at in 1..result.size { result[at - 1].mismatches.size >= result[at].mismatches.size }

  by_symptom = mismatches.group_by(mismatch => mismatch.symptom)
  proof sum_by_groups(mismatches, mismatch => mismatch.symptom, by_symptom, _ => 1)
  prove by_symptom.entry_list().sum(entry => entry.value.size) == mismatches.size
  unsorted = by_symptom.map((symptom, members) => Group { symptom, mismatches: members })
  prove unsorted.sum(group => group.mismatches.size) == mismatches.size
  unsorted.sorted_by(group => -group.mismatches.size)
}

// Each field's common symptoms, with how many mismatches have them.
type Census { common: Map<Text?, Map<Symptom, Int>> }

fn Census.of(compared: Study) -> Census {
  var in_field = Map<Text?, Int>(), common = Map<Text?, Map<Symptom, Int>>()
  for case in compared.cases {
    for difference in case.mismatches {
      in_field.increment(difference.field)
      edit counts = common.get_or_insert(difference.field, Map())
      for symptom in symptoms.narrow(difference) { counts.increment(symptom) }
    }
  }

  for field, total in in_field {
    needed = max(min_group_size, total.ceil_div(rarest_share))
    common[field].retain((_, count) => count >= needed)
  }

  Census { common }
}

// Returns the commonest symptom that fits, or else the broad one.
fn Census.symptom_for(self, difference: Difference) -> Symptom {
  claim result.fits(difference)

  counts = @common.get(difference.field) else panic("every mismatch was counted")
  var fitting = symptoms.narrow(difference)
  for symptom, _ in counts {
    if symptom.is_percentage_behind(difference) { fitting.push(symptom) }
  }

  fitting.retain(symptom => counts.has(symptom))
  fitting.min_by(symptom => -counts[symptom]) else symptoms.broad(difference)
}

// There's no net figure, on purpose. Both totals are positive.
pub data Totals { higher: Amount, lower: Amount }

// Words them as in "+75" or "+75 and -12.50". Returns nothing for mismatches that have no amounts.
pub fn Totals.describe(self) -> Text {
  [@higher, -@lower].filter(total => total != 0).map(amounts.signed).join(" and ")
}

spec fn amount_of(mismatch: Mismatch) -> Int {
  if mismatch.difference.change is :amount(amount) { amount } else { 0 }
}

pub fn totals(mismatches: [Mismatch]) -> Totals {
  claim result.higher == mismatches.sum(each => max(amount_of(each), 0))
  claim result.lower == mismatches.sum(each => max(-amount_of(each), 0))

  // No error is hidden by the others.
  claim every each in mismatches { -result.lower <= amount_of(each) <= result.higher }

  var higher: Amount = 0, lower: Amount = 0
  for mismatch in mismatches {
    if mismatch.difference.change is :amount(amount) {
      if amount > 0 { higher += amount } else { lower -= amount }
    }
  }

  Totals { higher, lower }
}

spec fn amount_in(field: Text, mismatch: Mismatch) -> Int {
  if mismatch.difference.field == field { amount_of(mismatch) } else { 0 }
}

pub fn field_totals(mismatches: [Mismatch], field: Text) -> Totals {
  claim result.higher == mismatches.sum(each => max(amount_in(field, each), 0))
  claim result.lower == mismatches.sum(each => max(-amount_in(field, each), 0))

  totals(mismatches.filter(mismatch => mismatch.difference.field == field))
}
