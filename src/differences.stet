// Finds every way in which two answers to one case differ.
import ./amounts { Amount }
import ./cells { Cell }
import ./pairing { Pair }

pub table Missing | text: Str {
  from_old        | "no result from the old system"
  from_new        | "no result from the new system"
  from_both       | "no result from either system"
}

// An amount is always the new value minus the old. `text` is any change that has no amount.
pub type Change = amount(Amount) | text | no_result(Missing)

// A missing result is about the whole case, so it has no field, and its cells are blank.
pub data Difference { field: Text?, before: Cell, after: Cell, change: Change }

pub fn find(fields: [Text], pair: Pair) -> List<Difference> {
  before =
    pair.before else return [no_result(if pair.after is none { :from_both } else { :from_old })]
  after = pair.after else return [no_result(:from_new)]
  var found = List<Difference>()
  for at, field in fields {
    if before[at].value != after[at].value {
      change = change_between(before[at], after[at])
      found.push(Difference { field, before: before[at], after: after[at], change })
    }
  }

  found
}

fn change_between(before: Cell, after: Cell) -> Change {
  if before.value is :number(was) and after.value is :number(now) {
    :amount(now - was)
  } else {
    :text
  }
}

fn no_result(missing: Missing) -> Difference {
  blank = Cell { text: "", value: :blank }
  Difference { field: none, before: blank, after: blank, change: :no_result(missing) }
}
