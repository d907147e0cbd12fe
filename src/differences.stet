// Finds every way in which two answers to one case differ.
import ./amounts { Amount }
import ./cells { Cell }
import ./pairing { Pair }

pub table Missing | text: Str {
  from_old        | "no result from the old system"
  from_new        | "no result from the new system"
  from_both       | "no result from either system"
}

// An amount or a count of days is always the new value minus the old. `text` is any other change.
pub type Change = amount(Amount) | days(Int) | text | no_result(Missing)

// A missing result is about the whole case, so it has no field, and its cells are blank.
pub data Difference { field: Text?, before: Cell, after: Cell, change: Change }

pub fn Difference.amount(self) -> Amount? {
  if @change is :amount(amount) { amount } else { none }
}

// Words a change of date, as in "3 days later".
pub fn days_text(days: Int) -> Text {
  "{days.abs().with_noun("day")} {if days > 0 { "later" } else { "earlier" }}"
}

// Both systems answered, and gave the same value in every field.
pub spec fn is_agreed(fields: [Text], pair: Pair) -> Bool {
  pair.before is some(before) and pair.after is some(after) and every at in 0..fields.size {
    before.get(at) is some(was) and after.get(at) is some(now) and was.value == now.value
  }
}

// The difference reports just this change of this field.
spec fn reports(difference: Difference, field: Text, was: Cell, now: Cell) -> Bool {
  difference.field == field
    and difference.before == was
    and difference.after == now
    and was.value != now.value
    and if was.value is :number(a) and now.value is :number(b) {
      difference.change is :amount(amount) and amount == b - a
    } else if was.value is :date(a) and now.value is :date(b) {
      difference.change is :days(days) and days == b.day_number() - a.day_number()
    } else {
      difference.change is :text
    }
}

spec fn are_ordered(was: Cell, now: Cell) -> Bool {
  (was.value, now.value) is (:number(_), :number(_)) | (:date(_), :date(_))
}

// The difference names just the systems that gave no result.
spec fn reports_missing(difference: Difference, pair: Pair) -> Bool {
  difference.field is none
    and difference.change is :no_result(missing)
    and (pair.before is none) == (missing != :from_new)
    and (pair.after is none) == (missing != :from_old)
}

pub fn find(fields: [Text], pair: Pair) -> List<Difference> {
  claim result.is_empty() == is_agreed(fields, pair)

  // Whatever has a direction keeps it, so a rise and a fall can't pass for one kind of change.
  claim every each in result {
    if each.change is :text { not are_ordered(each.before, each.after) }
  }

  // Each field that differs is reported by itself, so that none can hide or offset another.
  claim if pair.before is some(was) and pair.after is some(now) {
    every at, field in fields {
      was[at].value == now[at].value
        or any each in result { reports(each, field, was[at], now[at]) }
    }
  }

  // Nothing else is reported, and no field is reported twice.
  claim if pair.before is some(was) and pair.after is some(now) {
    every each in result {
      any at, field in fields { reports(each, field, was[at], now[at]) }
    }
  }

  claim if fields.all_distinct(field => field) { result.all_distinct(each => each.field) }

  claim if pair.before is some(was) and pair.after is some(now) {
    result.size == range_list(0, fields.size).count(at => was[at].value != now[at].value)
  } else {
    result.size == 1 and reports_missing(result[0], pair)
  }

  before =
    pair.before else return [no_result(if pair.after is none { :from_both } else { :from_old })]
  after = pair.after else return [no_result(:from_new)]
  var found = List<Difference>()
  for at, field in fields {
    invariant every each in found {
      any done in 0..at { each.field == fields[done] }
    }

    if before[at].value != after[at].value {
      change = change_between(before[at], after[at])
      found.push(Difference { field, before: before[at], after: after[at], change })
    }
  }

  found
}

fn change_between(before: Cell, after: Cell) -> Change {
  if before.value is :number(was) and after.value is :number(now) {
    :amount(now - was)
  } else if before.value is :date(was) and after.value is :date(now) {
    :days(now.day_number() - was.day_number())
  } else {
    :text
  }
}

fn no_result(missing: Missing) -> Difference {
  blank = Cell { text: "", value: :blank }
  Difference { field: none, before: blank, after: blank, change: :no_result(missing) }
}
