// A symptom is what the mismatches of one group have in common: a field, a direction and a size.
import ./amounts { Amount, cent }
import ./cells { Cell }
import ./differences { Difference, Missing }
import ./quoting { quoted }

pub type Direction = higher | lower

// How far the new value is from the old, whichever the direction.
pub type Extent =
  | exactly(Amount)
  | per_thousand(i128)  // of the old value, to within both a cent and a tenth of itself
  | band(low: Amount)   // from a power of ten up to the next, or from 0 up to a cent

pub type Symptom =
  | amount(field: Text, direction: Direction, extent: Extent)
  | days(field: Text, direction: Direction, fewest: Int, most: Int)
  | text(field: Text, before: Cell, after: Cell)
  | emptied(field: Text)
  | filled(field: Text)
  | other_text(field: Text)
  | no_result(Missing)

// What the symptom says is true of the difference.
pub spec fn Symptom.fits(self, difference: Difference) -> Bool {
  match self {
    :amount(field, direction, extent) => {
      difference.field == field
        and difference.change is :amount(amount)
        and (direction == :higher) == (amount > 0)
        and extent.fits(difference, if amount > 0 { amount } else { -amount })
    }
    :days(field, direction, fewest, most) => {
      difference.field == field
        and difference.change is :days(days)
        and (direction == :higher) == (days > 0)
        and fewest <= max(days, -days) <= most
    }
    :text(field, before, after) => {
      difference.field == field
        and difference.change is :text
        and before.stands_for(difference.before)
        and after.stands_for(difference.after)
    }
    :emptied(field) | :filled(field) | :other_text(field) => {
      (was, now) = (difference.before.value, difference.after.value)
      difference.field == field
        and difference.change is :text
        and (self is :emptied(_)) == (was != :blank and now == :blank)
        and (self is :filled(_)) == (was == :blank and now != :blank)
    }
    :no_result(missing) => difference.change == :no_result(missing)
  }
}

spec fn Extent.fits(self, difference: Difference, size: Int) -> Bool {
  match self {
    :exactly(stated) => size == stated
    :per_thousand(parts) => {
      difference.before.value is :number(was)
        and -cent * 1000 <= size * 1000 - max(was, -was) * parts <= cent * 1000
        and max(was, -was) * parts * 9 <= size * 10_000 <= max(was, -was) * parts * 11
    }
    :band(low) => low <= size < if low == 0 { cent } else { low * 10 }
  }
}

// Returns the symptom that says least about a difference. Every difference has one.
pub fn broad(difference: Difference) -> Symptom {
  claim result.fits(difference)

  match difference.change {
    :amount(amount) => of_amount(difference, amount, :band(band_start(amount.abs())))
    :days(days) => {
      (fewest, most) = day_band(days.abs())
      of_days(difference, days, fewest, most)
    }
    :text => match (difference.before.value is :blank, difference.after.value is :blank) {
      (false, true) => :emptied(field_of(difference))
      (true, false) => :filled(field_of(difference))
      else => :other_text(field_of(difference))
    }
    :no_result(missing) => :no_result(missing)
  }
}

// Returns the symptoms that say more, with the plainest first.
pub fn narrow(difference: Difference) -> List<Symptom> {
  claim every symptom in result { symptom.fits(difference) }

  match difference.change {
    :amount(amount) => {
      exact = of_amount(difference, amount, :exactly(amount.abs()))
      parts = nearest_percentage(difference, amount.abs()) else return [exact]
      [exact, of_amount(difference, amount, :per_thousand(parts))]
    }
    :days(days) => [of_days(difference, days, days.abs(), days.abs())]
    :text => {
      // The second gathers every spelling of a number. If there's only one, the first names it.
      (field, was, now) = (field_of(difference), difference.before, difference.after)
      spelled = Symptom.text(field, was.unformatted(), now.unformatted())
      by_value = Symptom.text(field, was.canonical(), now.canonical())
      if spelled == by_value { [spelled] } else { [spelled, by_value] }
    }
    :no_result(_) => []
  }
}

// Says whether this is a percentage that's near the difference, to within a cent and a tenth, and
// that gives it when it's rounded up or down to a cent. For a small old value, that needn't be the
// nearest percentage, which `narrow` returns.
pub fn Symptom.is_percentage_behind(self, difference: Difference) -> Bool {
  claim if result { @fits(difference) }

  :amount(field, direction, :per_thousand(parts)) = self else return false
  :amount(amount) = difference.change else return false
  :number(was) = difference.before.value else return false
  difference.field == field
    and (direction == :higher) == (amount > 0)
    and was.abs().checked_mul(parts) is some(share)
    and could_round_to(share, amount.abs())
    and is_near(share, amount.abs())
}

// Returns the nearest percentage in parts per thousand, if it's near enough.
fn nearest_percentage(difference: Difference, size: Amount) -> i128? {
  :number(was) = difference.before.value else return none
  base = was.abs()
  parts = try (size * 1000).div_round(base, :half_up)  // A base of 0 has no percentages.
  if parts > 0 and is_near(base * parts, size) { parts } else { none }
}

// What a percentage comes to. It's in thousandths of an Amount's unit, so it's never rounded.
type Share = i128

// Every percentage has to fit to within a cent, and to within a tenth of what it comes to, since
// for a small value a cent can be far more than that.
fn is_near(share: Share, size: Amount) -> Bool {
  gap = (size * 1000 - share).abs()
  gap <= cent * 1000 and gap <= share / 10
}

// This is stricter than `is_near` on purpose: rounding never moves a share by a whole cent.
fn could_round_to(share: Share, size: Amount) -> Bool {
  (size - cent) * 1000 < share < (size + cent) * 1000 and size % cent == 0
}

fn of_amount(difference: Difference, amount: Amount, extent: Extent) -> Symptom {
  :amount(field_of(difference), if amount > 0 { :higher } else { :lower }, extent)
}

fn of_days(difference: Difference, days: Int, fewest: Int, most: Int) -> Symptom {
  :days(field_of(difference), if days > 0 { :higher } else { :lower }, fewest, most)
}

fn field_of(difference: Difference) -> Text {
  difference.field else panic("only a missing result has no field")
}

fn band_start(size: Amount) -> Amount {
  if size < cent { return 0 }
  var low = cent
  while low <= size / 10 { low *= 10 }
  low
}

// Returns the range that holds `days`, such as 1 to 9 or 10 to 99.
fn day_band(days: Int) -> (Int, Int) {
  var fewest = min(days, 1), most = 9
  while most < days { (fewest, most) = (most + 1, most * 10 + 9) }
  (fewest, most)
}

pub fn Symptom.field(self) -> Text? {
  match self {
    :amount(field, _, _) | :days(field, _, _, _) | :text(field, _, _) => field
    :emptied(field) | :filled(field) | :other_text(field) => field
    :no_result(_) => none
  }
}

pub fn Symptom.describe(self) -> Text {
  match self {
    :amount(field, direction, extent) => "{field} is {direction.name} by {extent.describe()}"
    :days(field, direction, fewest, most) => {
      from = if fewest == most { "" } else { "{fewest.with_commas()} to " }
      way = if direction == :higher { "later" } else { "earlier" }
      "{field} is {way} by {from}{most.with_noun("day")}"
    }
    :text(field, before, after) =>
      "{field} changes from {quoted(before.text)} to {quoted(after.text)}"
    :emptied(field) => "{field} becomes blank"
    :filled(field) => "{field} is no longer blank"
    :other_text(field) => "{field} has assorted changes of text"
    :no_result(missing) => missing.text
  }
}

fn Extent.describe(self) -> Text {
  match self {
    :exactly(size) => amounts.money(size)
    :per_thousand(parts) => "{parts / 10}.{parts % 10}%".without_trailing_zeros()
    :band(0) => "under {amounts.money(cent)}"
    :band(low) => "{amounts.money(low)} to under {amounts.money(low * 10)}"
  }
}
