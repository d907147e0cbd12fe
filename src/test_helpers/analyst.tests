// Reads the program's words as an analyst would, and says whether they're true of a cell as it was
// written. It calls nothing of the program's, and has its own numbers and calendar.

const months =
  "January February March April May June July August September October November December"

const weekdays = "Monday Tuesday Wednesday Thursday Friday Saturday Sunday"

// Returns a number in thousandths, or none for any other cell.
pub fn number(cell: Str) -> Int? {
  (whole, fraction) = cell.cut('.')
  places = fraction else ""
  if whole.is_empty() or places.size > 3 { return none }
  (whole + places.pad_end(3, '0')).to_int()
}

// Reads a number that the program printed.
pub fn stated(word: Str) -> Int {
  number(word.replace(",", "")) else panic("not a number: {word}")
}

pub fn is_same(this: Str, that: Str) -> Bool {
  this == that or (number(this) is not none and number(this) == number(that))
}

// Months and weekdays count from 0.
data Day { year: Int, month: Int, day: Int, weekday: Int }

fn day_of(cell: Str) -> Day? {
  [some(year), some(month), some(day)] = cell.split('-').map(part => part.to_int()) else return none

  // Zeller's congruence, in which a year begins in March and a week on Saturday.
  (y, m) = if month < 3 { (year - 1, month + 12) } else { (year, month) }
  from_saturday = day + 13 * (m + 1) / 5 + y + y / 4 - y / 100 + y / 400
  Day { year, month: month - 1, day, weekday: (from_saturday + 5) % 7 }
}

// Counts from the start of the year 0.
fn Day.count(self) -> Int {
  lengths = [31, 28, 31, 30, 31, 30, 31, 31, 30, 31, 30, 31]
  years = if @month < 2 { @year - 1 } else { @year }
  365 * @year + years / 4 - years / 100 + years / 400 + lengths[..@month].sum() + @day
}

fn days_between(was: Str, now: Str) -> Int? {
  (try day_of(now)).count() - (try day_of(was)).count()
}

// Writes a change of date as the report and the list do, as in "3 days later".
pub fn shift(was: Str, now: Str) -> Text? {
  days = try days_between(was, now)
  "{days.abs().with_noun("day")} {if days > 0 { "later" } else { "earlier" }}"
}

fn is_shift(days: Int, words: Str) -> Bool {
  size = 1000 * days.abs()
  extent =
    words.strip_prefix(if days > 0 { "is later by " } else { "is earlier by " }) else return false
  match extent.words().list() {
    ["1", "day"] => days.abs() == 1
    [exact, "days"] => size == stated(exact)
    [low, "to", high, "days"] =>
      stated(low) <= size <= stated(high) and stated(high) == 10 * stated(low) - 1000
    else => panic("unknown size: {words}")
  }
}

fn place(names: Str, name: Str) -> Int {
  names.words().list().find_where(each => each == name) else panic("unknown name: {name}")
}

fn is_value(cell: Str, word: Str) -> Bool {
  if word == "blank" { return cell.is_empty() }
  if number(cell) is none and day_of(cell) is none {
    word == "\"{cell}\""
  } else {
    is_same(cell, word)
  }
}

// Takes the words that follow an input's name, such as "is in February".
pub fn meets(cell: Str, words: Str) -> Bool {
  match words.words().list() {
    ["is", value] => is_value(cell, value)
    ["is", "not", value] => not is_value(cell, value)
    ["is", "at", "least", mark] => number(cell) is some(n) and n >= stated(mark)
    ["is", "at", "most", mark] => number(cell) is some(n) and n <= stated(mark)
    ["is", "a", "number", "other", "than", mark] => number(cell) is some(n) and n != stated(mark)
    else => day_of(cell) is some(date) and date_meets(cell, date, words)
  }
}

fn date_meets(cell: Str, date: Day, words: Str) -> Bool {
  match words.replace(" of the month", "").words().list() {
    ["is", "on", "or", "after", mark] => cell >= mark
    ["is", "on", "or", "before", mark] => cell <= mark
    ["is", "in", month] => date.month == place(months, month)
    ["is", "in", "a", "month", "other", "than", month] => date.month != place(months, month)
    ["is", "in", from, "to", to] => place(months, from) <= date.month <= place(months, to)
    ["is", "on", from, "to", to] => place(weekdays, from) <= date.weekday <= place(weekdays, to)
    ["is", "on", "day", day, "or", "later"] => date.day * 1000 >= stated(day)
    ["is", "on", "day", day, "or", "earlier"] => date.day * 1000 <= stated(day)
    ["is", "on", "day", day] | ["is", "on", day] => is_on(cell, date, day)
    ["is", "on", "a", "day", "other", "than", day] => not is_on(cell, date, day)
    else => panic("unknown term: {words}")
  }
}

// `day` is a whole date, a day of the month or a weekday.
fn is_on(cell: Str, date: Day, day: Str) -> Bool {
  if day_of(day) is not none { return cell == day }
  if day.to_int() is some(n) { date.day == n } else { date.weekday == place(weekdays, day) }
}

// Writes thousandths as the list does, as in -1200.5.
pub fn plain(amount: Int) -> Text {
  digits = "{amount.abs() / 1000}.{(amount.abs() % 1000).zero_pad(3)}"
  var text = if amount < 0 { "-{digits}" } else { digits }
  while text.ends_with("0") { _ = text.pop() }
  text.trim_suffix(".")
}

// Writes thousandths as the report does, as in +1,200.50.
pub fn signed(amount: Int) -> Text {
  sign = if amount > 0 { "+" } else if amount < 0 { "-" } else { "" }
  whole = "{sign}{(amount.abs() / 1000).with_commas()}"
  places = (amount.abs() % 1000).zero_pad(3)
  if places == "000" { whole } else { "{whole}.{places.trim_suffix("0")}" }
}

// Takes the words that follow a result's name, such as "is higher by 2%".
pub fn is_change(was: Str, now: Str, words: Str) -> Bool {
  if days_between(was, now) is some(days) { return is_shift(days, words) }
  (some(before), some(after)) =
    (number(was), number(now)) else return is_change_of_text(was, now, words)

  size = (after - before).abs()
  extent = words.strip_prefix(if after > before { "is higher by " } else { "is lower by " })
    else return false
  match extent.words().list() {
    ["under", "0.01"] => size < 10
    [low, "to", "under", high] =>
      stated(low) <= size < stated(high) and stated(high) == 10 * stated(low)
    [share] if share.ends_with("%") => {
      comes_to = before.abs() * stated(share.trim_suffix("%"))
      (size * 100_000 - comes_to).abs() <= min(10 * 100_000, comes_to / 10)
    }
    [exact] => size == stated(exact)
    else => panic("unknown size: {words}")
  }
}

// A number is named by its own digits, or in its shortest form.
fn is_change_of_text(was: Str, now: Str, words: Str) -> Bool {
  (short_was, short_now) = (number(was).map(plain) else was, number(now).map(plain) else now)
  broad = if now.is_empty() {
    "becomes blank"
  } else if was.is_empty() {
    "is no longer blank"
  } else {
    "has assorted changes of text"
  }

  words == broad
    or words == "changes from \"{was}\" to \"{now}\""
    or words == "changes from \"{short_was}\" to \"{short_now}\""
}
