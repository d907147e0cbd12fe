// Rewrites the model's plain cells as an office would export them. It calls nothing of the
// program's.
import ./analyst

pub table Sign | text: Str {
  bare         | ""
  pound        | "£"
  euro         | "EUR"
}

pub type Dates = iso | dmy | mdy
pub data Style { has_commas: Bool = false, sign: Sign = :bare, dates: Dates = :iso }

pub fn Style.arguments(self) -> Text {
  var words = if @has_commas { " --thousands" } else { "" }
  if @sign != :bare { words.add(" --currency {@sign.text}") }
  if @dates != :iso { words.add(" --dates {@dates.name}") }
  words
}

// Every third `turn` leaves the cell plain, and the other two spell it differently.
pub fn Style.written(self, cell: Str, turn: Int) -> Text {
  if turn % 3 == 0 { return cell }
  if analyst.number(cell) is not none {
    number = if @has_commas { cell.with_commas() } else { copy cell }
    if turn % 3 == 1 and number.starts_with("-") { return "-{@sign.text}{number[1..]}" }
    return @sign.text + number
  }

  [year, month, day] = cell.split('-').list() else return cell
  (m, d) = if turn % 3 == 1 { (month, day) } else { (month.trim_prefix("0"), day.trim_prefix("0")) }
  match @dates {
    :iso => cell
    :dmy => "{d}/{m}/{year}"
    :mdy => "{m}/{d}/{year}"
  }
}
