// What a cell of a CSV file means. Each cell is read by itself, so one "n/a" in a column of numbers
// doesn't turn the rest into text.
import time
import ./amounts
import ./formats { Format }

pub type Value = blank | number(amounts.Number) | date(time.Date) | text(Text)

// Cells are compared by their value, and shown by their text.
pub data Cell { text: Text, value: Value }

// Proofs about cells needn't look into how a number or a date is read.
pub spec fn Cell.is_read_from(self, text: Str, format: Format) -> Bool {
  opaque
  @text == text and value_of(text, format) returns _ and @value == value_of(text, format)
}

pub fn Cell.new(written: Str, format: Format = Format {}) -> Cell {
  claim result.is_read_from(written.trim(), format)

  text = written.trim()
  Cell { text, value: value_of(text, format) }
}

// The cell stands for just what's written, even if that looks like a number or a date.
pub spec fn Cell.is_literally(self, text: Str) -> Bool {
  @text == text
    and if text.is_empty() { @value is :blank } else { @value is :text(t) and t == text }
}

pub fn Cell.literal(written: Str) -> Cell {
  claim result.is_literally(written.trim())

  text = written.trim()
  Cell { text, value: if text.is_empty() { :blank } else { :text(text) } }
}

// The two have one value. Only a number or a date may be written differently.
pub spec fn Cell.stands_for(self, other: Cell) -> Bool {
  @value == other.value and (@value is :number(_) | :date(_) or @text == other.text)
}

// Rewrites the cell in a plain form with the same digits, so £1,200.00 becomes 1200.00.
pub fn Cell.unformatted(self) -> Cell {
  claim result.stands_for(self)

  match @value {
    :number(_) => Cell { ..self, text: formats.bare_number(@text) }
    :date(date) => Cell { ..self, text: "{date}" }
    :blank | :text(_) => self
  }
}

// Rewrites the cell in the one form that all cells of its value share, so £1,200.00 becomes 1200.
pub fn Cell.canonical(self) -> Cell {
  claim result.stands_for(self)

  :number(number) = @value else return @unformatted()
  Cell { ..self, text: amounts.plain(number) }
}

fn value_of(text: Str, format: Format) -> Value {
  if text.is_empty() { return :blank }
  if format.number(text) is some(number) { return :number(number) }
  if format.date(text) is some(date) { return :date(date) }
  :text(text)
}

expect Cell(" 12.50 ").value == Cell("12.5").value
expect Cell(" 12.50 ").text == "12.50"
expect Cell("  ").value == :blank
expect Cell("0").value != :blank
expect Cell("2026-02-28").value is :date(_)
expect Cell("2026-02-30").value == :text("2026-02-30")
expect Cell("Paid").value != Cell("paid").value
expect Cell.literal(" 007 ") == Cell { text: "007", value: :text("007") }
expect Cell.literal("2026-02-28").value == :text("2026-02-28")
expect Cell.literal("  ").value == :blank
