// What the user says of the files' columns, and so how each of their cells is read.
import ./cells { Cell }
import ./formats { Format }

// `key` has the ids, and defaults to the first of the cases.
pub data Choices {
  key: Text? = none,
  ignored: List<Text> = [],
  ignored_inputs: List<Text> = [],
  text: List<Text> = [],
  format: Format = Format {},  // of all but the ids and the columns of text
}

pub fn Choices.cell(self, column: Text, written: Str) -> Cell {
  if @text.has(column) { Cell.literal(written) } else { Cell(written, @format) }
}
