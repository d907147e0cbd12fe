// A CSV file with a header row, and the errors that say where it's wrong.
import csv
import ./refusals { BadInput }

pub data Row { line: Int, cells: List<Text> }
pub data Sheet { name: Text, columns: List<Text>, rows: List<Row> }

pub fn read(name: Str, text: Str) -> Sheet {
  var sheet = parse(name, text) catch e { fail BadInput { message: "{name}: {e}" } }
  sheet.drop_unnamed_columns()
  sheet
}

// The first row that isn't empty is the header.
fn parse(name: Str, text: Str) -> Sheet {
  // No cell is under the wrong column, or hidden by another column of the same name.
  claim if succeeds {
    every row in result.rows { row.cells.size == result.columns.size }
  }

  claim if succeeds { not has_repeated_name(result.columns) }

  var reader = csv.reader(text, ','), rows = List<Row>()
  if not next_row(edit reader) { return Sheet { name, columns: [], rows } }
  columns = reader.row.map(column => copy column.trim())
  if has_repeated_name(columns) {
    fail csv.ParseError { line: reader.line, kind: :duplicate_column }
  }

  while next_row(edit reader) {
    if reader.row.size != columns.size {
      fail csv.ParseError { line: reader.line, kind: :wrong_cell_count }
    }

    rows.push(Row { line: reader.line, cells: reader.row })
  }

  Sheet { name, columns, rows }
}

// Skips empty rows, which a spreadsheet saves as lines of commas. Returns false at the end.
fn next_row(edit reader: csv.Reader) -> Bool {
  while reader.next() {
    if not reader.row.all(cell => cell.is_blank()) { return true }
  }

  false
}

fn has_repeated_name(columns: [Text]) -> Bool {
  claim result == any at, column in columns { not column.is_empty() and columns[..at].has(column) }

  var seen = Set<Text>()
  for column in columns {
    if not seen.add(column) and not column.is_empty() { return true }
  }

  false
}

// A spreadsheet may save empty columns. One that has values is refused, since it can't be paired.
fn Sheet.drop_unnamed_columns(edit self) {
  for at in reverse 0..@columns.size {
    if not @columns[at].is_empty() { continue }
    if @rows.any(row => not row.cells[at].is_blank()) {
      fail @error("column {at + 1} has values but no name")
    }

    _ = @columns.remove(at)
    for edit row in @rows { _ = row.cells.remove(at) }
  }
}

pub fn Sheet.find_column(self, column: Str) -> Size? { @columns.find_where(each => each == column) }

pub fn Sheet.position(self, column: Str) -> Size {
  claim succeeds == @columns.has(column)
  claim if succeeds { result == @columns.find_where(name => name == column) }

  @find_column(column) else fail @error("there's no column \"{column}\"")
}

// What a row has under the column of this name, without the spaces around it.
pub spec fn Sheet.entry(self, row: Row, column: Str) -> Str {
  at = @columns.find_where(name => name == column) else return ""
  cell = row.cells.get(at) else return ""
  cell.trim()
}

pub fn Sheet.error(self, message: Str) -> BadInput { BadInput { message: "{@name}: {message}" } }

pub fn Sheet.error_at(self, row: Row, message: Str) -> BadInput {
  @error("line {row.line}: {message}")
}

test "a spreadsheet's export is read" {
  sheet = read("a.csv", "\u{feff}case, fee\r\n1,\"2,5\"\r\n,\r\n3,4\r\n")
  expect sheet.columns == ["case", "fee"]
  expect sheet.rows == [Row { line: 2, cells: ["1", "2,5"] }, Row { line: 4, cells: ["3", "4"] }]
}

test "an empty row is skipped, even if it's short or above the header" {
  sheet = read("a.csv", each("a,b\n1,2\n  \n", ",\na,b\n1,2\n"))
  expect sheet.columns == ["a", "b"] and sheet.rows.map(row => row.cells) == [["1", "2"]]
}

test "a short or long row, an open quote or a repeated column is refused" {
  expect read("a.csv", "a,b\n\n1,2,3\n") fails BadInput {
    message: "a.csv: a row has a different number of cells than the header, on line 3",
  }

  expect read("a.csv", each("a,b\n1\n", "a,b\n1,\"2\n", "a, a\n1,2\n")) fails BadInput { .. }
}

test "an unnamed column is dropped if it's empty, and otherwise refused" {
  expect read("a.csv", "a,,b,\n1,,2, \n") == read("a.csv", "a,b\n1,2\n")
  expect read("a.csv", "a,,\n1,,2\n") fails BadInput {
    message: "a.csv: column 3 has values but no name",
  }
}
