// The proofs start from a Sheet, so this checks that a Sheet holds just what its file does.
table Entry | text: Str | written: Str {
  blank     | ""        | ""
  spaces    | "  "      | "  "
  word      | "é 1"     | "é 1"
  quoted    | "a"       | `"a"`
  comma     | "1,2"     | `"1,2"`
  quote     | `5" x`    | `"5"" x"`
  lines     | "a\n\nb"  | "\"a\n\nb\""
}

test "every row that has a value is read, with each cell under its own column" (
  rows: List<(Entry, Entry)>,
  is_from_windows: Bool,
  has_last_ending: Bool,
) {
  ending = if is_from_windows { "\r\n" } else { "\n" }
  var text = "a,, b ", line = 2, expected = List<Row>()
  for (first, second) in rows {
    text.add("{ending}{first.written},,{second.written}")
    if not (first is :blank | :spaces and second is :blank | :spaces) {
      expected.push(Row { line, cells: [first.text, second.text] })
    }

    line += 1 + first.text.count("\n") + second.text.count("\n")
  }

  if has_last_ending { text.add(ending) }
  expect read("a.csv", text) == Sheet { name: "a.csv", columns: ["a", "b"], rows: expected }
}

table EmptyRow | written: Str {
  nothing      | ""
  spaces       | " \t"
  narrow       | ","
  full         | ", ,"
  wide         | `,,"",,`
}

test "empty rows change only the line numbers" (
  above: List<EmptyRow>,
  between: List<EmptyRow>,
  below: List<EmptyRow>,
) {
  [top, middle, bottom] = [above, between, below].map(rows => {
    rows.map(row => "{row.written}\n").join("")
  }) else panic("there are three")

  row = Row { line: above.size + between.size + 2, cells: ["1", "2", "3"] }
  expect read("a.csv", "{top}a,b,c\n{middle}1,2,3\n{bottom}")
    == Sheet { name: "a.csv", columns: ["a", "b", "c"], rows: [row] }
}
