// Lays out the report's tables.
import unicode

// Returns a table under a title, or nothing if it has no rows.
pub fn section(
  title: Str,
  header: List<Text>,
  alignments: [unicode.Align],
  rows: List<List<Text>>,
) -> Text {
  if rows.is_empty() { return "" }
  "{title}\n{indented("  ", unicode.format_table([header] + rows, alignments))}"
}

pub fn indented(margin: Str, lines: Str) -> Text {
  lines.lines().map(line => "{margin}{line.trim_end()}\n").join("")
}
