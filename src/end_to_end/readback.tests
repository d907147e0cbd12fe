// Whatever text a file holds, an analyst can read just that text back from the report.
import server/scenarios { run_command, write_file }
import ../main

table Piece   | text: Str  | is_seen: Bool {
  letter      | "é"        | true
  space       | " "        | true
  gap         | "  "       | true
  quote       | "\""       | true
  backslash   | "\\"       | true
  escape      | `\u{9}`    | true
  conjunction | " and "    | true
  blank       | "(blank)"  | true
  replacement | "\u{fffd}" | true
  tab         | "\t"       | false
  line_break  | "\n"       | false
  terminal    | "\u{1b}"   | false
  no_break    | "\u{a0}"   | false
  zero_width  | "\u{200b}" | false
  direction   | "\u{200e}" | false
}

type Pieces = List<Piece> where 1 <= it.size <= 4

// Takes what follows an opening quote. Returns the text, and what follows the closing quote.
fn unquoted(printed: Str) -> (Text, Text) {
  var text = "", rest = printed
  while not rest.starts_with("\"") {
    if rest.strip_prefix(`\u{`) is some(escape) {
      (hex, some(after)) = escape.cut('}') else panic("an escape isn't closed: {printed}")
      code = hex.parse_digits(16) else panic("not a code: {hex}")
      text.push_char(Char.of(u32(code)) else panic("not a character: {hex}"))
      rest = after
    } else {
      rest = rest.trim_prefix("\\")
      next = rest.chars.first() else panic("a quote isn't closed: {printed}")
      text.push_char(next)
      rest = rest[next.utf8_size()..]
    }
  }

  (text, rest[1..])
}

// Returns a sentence's own words, with a _ for each quoted value, and then those values.
fn read_sentence(printed: Str) -> List<Text> {
  (words, some(opened)) = printed.cut('"') else return [printed]
  (value, rest) = unquoted(opened)
  later = read_sentence(rest)
  ["{words}_{later[0]}", value] + later[1..]
}

// Two spaces part the cells. What's in parentheses is the program's own word, and not a value.
fn read_row(line: Str) -> List<Text> {
  printed = line.trim()
  if printed.is_empty() { return [] }
  if printed.strip_prefix("\"") is some(opened) {
    (value, rest) = unquoted(opened)
    return [value] + read_row(rest)
  }

  (cell, rest) = printed.cut_text("  ")
  others = read_row(rest else "")
  if cell.starts_with("(") { others } else { [copy cell] + others }
}

fn value_of(pieces: [Piece]) -> Text {
  joined = pieces.map(piece => piece.text).join("")
  if joined.is_blank() { "a{joined}z" } else { joined.trim() }
}

fn csv_cell(value: Str) -> Text { "\"{value.replace(`"`, `""`)}\"" }

// The value is an id, an input, a result and the field of an approval.
fn check_value(pieces: [Piece]) {
  value = value_of(pieces)
  cell = csv_cell(value)
  write_file("cases", "id,kind\n{cell},{cell}\nb,{cell}\nc,{cell}\nd,y\ne,y\nf,y")
  write_file("old", "id,status\n{cell},paid\nb,paid\nc,paid\nd,paid\ne,paid\nf,paid")
  write_file("new", "id,status\n{cell},{cell}\nb,{cell}\nc,{cell}\nd,paid\ne,paid\nf,paid")
  write_file("ok", "field,amount\n{cell},1")

  patterns = run_command("cases old new --approved ok").stdout.lines()
  expect patterns.map(read_row).has([value, "+1", "0"])
  expect patterns.map(read_row).has(["disagrees", value, "paid", value, value])
  headline = patterns.first_where(line => line.starts_with("1. ")) else panic("it has a pattern")
  expect read_sentence(headline)
    == ["1. status changes from _ to _ when kind is _", "paid", value, value]

  unexplained = run_command("cases old new --min-cases 4").stdout.lines()
  expect unexplained.map(read_row).has([value, "status", "paid", value, "text"])
  for piece in Piece.all.filter(piece => not piece.is_seen) {
    expect not (patterns + unexplained).any(line => line.contains(piece.text))
  }
}

test "any text reads back from the report as it was written" (pieces: Pieces) with scenarios {
  scenarios.run(main.main, autostart: false, () => check_value(pieces))
}

test "each odd character reads back, alone and inside a word" with scenarios {
  piece = each(Piece.all)
  scenarios.run(main.main, autostart: false, () => {
    check_value([piece])
    check_value([:letter, piece, :letter])
  })
}

// The pattern covers a to c. Then every fee rises, so that only the condition tells them apart.
fn check_copied_condition(name: [Piece], value: [Piece]) {
  cell = csv_cell(value_of(value))
  near = csv_cell(value_of(value) + "y")
  write_file(
    "cases",
    "id,{csv_cell(value_of(name))}\na,{cell}\nb,{cell}\nc,{cell}\nd,{near}\ne,{near}\nf,{near}",
  )
  write_file("old", "id,fee\na,1\nb,1\nc,1\nd,1\ne,1\nf,1")
  write_file("new", "id,fee\na,2\nb,2\nc,2\nd,1\ne,1\nf,1")
  report = run_command("cases old new").stdout
  headline = report.cut_text("1. fee is higher by 1 when ").1 else panic("it has a pattern")

  write_file("ok", "field,amount,when\nfee,1,{csv_cell(headline.cut('\n').0)}")
  write_file("new", "id,fee\na,2\nb,2\nc,2\nd,2\ne,2\nf,2")
  listing = run_command("cases old new --approved ok --list").stdout
  approved = listing.lines().filter(row => row.contains("approved"))
  expect approved.map(row => row[..1]) == ["a", "b", "c"]
}

test "a condition that's copied from a pattern approves just its cases" (
  name: Pieces,
  value: Pieces,
) with scenarios {
  scenarios.run(main.main, autostart: false, () => check_copied_condition(name, value))
}

test "each odd character can be copied from a pattern, in a name and in a value" with scenarios {
  pieces = [Piece.letter, each(Piece.all), :letter]
  scenarios.run(main.main, autostart: false, () => check_copied_condition(pieces, pieces))
}
