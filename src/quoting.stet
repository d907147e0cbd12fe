// Prints a file's text so that it can't be mistaken for other text, or for the report's own words.
import unicode

// For a sentence.
pub fn quoted(text: Str) -> Text {
  var out = "\""
  for char in text.chars {
    if char is '"' | '\\' { out.push('\\') }
    if is_seen(char) { out.push_char(char) } else { out.add("\\u\{{Int(char).hex(1)}}") }
  }

  out + "\""
}

// Undoes `quoted` at the start of `words`. Returns the text, and what follows its closing quote.
pub fn read_quoted(words: Str) -> (Text, Str)? {
  var text = "", rest = try words.strip_prefix("\"")
  while not rest.starts_with("\"") {
    (char, size) = try first_char(rest)
    text.push_char(char)
    rest = rest[size..]
  }

  (text, rest[1..])
}

// Returns a character of quoted text, and how many bytes it's written in.
fn first_char(text: Str) -> (Char, Size)? {
  if text.strip_prefix(`\u{`) is some(escape) {
    (hex, after) = escape.cut('}')
    code = try u32.of(try hex.parse_digits(16))
    return (try Char.of(code), text.size - (try after).size)
  }

  if text.starts_with(`\"`) or text.starts_with(`\\`) { return (Char(text[1]), 2) }
  char = try text.chars.first()
  if char == '\\' { none } else { (char, char.utf8_size()) }
}

// For a table, where two spaces part the cells and the report's own words are in parentheses.
pub fn if_needed(text: Str) -> Text {
  is_plain = text.chars.all(is_seen) and not text.contains("  ")
  if is_plain and text.get(0) is not some('"' | '(') { text } else { quoted(text) }
}

// For a list that's parted by commas.
pub fn in_list(text: Str) -> Text {
  if text.contains(", ") { quoted(text) } else { if_needed(text) }
}

fn is_seen(char: Char) -> Bool {
  unicode.is_printable(char) and not unicode.is_default_ignorable(char)
}

expect quoted(`5" \ é`) == `"5\" \\ é"`
expect if_needed(`5" (é)`) == `5" (é)`
expect if_needed("(blank)") == `"(blank)"`
expect if_needed("5\u{a0}") == `"5\u{a0}"`
expect in_list("net fee") == "net fee"
expect in_list("fee, net") == `"fee, net"`
expect in_list("fee\n") == `"fee\u{a}"`

test "quoted text is read back, whatever follows it" (text: Text, rest: Text) {
  words = quoted(text) + rest
  expect read_quoted(words) is some((found, after)) and found == text and after == rest
}

test "a quote or an escape that's broken isn't read" {
  expect read_quoted(each(`a"`, `"a`, `"a\`, `"\t"`, `"\u{}"`, `"\u{41"`, `"\u{d800}"`)) is none
}
