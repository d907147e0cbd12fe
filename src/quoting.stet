// Prints a file's text so that it can't be mistaken for other text, or for the report's own words.
import unicode

// For a sentence.
pub fn quoted(text: Str) -> Text {
  var out = "\""
  for char in text.chars {
    if char is '"' | '\\' { out.push('\\') }
    if is_seen(char) { out.push_char(char) } else { out.add("\\u\{{Int(char).hex(1)}}") }
  }

  out + "\""
}

// For a table, where two spaces part the cells and the report's own words are in parentheses.
pub fn if_needed(text: Str) -> Text {
  is_plain = text.chars.all(is_seen) and not text.contains("  ")
  if is_plain and text.get(0) is not some('"' | '(') { text } else { quoted(text) }
}

// For a list that's parted by commas.
pub fn in_list(text: Str) -> Text {
  if text.contains(", ") { quoted(text) } else { if_needed(text) }
}

fn is_seen(char: Char) -> Bool {
  unicode.is_printable(char) and not unicode.is_default_ignorable(char)
}

expect quoted(`5" \ é`) == `"5\" \\ é"`
expect if_needed(`5" (é)`) == `5" (é)`
expect if_needed("(blank)") == `"(blank)"`
expect if_needed("5\u{a0}") == `"5\u{a0}"`
expect in_list("net fee") == "net fee"
expect in_list("fee, net") == `"fee, net"`
expect in_list("fee\n") == `"fee\u{a}"`
