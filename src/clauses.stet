// Reads a condition back from the words that a pattern has after "when".
import printf
import ./choices { Choices }
import ./conditions { Condition, Term, Test }
import ./quoting
import ./refusals { BadInput }

const conjunction = " and "

// One way to read the text from `start` up to `end`, where the next term would start.
data Reading { term: Term, start: Size, end: Size }

// An input's name isn't quoted, and may itself have an "and" or an "is". So this tries every input
// wherever a term could start, and accepts the text only if just one chain of terms spans it.
pub fn read(written: Str, inputs: [Text], chosen: Choices) -> Condition {
  if written.is_empty() { return Condition { terms: [] } }
  text = written + conjunction
  var by_end = Map<Size, List<Reading>>(), last_failure: BadInput? = none
  for start in 0..text.size {
    if start > 0 and not by_end.has(start) { continue }
    readings = readings_from(text, start, inputs, chosen) catch e {
      last_failure = e
      continue
    }

    for reading in readings { by_end.get_or_insert(reading.end, []).push(reading) }
  }

  if not by_end.has(text.size) { fail last_failure else panic("every chain broke somewhere") }
  var terms = List<Term>(), end = text.size
  while end > 0 {
    [only] =
      by_end[end] else fail refusal("the condition can be read in more than one way", written)
    terms.push(only.term)
    end = only.start
  }

  Condition { terms: terms.reversed() }
}

// Fails if there are none.
fn readings_from(text: Str, start: Size, inputs: [Text], chosen: Choices) -> List<Reading> {
  var readings = List<Reading>(), failure: BadInput? = none
  for input, name in inputs {
    rest = after_name(text[start..], name) else continue
    (test, unread) = read_test(rest, name, chosen) catch e {
      failure = e
      continue
    }

    readings.push(Reading { term: Term { input, test }, start, end: text.size - unread })
  }

  if not readings.is_empty() { return readings }
  fail failure else refusal(
    "a term must begin with an input that isn't ignored",
    text[start..].trim_suffix(conjunction),
  )
}

// A pattern can't print a name's control characters, such as a line break in a column's heading.
fn after_name(text: Str, name: Str) -> Str? {
  text.strip_prefix("{name} ") else text.strip_prefix("{printf.replace_control_chars(name)} ")
}

// Reads what follows an input's name, and a conjunction. Also returns how many bytes are left.
fn read_test(text: Str, name: Text, chosen: Choices) -> (Test, Size) {
  is_negated = text.starts_with("is not ")
  if text.strip_prefix(if is_negated { "is not " } else { "is " }) is some(operand)
      and quoting.read_quoted(operand) is some((quoted, after))
      and after.strip_prefix(conjunction) is some(rest) {
    value = chosen.cell(name, quoted).value
    if value is not :text(_) {
      fail refusal(
        "{name} would read this as a number, a date or a blank, so it can't be quoted",
        quoting.quoted(quoted),
      )
    }

    return (if is_negated { :differs(value) } else { :equals(value) }, rest.size)
  }

  (words, rest) = text.cut_text(conjunction)
  test = Test.read(words) else fail refusal(
    "a term must be worded as in a pattern, with text in quotes",
    "{name} {words}",
  )
  if chosen.text.has(name) and test is not :equals(:blank) | :differs(:blank) {
    fail refusal("a --text input has no numbers or dates", "{name} {words}")
  }

  (test, (rest else panic("the text ends with a conjunction")).size)
}

fn refusal(complaint: Str, words: Str) -> BadInput { BadInput { message: "{complaint}: {words}" } }
