// Builds what the other tests start from, out of CSV text.
import ../amounts { Amount }
import ../approvals
import ../choices { Choices }
import ../formats { Format }
import ../pairing
import ../sheets
import ../study { Study }

pub fn amount(text: Str) -> Amount { amounts.read(text) else panic("{text} isn't a number") }

pub fn study_of(
  cases: Str,
  before: Str,
  after: Str,
  approved: Str = "field,amount",
  format: Format = Format {},
) -> Study {
  chosen = Choices { format }
  paired = pairing.pair(sheet(cases), sheet(before), sheet(after), chosen)
  study.compare(paired, approvals.read([sheet(approved)], paired.inputs, chosen))
}

fn sheet(text: Str) -> sheets.Sheet { sheets.read("a test's file", text) }

// A case's inputs as CSV, and its one result in each system. Its id defaults to its place, from 1.
pub data Row { id: Text? = none, inputs: Text = "", was: Text, now: Text }

// A case whose result was 100.
pub fn Row.raised(inputs: Str, rise: Int) -> Row { Row { inputs, was: "100", now: "{100 + rise}" } }

// Returns CASES, OLD and NEW. `inputs` has the names of the input fields, as CSV.
pub fn files_of(inputs: Str, field: Str, rows: [Row]) -> (Text, Text, Text) {
  comma = if inputs.is_empty() { "" } else { "," }
  var cases = "id{comma}{inputs}\n", before = "id,{field}\n", after = "id,{field}\n"
  for at, row in rows {
    id = row.id else "{at + 1}"
    cases.add("{id}{comma}{row.inputs}\n")
    before.add("{id},\"{row.was}\"\n")
    after.add("{id},\"{row.now}\"\n")
  }

  (cases, before, after)
}

pub fn study_of_fees(
  inputs: Str,
  rows: [Row],
  approved: Str = "field,amount",
  format: Format = Format {},
) -> Study {
  (cases, before, after) = files_of(inputs, "fee", rows)
  study_of(cases, before, after, approved, format)
}
