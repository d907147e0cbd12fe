// Builds what the other tests start from, out of CSV text.
import ../amounts { Amount }
import ../approvals
import ../formats { Format }
import ../pairing
import ../sheets
import ../study { Study }

pub fn amount(text: Str) -> Amount { amounts.read(text) else panic("{text} isn't a number") }

pub fn study_of(
  cases: Str,
  before: Str,
  after: Str,
  approved: Str = "field,amount",
  format: Format = Format {},
) -> Study {
  chosen = pairing.Choices { format }
  paired = pairing.pair(sheet(cases), sheet(before), sheet(after), chosen)
  study.compare(paired, approvals.read([sheet(approved)], paired.inputs, chosen))
}

fn sheet(text: Str) -> sheets.Sheet { sheets.read("a test's file", text) }
