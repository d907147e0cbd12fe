// Builds what the other tests start from, out of CSV text.
import ./amounts { Amount }
import ./pairing
import ./sheets
import ./study { Study }

pub fn amount(text: Str) -> Amount { amounts.read(text) else panic("{text} isn't a number") }

pub fn study_of(cases: Str, before: Str, after: Str) -> Study {
  study.compare(
    pairing.pair(
      sheets.read("cases", cases),
      sheets.read("old", before),
      sheets.read("new", after),
      none,
      [],
    )
  )
}
