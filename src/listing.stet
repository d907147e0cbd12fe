// Lists every difference as CSV, with what became of it, for a spreadsheet.
import csv
import ./amounts
import ./differences { Difference }
import ./findings { Findings }
import ./groups { Mismatch }
import ./study { Case, Study }

pub fn text(compared: Study, found: Findings) -> Text {
  var out = csv.Writer.for_people(',', line_ending: :lf)
  out.write_row([
    "case", "field", "old", "new", "difference", "status", "pattern", "group", "reason",
  ])
  for at, pattern in found.patterns {
    for mismatch in pattern.mismatches {
      out.write_row(mismatch_row(compared, mismatch, "explained", "{at + 1}"))
    }
  }

  for mismatch in found.unexplained {
    out.write_row(mismatch_row(compared, mismatch, "unexplained", ""))
  }

  for case in compared.cases {
    for credit in case.approved {
      reason = compared.approvals.reasons.value_at(credit.approval)
      out.write_row(facts(case, credit.difference) + ["approved", "", "", reason])
    }
  }

  "\u{feff}{out.take_text()}"  // Excel needs the byte-order mark to read UTF-8.
}

fn mismatch_row(compared: Study, mismatch: Mismatch, status: Text, rank: Text) -> List<Text> {
  facts(compared.cases[mismatch.case], mismatch.difference)
    + [status, rank, mismatch.symptom.describe(), ""]
}

fn facts(case: Case, difference: Difference) -> List<Text> {
  change = match difference.change {
    :amount(amount) => amounts.plain(amount)
    :days(days) => differences.days_text(days)
    :text | :no_result(_) => ""
  }

  [case.pair.id, difference.field else "", difference.before.text, difference.after.text, change]
}
