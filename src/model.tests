// Runs the whole program on generated cases, and checks what it prints against a plain model. The
// model calls nothing of the program's: it reads each condition back from the report's words.
import csv
import server/scenarios { run_command, write_file }
import ./main

type Kind = shop | farm | mill
type Sites = Int where 1 <= it <= 4
type Shift = Int where -2 <= it <= 2
type Copies = Int where 1 <= it <= 9

// Cases that are alike, with how far the new fee and tax are from the old. Copies make patterns.
data Batch { kind: Kind, sites: Sites, fee: Shift, tax: Shift, is_lost: Bool, copies: Copies }
type Batches = List<Batch> where 1 <= it.size <= 8

// Only a fee that's 1 higher is approved.
fn Batch.has_mismatch(self) -> Bool { @is_lost or @tax != 0 or @fee != 0 and @fee != 1 }

fn Batch.meets(self, term: Str) -> Bool {
  match term.words().list() {
    ["kind", "is", kind] => kind == "\"{@kind.name}\""
    ["kind", "is", "not", kind] => kind != "\"{@kind.name}\""
    ["sites", "is", n] => @sites == number(n)
    ["sites", "is", "not", n] => @sites != number(n)
    ["sites", "is", "at", "least", n] => @sites >= number(n)
    ["sites", "is", "at", "most", n] => @sites <= number(n)
    else => panic("unknown term: {term}")
  }
}

fn Batch.is_under(self, headline: Str) -> Bool {
  if headline.ends_with(" whatever the inputs") { return true }
  condition = headline.cut_text(" when ").1 else panic("no condition: {headline}")
  condition.split_text(" and ").all(term => @meets(term))
}

fn number(text: Str) -> Int { text.to_int() else panic("not a number: {text}") }

fn write_files(cases: [Batch]) {
  var inputs = "id,kind,sites\n", before = "id,fee,tax\n", after = "id,tax,fee\n"
  for id, case in cases {
    inputs.add("{id},{case.kind.name},{case.sites}\n")
    before.add("{id},{10 * case.sites},7\n")
  }

  for id, case in reverse cases {
    if not case.is_lost {
      after.add("{id},{7 + case.tax}.0,{10 * case.sites + case.fee}\n")
    }
  }

  write_file("cases", inputs)
  write_file("old", before)
  write_file("new", after)
  write_file("ok", "field,amount\nfee,1")
}

// Returns each difference as its case, field, amount, and whether it's approved.
fn expected_differences(cases: [Batch]) -> List<Text> {
  var lines = List<Text>()
  for id, case in cases {
    if case.is_lost {
      lines.push("{id}   false")
      continue
    }

    if case.fee != 0 { lines.push("{id} fee {case.fee} {case.fee == 1}") }
    if case.tax != 0 { lines.push("{id} tax {case.tax} false") }
  }

  lines.sorted()
}

fn expected_coverage(cases: [Batch], headline: Str) -> Text {
  covered = cases.filter(case => case.is_under(headline))
  disagreeing = covered.count(case => case.has_mismatch())
  agreeing = covered.count(case => not case.is_lost and case.fee == 0 and case.tax == 0)
  approved = covered.size - disagreeing - agreeing
  rest = if approved == 0 { "" } else { ", {approved} differing only as approved" }
  "   Covers {covered.size} cases: {disagreeing} disagreeing, {agreeing} agreeing{rest}."
}

// Checks one pattern's lines in the report against the cases, and against its rows in the list.
fn check_pattern(cases: [Batch], lines: [Str], rows: [List<Text>]) {
  expect lines[1].starts_with("   Explains {rows.size} mismatches")
  expect lines[2] == expected_coverage(cases, lines[0])
  for row in rows {
    expect cases[number(row[0])].is_under(lines[0])
    direction = if row[4].starts_with("-") { "lower" } else { "higher" }
    expect lines[0].contains(if row[1] == "" { "no result" } else { "{row[1]} is {direction} by" })
  }
}

// Returns how many patterns it checked.
fn check_run(batches: [Batch]) -> Int {
  cases = batches.flat_map(batch => List.filled(batch.copies, batch))
  write_files(cases)
  report = run_command("cases old new --approved ok")
  listing = run_command("cases old new --approved ok --list")
  expect report.exit_code == u8(Int(cases.any(case => case.has_mismatch())))

  rows = csv.rows(listing.stdout, ',')[1..]
  expect rows.map(row => "{row[0]} {row[1]} {row[4]} {row[5] == "approved"}").sorted()
    == expected_differences(cases)

  lines = report.stdout.lines()
  var rank = 0, explained = 0
  for at, line in lines {
    if line.starts_with("{rank + 1}. ") {
      rank += 1
      assigned = rows.filter(row => row[6] == "{rank}")
      check_pattern(cases, lines[at..], assigned)
      explained += assigned.size
    }

    if line.words().list() is ["agrees", id, ..] {
      case = cases[number(id)]
      expect not case.is_lost and case.fee == 0 and case.tax == 0
    }
  }

  expect explained == rows.count(row => row[5] == "explained")
  listed = if lines.find("UNEXPLAINED") is some(at) { lines[at + 2..] } else { lines[..0] }
  expect listed.map(line => copy line.words().list()[0])
    == rows.filter(row => row[5] == "unexplained").map(row => row[0])
  rank
}

test "the report and the list match the model" (batches: Batches) with scenarios {
  scenarios.run(main.main, autostart: false, () => { _ = check_run(batches) })
}

test "the model's checks reach patterns that cover every kind of case" with scenarios {
  quiet = Batch { kind: :shop, sites: 1, fee: 0, tax: 0, is_lost: false, copies: 9 }
  farm = Batch { ..quiet, kind: :farm, fee: 2, tax: -2 }
  batches = [
    quiet,
    quiet,
    farm,
    farm,
    Batch { ..farm, fee: 0, tax: 0, copies: 1 },
    Batch { ..farm, fee: 1, tax: 0, copies: 1 },
    Batch { ..farm, fee: -2, copies: 1 },
    Batch { ..quiet, sites: 4, is_lost: true },
  ]
  scenarios.run(main.main, autostart: false, () => { expect check_run(batches) == 3 })
}
