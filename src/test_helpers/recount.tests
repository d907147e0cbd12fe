// Runs the whole program, and recounts every line that it prints from the model. Only the choices
// that the program is free to make are taken from its output: the groups' names, the conditions and
// which cases are shown.
import csv
import server/scenarios { run_command }
import ./analyst { signed }
import ./model { Approval, Difference, Trial, Verdict, fields, input_of, inputs, meets_all }

// A difference that isn't approved, with where the list puts it. The rank is 0 if it's unexplained.
data Mismatch { difference: Difference, group: Text, rank: Int }

type Recount {
  trial: Trial,
  verdicts: List<Verdict>,
  differences: List<Difference>,
  mismatches: List<Mismatch> = [],
  unread: Deque<Text> = Deque(),  // the report's lines, without their padding
}

// Returns the patterns' headlines.
pub fn check(run: Trial) -> List<Text> {
  run.write_files()
  ids = List.filled_by(run.cases.size, id => id)
  var recount = Recount {
    trial: run,
    verdicts: ids.map(id => run.verdict(id)),
    differences: ids.flat_map(id => run.differences(id)),
  }

  listing = run_command("{run.arguments()} --list")
  report = run_command(run.arguments())
  exit_code = u8(Int(recount.verdicts.has(:disagrees)))
  expect listing.exit_code == exit_code and report.exit_code == exit_code
  recount.check_list(csv.rows(listing.stdout, ',')[1..])

  for line in report.stdout.lines() {
    if not line.is_blank() { recount.unread.push_back(unpadded(line)) }
  }

  recount.check_summary()
  recount.check_approvals()
  recount.check_unused_approvals()
  recount.check_unchanged()
  for at, input in run.by_inputs {
    if not run.by_inputs[..at].has(input) { recount.check_breakdown(input) }
  }

  recount.check_totals()
  recount.check_groups()
  headlines = recount.check_patterns()
  recount.check_unexplained()
  expect recount.unread.first() is none
  headlines
}

fn unpadded(line: Str) -> Text { line.words().list().join(" ") }

fn Recount.next_line(edit self) -> Text { @unread.pop_front() else "(the end of the report)" }

fn Recount.expect_line(edit self, line: Str) {
  printed = @next_line()
  expect printed == unpadded(line)
}

fn Recount.expect_table(edit self, title: Str, header: Str, rows: [Text]) {
  if rows.is_empty() { return }
  @expect_line(title)
  @expect_line(header)
  for row in rows { @expect_line(row) }
}

fn Recount.check_list(edit self, rows: [List<Text>]) {
  expect rows.size == @differences.size
  for each in @differences {
    row = rows.first_where(row => row[0] == "{each.id}" and row[1] == each.field)
      else panic("{each} isn't listed")
    change = each.amount.map(analyst.plain) else analyst.shift(each.was, each.now) else ""
    (was, now) = @trial.written(each)
    expect row[2..5] == [defused(was), defused(now), change]
    if each.approval is some(credited) {
      expect row[5..] == ["approved", "", "", credited.reason]
      continue
    }

    rank = row[6].to_int() else 0
    expect row[5] == if rank == 0 { "unexplained" } else { "explained" }
    expect @trial.is_in(each, row[7])
    expect row[8..] == [""]
    @mismatches.push(Mismatch { difference: each, group: row[7], rank })
  }
}

// A spreadsheet would run a cell such as -EUR5 as a formula, but not -5 or -£5.
fn defused(cell: Str) -> Text {
  if cell.starts_with("-EUR") { "'{cell}" } else { cell }
}

fn Recount.pattern_count(self) -> Int { @mismatches.map(each => each.rank).max() else 0 }

fn Recount.check_summary(edit self) {
  @expect_line("Cases compared {@trial.cases.size}")
  @expect_line("agreeing {@verdicts.count(each => each == :agrees)}")
  @expect_line("differing only as approved {@verdicts.count(each => each == :approved)}")
  @expect_line("disagreeing {@verdicts.count(each => each == :disagrees)}")
  @expect_line("Mismatches {@mismatches.size}")
  @expect_line(
    "in {@pattern_count().with_noun("pattern")} {@mismatches.count(each => each.rank > 0)}"
  )
  @expect_line("unexplained {@mismatches.count(each => each.rank == 0)}")
}

fn Recount.when_heading(self) -> Text {
  if @trial.approvals.all(each => each.when.is_empty()) { "" } else { "when" }
}

fn approval_row(approval: Approval, cases: Str, remark: Str) -> Text {
  number = signed(approval.amount)
  amount = if approval.unit == :percent {
    number.replace(",", "").without_trailing_zeros()
  } else {
    number
  }

  "{approval.field} {amount}{approval.unit.suffix} {cases} {approval.when.join(" and ")} {remark}"
}

// Returns the approvals that share each line.
fn Recount.approval_lines(self) -> List<List<Approval>> {
  @trial.merged_approvals().group_by(each => Approval { ..each, case: none }).values()
}

fn Recount.check_approvals(edit self) {
  rows = @approval_lines().map(line => {
    cases = @differences.count(each => each.approval is some(used) and line.has(used))
    approval_row(line[0], "{cases}", line[0].reason)
  })

  @expect_table("APPROVED DIFFERENCES", "field amount cases {@when_heading()} reason", rows)
}

fn Recount.check_unused_approvals(edit self) {
  var rows = List<Text>()
  for kept in @trial.merged_approvals() {
    if @differences.any(each => each.approval == kept) { continue }
    rows.push(approval_row(kept, kept.case.map(id => "{id}") else "(any)", kept.reason))
  }

  @expect_table("UNUSED APPROVALS", "field amount case {@when_heading()} reason", rows)
}

fn Recount.check_unchanged(edit self) {
  var rows = List<Text>()
  for line in @approval_lines() {
    if line[0].when.is_empty() and line[0].unit == :money { continue }
    all_ids = List.filled_by(@trial.cases.size, id => id)
    ids = all_ids.filter(id => line.any(each => @trial.is_unchanged(each, id)))
    samples = ids.first_items(@trial.samples).map(id => "{id}").join(", ")
    if not ids.is_empty() { rows.push(approval_row(line[0], "{ids.size}", samples)) }
  }

  @expect_table("APPROVED BUT UNCHANGED", "field amount cases {@when_heading()} samples", rows)
}

fn amounts_of(mismatches: [Mismatch]) -> List<Int> {
  mismatches.filter_map(each => each.difference.amount)
}

fn Recount.check_breakdown(edit self, input: Size) {
  cells = @trial.cases.map(case => case.inputs[input])
  all_ids = List.filled_by(cells.size, id => id)
  totaled = fields.filter(field => not @amounts_among(all_ids, field).is_empty())
  var rows = List<(Int, Text)>()
  for id, cell in cells {
    ids = all_ids.filter(other => analyst.is_same(cells[other], cell))
    if ids[0] != id { continue }
    value = shown(@trial.style.written(cell, id))
    disagreeing = ids.count(each => @verdicts[each] == :disagrees)
    totals = totaled.map(field => each_way(@amounts_among(ids, field)))
    rows.push((disagreeing, "{value} {ids.size} {disagreeing} {totals.join(" ")}"))
  }

  header = "{inputs[input]} cases disagreeing {totaled.join(" ")}"
  @expect_table("BY {inputs[input]}", header, rows.sorted_by(row => -row.0).map(row => row.1))
}

fn Recount.amounts_among(self, ids: [Int], field: Str) -> List<Int> {
  amounts_of(
    @mismatches.filter(each => each.difference.field == field and ids.has(each.difference.id))
  )
}

fn each_way(amounts: [Int]) -> Text {
  if amounts.is_empty() { return "" }
  (rises, falls) = (amounts.filter(amount => amount > 0), amounts.filter(amount => amount < 0))
  if rises.is_empty() or falls.is_empty() { return signed(amounts.sum()) }
  "{signed(rises.sum())} and {signed(falls.sum())}"
}

fn Recount.check_totals(edit self) {
  var rows = List<Text>()
  for field in fields {
    amounts = amounts_of(@mismatches.filter(each => each.difference.field == field))
    if amounts.is_empty() { continue }
    higher = amounts.sum(amount => max(amount, 0))
    rows.push("{field} {signed(higher)} {signed(amounts.sum() - higher)}")
  }

  @expect_table("TOTALS OF THE MISMATCHES", "field new is higher new is lower", rows)
}

fn Recount.check_groups(edit self) {
  var rows = List<Text>()
  for group in @mismatches.group_by(each => each.group).values().sorted_by(group => -group.size) {
    amounts = amounts_of(group)
    total = if amounts.is_empty() { "" } else { signed(amounts.sum()) }
    rows.push("{group[0].group} {group.size} {total}")
  }

  @expect_table("GROUPS", "difference mismatches total", rows)
}

fn Recount.check_patterns(edit self) -> List<Text> {
  var headlines = List<Text>(), weights = List<(Int, Int)>()
  if @pattern_count() > 0 { @expect_line("PATTERNS") }
  for rank in 1..=@pattern_count() {
    assigned = @mismatches.filter(each => each.rank == rank)
    expect assigned.size >= @trial.min_cases
    group = assigned[0].group
    line = @next_line()
    condition = line.strip_prefix("{rank}. {group} ") else panic("\"{line}\" isn't about {group}")
    terms = terms_of(condition)
    expect terms.size <= @trial.max_terms

    // It takes only mismatches that it describes, and leaves none of those unexplained.
    for each in @mismatches {
      is_described =
        each.group == group and meets_all(@trial.cases[each.difference.id].inputs, terms)
      expect if is_described { each.rank > 0 } else { each.rank != rank }
    }

    @expect_line(explains_line(assigned))
    @check_coverage(terms)
    @check_samples(assigned, terms)
    headlines.push("{group} {condition}")
    weights.push((assigned.size, amounts_of(assigned).sum().abs()))
  }

  expect weights.reversed() == weights.sorted()
  headlines
}

fn terms_of(condition: Str) -> List<Text> {
  if condition == "whatever the inputs" { return [] }
  terms = condition.strip_prefix("when ") else panic("not a condition: {condition}")
  terms.split_text(" and ").map(term => copy term)
}

fn explains_line(assigned: [Mismatch]) -> Text {
  start = "Explains {assigned.size.with_noun("mismatch", "mismatches")}"
  amounts = amounts_of(assigned).sorted_by(amount => amount.abs())
  if amounts.is_empty() { return "{start}." }
  (least, most) = (signed(amounts[0]), signed(amounts[amounts.size - 1]))
  range = if least == most { "{least} each" } else { "from {least} to {most}" }
  "{start}, totaling {signed(amounts.sum())} ({range})."
}

fn Recount.check_coverage(edit self, terms: [Text]) {
  var covered = List<Verdict>()
  for id, case in @trial.cases {
    if meets_all(case.inputs, terms) { covered.push(@verdicts[id]) }
  }

  [agreeing, approved, disagreeing] = [Verdict.agrees, :approved, :disagrees].map(
    verdict => covered.count(each => each == verdict)
  ) else panic("there are three")
  rest = if approved == 0 { "" } else { ", {approved} differing only as approved" }
  @expect_line(
    "Covers {covered.size.with_noun("case")}: {disagreeing} disagreeing, {agreeing} agreeing{rest}."
  )
  expect disagreeing * 100 >= covered.size * @trial.min_share
}

fn Recount.check_samples(edit self, assigned: [Mismatch], terms: [Text]) {
  if @trial.samples == 0 { return }
  named = Set.of(terms.map(input_of)).keys()
  field = fields.find(assigned[0].difference.field)
  @expect_line("case old new {named.map(input => inputs[input]).join(" ")}")

  var unshown = Set.of(assigned.map(each => each.difference.id))
  for _ in 0..min(@trial.samples, assigned.size) {
    sample = @next_id()
    expect unshown.has(sample)
    unshown.retain(id => id != sample)
    @expect_line(@sample_row(sample, field, named))
    if @verdicts.all(each => each == :disagrees) { continue }

    similar = @next_id()
    expect @verdicts[similar] == if @verdicts.has(:agrees) { :agrees } else { :approved }
    @expect_line("{@sample_row(similar, field, named)} {@other_inputs(sample, similar, named)}")
  }
}

// Looks ahead to the case in the next row of samples.
fn Recount.next_id(self) -> Int {
  line = @unread.first() else panic("a sample is missing")
  line.words().get(1)?.to_int() else panic("not a sample: {line}")
}

fn shown(cell: Str) -> Text {
  if cell.is_empty() { "(blank)" } else { cell }
}

fn Recount.answer(self, cells: List<Text>?, field: Size?, turn: Int) -> Text {
  given = cells else return "(missing)"
  if field is some(at) { shown(@trial.style.written(given[at], turn)) } else { "(given)" }
}

fn Recount.sample_row(self, id: Int, field: Size?, named: [Size]) -> Text {
  case = @trial.cases[id]
  cells = named.map(input => shown(@trial.style.written(case.inputs[input], id))).join(" ")
  answers = "{@answer(case.before, field, id)} {@answer(case.after, field, id + 1)}"
  "{@verdicts[id].name} {id} {answers} {cells}"
}

fn Recount.other_inputs(self, sample: Int, similar: Int, named: [Size]) -> Text {
  var names = List<Text>()
  for at, name in inputs {
    is_same = analyst.is_same(@trial.cases[sample].inputs[at], @trial.cases[similar].inputs[at])
    if not is_same and not named.has(at) { names.push(name) }
  }

  if names.is_empty() { "" } else { "(also differs in {names.join(", ")})" }
}

fn Recount.check_unexplained(edit self) {
  rows = @mismatches.filter(each => each.rank == 0).map(mismatch => {
    each = mismatch.difference
    if each.field.is_empty() { return "{each.id} {@trial.cases[each.id].lack()}" }
    change = each.amount.map(signed) else analyst.shift(each.was, each.now) else "text"
    (was, now) = @trial.written(each)
    "{each.id} {each.field} {shown(was)} {shown(now)} {change}"
  })

  @expect_table("UNEXPLAINED", "case field old new difference", rows)
}
