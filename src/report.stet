// Words the report for analysts.
import parallel
import printf
import unicode
import ./amounts
import ./approval_sections
import ./breakdown
import ./cells { Cell }
import ./differences { Difference, is_agreed }
import ./findings { Findings, Pattern }
import ./groups { Mismatch, Totals }
import ./layout { indented, section }
import ./quoting
import ./samples { Sample, Sampler }
import ./study { Case, Study }
import ./summary { Summary }

pub fn text(
  compared: Study,
  mismatches: [Mismatch],
  found: Findings,
  sample_count: Size,
  by_inputs: [Size],
) -> Text {
  proved require found.accounts_for(compared)
  proved require mismatches.size == compared.cases.sum(case => case.mismatches.size)

  totals = totals_by_field(compared, mismatches)
  sections = [
    summary_section(summary.of(compared, found), found.patterns.size),
    uncompared_section(compared.uncompared),
    approval_sections.differences(compared),
    approval_sections.unused(compared),
    approval_sections.unchanged_cases(compared, sample_count),
    by_inputs
      .map(input => breakdown_section(compared, mismatches, totals.keys(), input))
      .join("\n"),
    totals_section(totals),
    groups_section(mismatches),
    patterns_section(compared, found.patterns, sample_count),
    unexplained_section(compared, found.unexplained),
  ]
  sections.filter(each => not each.is_empty()).join("\n")
}

fn summary_section(counted: Summary, pattern_count: Size) -> Text {
  rows: List<List<Text>> = [
    ["Cases compared", counted.cases.with_commas()],
    ["  agreeing", counted.agreeing.with_commas()],
    ["  differing only as approved", counted.approved.with_commas()],
    ["  disagreeing", counted.disagreeing.with_commas()],
    ["Mismatches", counted.mismatches.with_commas()],
    ["  in {pattern_count.with_noun("pattern")}", counted.explained.with_commas()],
    ["  unexplained", counted.unexplained.with_commas()],
  ]

  unicode.format_table(rows, [:left, :right])
}

fn uncompared_section(results: [Text]) -> Text {
  if results.is_empty() { return "" }
  "Results not compared: {results.map(quoting.in_list).join(", ")}\n"
}

fn breakdown_section(compared: Study, mismatches: [Mismatch], fields: [Text], input: Size) -> Text {
  rows = breakdown.by_input(compared, mismatches, input).map(row => {
    tally = row.tally
    value = shown(compared.cases[tally.first].pair.inputs[input])
    counted: List<Text> = [value, tally.cases.with_commas(), tally.disagreeing.with_commas()]
    counted + fields.map(field => groups.field_totals(row.mismatches, field).describe())
  })

  name = compared.inputs[input]
  var header: List<Text> = [name, "cases", "disagreeing"]
  header.extend(fields)
  var alignments = List.filled(header.size, unicode.Align.right)
  alignments[0] = :left
  section(printf.replace_control_chars("BY {name}"), header, alignments, rows)
}

// Leaves out a field if none of its mismatches has an amount.
fn totals_by_field(compared: Study, mismatches: [Mismatch]) -> Map<Text, Totals> {
  var by_field = Map.of(compared.fields, field => (field, groups.field_totals(mismatches, field)))
  by_field.retain((_, totals) => totals.higher > 0 or totals.lower > 0)
  by_field
}

fn totals_section(by_field: Map<Text, Totals>) -> Text {
  rows: List<List<Text>> = by_field.map((field, totals) => {
    [field, amounts.signed(totals.higher), amounts.signed(-totals.lower)]
  })

  header: List<Text> = ["field", "new is higher", "new is lower"]
  section("TOTALS OF THE MISMATCHES", header, [:left, :right, :right], rows)
}

fn groups_section(mismatches: [Mismatch]) -> Text {
  rows: List<List<Text>> = groups.gather(mismatches).map(group => {
    total = groups.totals(group.mismatches).describe()
    [group.symptom.describe(), group.mismatches.size.with_commas(), total]
  })

  section("GROUPS", ["difference", "mismatches", "total"], [:left, :right, :right], rows)
}

fn patterns_section(compared: Study, patterns: [Pattern], sample_count: Size) -> Text {
  if patterns.is_empty() { return "" }
  sampler = Sampler(compared)
  picked = parallel.map(patterns, pattern => sampler.pick(pattern, sample_count))
  var entries = List<Text>()
  for at, pattern in patterns {
    examples = samples_table(compared, pattern, picked[at])
    entries.push(headline(compared, at + 1, pattern) + indented("   ", counts(pattern) + examples))
  }

  "PATTERNS\n{entries.join("\n")}"
}

fn headline(compared: Study, rank: Int, pattern: Pattern) -> Text {
  condition = pattern.proposal.condition.describe(compared.inputs)
  printf.replace_control_chars("{rank}. {pattern.proposal.symptom.describe()} {condition}") + "\n"
}

fn counts(pattern: Pattern) -> Text {
  coverage = pattern.coverage
  covered = coverage.disagreeing + coverage.agreeing + coverage.approved
  var lines = "Explains {pattern.mismatches.size.with_noun("mismatch", "mismatches")}"
  total = groups.totals(pattern.mismatches).describe()
  if not total.is_empty() { lines.add(", totaling {total}") }
  if range_of(pattern.mismatches) is some(range) { lines.add(" ({range})") }
  lines.add(
    ".\nCovers {covered.with_noun("case")}: {coverage.disagreeing.with_commas()} disagreeing, "
  )
  lines.add("{coverage.agreeing.with_commas()} agreeing")
  if coverage.approved > 0 {
    lines.add(", {coverage.approved.with_commas()} differing only as approved")
  }

  lines + ".\n"
}

// A group may be a wide band of sizes, and a pattern's own amounts often say more.
fn range_of(mismatches: [Mismatch]) -> Text? {
  changes = mismatches.filter_map(mismatch => mismatch.difference.amount())
  least = try changes.min_by(amount => amount.abs())
  most = try changes.max_by(amount => amount.abs())
  if least == most { return "{amounts.signed(least)} each" }
  "from {amounts.signed(least)} to {amounts.signed(most)}"
}

// Shows the inputs that the condition names. For the rest, it says where a similar case differs.
fn samples_table(compared: Study, pattern: Pattern, picked: [Sample]) -> Text {
  if picked.is_empty() { return "" }
  named = Set.of(pattern.proposal.condition.terms.map(term => term.input)).keys()
  field = compared.fields.find_where(name => pattern.proposal.symptom.field() == name)
  header: List<Text> = ["", "case", "old", "new"]
  var rows: List<List<Text>> = [header + named.map(input => compared.inputs[input])]
  for sample in picked {
    rows.push(sample_row(compared, sample.mismatch.case, field, named))
    similar = sample.similar else continue
    note =
      other_inputs(compared, named, compared.cases[sample.mismatch.case], compared.cases[similar])
    rows.push(sample_row(compared, similar, field, named) + [note])
  }

  unicode.format_table(rows, [:left, :left, :right, :right])
}

fn sample_row(compared: Study, at: Size, field: Size?, named: [Size]) -> List<Text> {
  claim result.size >= 2 and result[1] == quoting.if_needed(compared.cases[at].pair.id)
  claim (result[0] == "  agrees") == is_agreed(compared.fields, compared.cases[at].pair)

  case = compared.cases[at]
  label = match case.outcome() {
    :disagrees => "disagrees"
    :agrees => "  agrees"
    :approved => "  approved"
  }

  row: List<Text> = [
    label,
    quoting.if_needed(case.pair.id),
    answer(case.pair.before, field),
    answer(case.pair.after, field),
  ]
  row + named.map(input => shown(case.pair.inputs[input]))
}

// A pattern of missing results has no field, so it only shows whether there was an answer.
fn answer(cells: read List<Cell>?, field: Size?) -> Text {
  given = cells else return "(missing)"
  shown(given[field else return "(given)"])
}

fn shown(cell: Cell) -> Text {
  if cell.value is :blank { "(blank)" } else { quoting.if_needed(cell.text) }
}

fn other_inputs(compared: Study, named: [Size], case: Case, similar: Case) -> Text {
  var differing = List<Text>()
  for input, name in compared.inputs {
    is_same = case.pair.inputs[input].value == similar.pair.inputs[input].value
    if not is_same and not named.has(input) { differing.push(name) }
  }

  if differing.is_empty() { "" } else { "(also differs in {differing.join(", ")})" }
}

fn unexplained_section(compared: Study, unexplained: [Mismatch]) -> Text {
  rows =
    unexplained.map(mismatch => difference_row(compared.cases[mismatch.case], mismatch.difference))
  header: List<Text> = ["case", "field", "old", "new", "difference"]
  section("UNEXPLAINED", header, [:left, :left, :right, :right], rows)
}

fn difference_row(case: Case, difference: Difference) -> List<Text> {
  id = quoting.if_needed(case.pair.id)
  change = match difference.change {
    :amount(amount) => amounts.signed(amount)
    :days(days) => differences.days_text(days)
    :text => "text"
    :no_result(missing) => return [id, "", "", "", missing.text]
  }

  [id, difference.field else "", shown(difference.before), shown(difference.after), change]
}
