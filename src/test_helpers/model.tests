// A plain model of one run: its files as they're written, and the differences in them. It calls
// nothing of the program's. A case's id is its position, and amounts are in thousandths.
import server/scenarios { write_file }
import ./analyst
import ./office { Style }

pub const inputs: List<Text> = ["kind", "sites", "area", "filed"]
pub const fields: List<Text> = ["fee", "tax", "status", "due"]

pub data Case { inputs: List<Text>, before: List<Text>?, after: List<Text>? }

pub table Unit | suffix: Str {
  money        | ""
  percent      | "%"
  per_sites    | " per sites"
  per_area     | " per area"
}

pub data Approval {
  field: Text,
  amount: Int,
  unit: Unit = :money,
  case: Int?,
  when: List<Text> = [],
  reason: Text,
}

pub data Trial {
  cases: List<Case>,
  approvals: List<Approval>,
  file_sizes: List<Size> = [],  // how many approvals each file but the last may have
  style: Style = Style {},      // how the files write the plain cells that are kept here
  max_terms: Int = 3,
  min_cases: Int = 3,
  min_share: Int = 50,
  samples: Int = 3,
  by_inputs: List<Size> = [],
}

// The field is empty if a result is missing.
pub data Difference {
  id: Int,
  field: Text,
  was: Text,
  now: Text,
  amount: Int?,
  approval: Approval?,
}

pub type Verdict = agrees | approved | disagrees

// The new system's rows and columns are in another order than the old system's, and its cells
// are a turn ahead in their style.
pub fn Trial.write_files(self) {
  var cases = "id,{inputs.join(",")}\n", before = "id,{fields.join(",")}\n"
  for id, case in @cases {
    cases.add("{id},{@exported(case.inputs, id).join(",")}\n")
    if case.before is some(cells) { before.add("{id},{@exported(cells, id).join(",")}\n") }
  }

  var after = "{fields.reversed().join(",")},id\n"
  for id, case in reverse @cases {
    if case.after is some(cells) {
      after.add("{@exported(cells.reversed(), id + 1, " ").join(",")}, {id}\n")
    }
  }

  write_file("cases", cases)
  write_file("old", before)
  write_file("new", after)
  var unwritten = @approvals
  for at, size in @file_sizes + [@approvals.size] {
    rest = unwritten.split_off(min(size, unwritten.size))
    write_file("ok{at}", @approvals_file(unwritten, at))
    unwritten = rest
  }
}

fn Trial.exported(self, cells: [Text], turn: Int, margin: Str = "") -> List<Text> {
  cells.map(cell => {
    text = margin + @style.written(cell, turn)
    if text.has(',') { "\"{text}\"" } else { text }
  })
}

// Returns the old and the new cell as their files have them.
pub fn Trial.written(self, difference: Difference) -> (Text, Text) {
  (@style.written(difference.was, difference.id), @style.written(difference.now, difference.id + 1))
}

// Each file begins with another of the columns, `first`.
fn Trial.approvals_file(self, approvals: [Approval], first: Size) -> Text {
  var rows: List<List<Text>> = [["reason", "case", "amount", "when", "field"]]
  for turn, each in approvals {
    case = each.case.map(id => "{id}") else ""
    number =
      @style.written(analyst.plain(each.amount), if each.unit == :percent { 0 } else { turn + 1 })
    when = each.when.join(" and ").replace(`"`, `""`)
    rows.push([each.reason, case, "\"{number}{each.unit.suffix}\"", "\"{when}\"", each.field])
  }

  rows.map(row => (row[first % 5..] + row[..first % 5]).join(",") + "\n").join("")
}

pub fn Trial.arguments(self) -> Text {
  limits = "--max-terms {@max_terms} --min-cases {@min_cases} --min-share {@min_share}"
  approved = List.filled_by(@file_sizes.size + 1, at => "--approved ok{at}").join(" ")
  breakdowns = @by_inputs.map(input => "--by {inputs[input]}").join(" ")
  "cases old new {approved} {limits} {breakdowns} --samples {@samples}{@style.arguments()}"
}

// Rows that approve the same thing are one approval, in the first's place, with the last's reason.
pub fn Trial.merged_approvals(self) -> List<Approval> {
  var merged = List<Approval>()
  for row in @approvals {
    if merged.find_where(each => Approval { ..each, reason: row.reason } == row) is some(at) {
      merged[at] = row
    } else {
      merged.push(row)
    }
  }

  merged
}

// Returns the change that the approval expects in this case, or none if it doesn't apply.
fn Trial.expected(self, approval: Approval, id: Int, was: Int) -> Int? {
  if approval.case is some(named) and named != id { return none }
  if not meets_all(@cases[id].inputs, approval.when) { return none }
  match approval.unit {
    :money => approval.amount
    :percent => to_cents(approval.amount * was.abs(), 100_000)
    :per_sites => to_cents(approval.amount * try analyst.number(@cases[id].inputs[1]), 1000)
    :per_area => to_cents(approval.amount * try analyst.number(@cases[id].inputs[2]), 1000)
  }
}

// Rounds `product / scale` thousandths by hand: a last digit of 5 or more goes away from zero.
fn to_cents(product: Int, scale: Int) -> Int {
  size = product.abs() / scale
  product.sign() * (size - size % 10 + if size % 10 >= 5 { 10 } else { 0 })
}

fn Trial.credited(self, id: Int, field: Str, was: Int, now: Int) -> Approval? {
  excusing = @merged_approvals()
    .filter(each => each.field == field and @expected(each, id, was) == now - was)
  excusing.first_where(each => each.case is not none)
    else excusing.first_where(each => not each.when.is_empty())
    else excusing.first()
}

pub fn Trial.is_unchanged(self, approval: Approval, id: Int) -> Bool {
  at = fields.find(approval.field) else panic("it's a result")
  (some(before), some(after)) = (@cases[id].before, @cases[id].after) else return false
  was = analyst.number(before[at]) else return false
  analyst.number(after[at]) == was and @expected(approval, id, was) is some(change) and change != 0
}

pub fn Trial.differences(self, id: Int) -> List<Difference> {
  (some(before), some(after)) = (@cases[id].before, @cases[id].after)
    else return [Difference { id, field: "", was: "", now: "", amount: none, approval: none }]

  var found = List<Difference>()
  for at, field in fields {
    if analyst.is_same(before[at], after[at]) { continue }
    var each = Difference {
      id,
      field,
      was: before[at],
      now: after[at],
      amount: none,
      approval: none,
    }

    if analyst.number(each.was) is some(was) and analyst.number(each.now) is some(now) {
      each.amount = now - was
      each.approval = @credited(id, field, was, now)
    }

    found.push(each)
  }

  found
}

pub fn Trial.verdict(self, id: Int) -> Verdict {
  found = @differences(id)
  if found.is_empty() { return :agrees }
  if found.all(each => each.approval is not none) { :approved } else { :disagrees }
}

pub fn Case.lack(self) -> Text {
  if @before is none and @after is none { return "no result from either system" }
  "no result from the {if @before is none { "old" } else { "new" }} system"
}

// Says whether a group's name is true of the difference.
pub fn Trial.is_in(self, difference: Difference, group: Str) -> Bool {
  if difference.field.is_empty() { return group == @cases[difference.id].lack() }
  words = group.strip_prefix("{difference.field} ") else return false
  analyst.is_change(difference.was, difference.now, words)
}

// Returns the position of the input that a term such as "sites is 2" names.
pub fn input_of(term: Str) -> Size {
  inputs.find_where(name => term.starts_with("{name} ")) else panic("unknown input: {term}")
}

pub fn meets_all(cells: [Text], terms: [Text]) -> Bool {
  terms.all(term => analyst.meets(cells[input_of(term)], term.cut(' ').1 else ""))
}
