// Whatever the options say of the columns, no difference in a result goes missing in silence.
import csv
import server/scenarios { run_command }
import ../test_helpers/command { with_files, with_rows }
import ../test_helpers/fixtures { Row }

type Name = id | fee | tax | stamp | note

// Any name may be an input, a result, both or neither. Both systems also give a `total`.
data Layout { inputs: List<Name>, old_results: List<Name>, new_results: List<Name> }

fn columns_of(names: [Name]) -> List<Text> {
  Set.of(names.filter(each => each != :id).map(each => copy each.name)).keys()
}

fn one_case(columns: [Text], value: Str) -> Text {
  "id{columns.map(name => ",{name}").join("")}\na{",{value}".repeat(columns.size)}"
}

fn named_in(report: Str) -> List<Text> {
  names = report.lines().filter_map(line => line.strip_prefix("Results not compared: "))
  names.flat_map(line => line.split_text(", ").map(name => copy name))
}

// Every result differs, so one was compared just if it has a mismatch.
test "every result is either compared or named in the report as not compared" (
  layout: Layout,
  dropped: List<Name>,
  dropped_inputs: List<Name>,
) with scenarios {
  inputs = columns_of(layout.inputs)
  ignored = dropped.filter(name => {
    name == :id or (layout.inputs + layout.old_results + layout.new_results).has(name)
  })

  // A result that only one system has is refused unless it's ignored.
  shared = (layout.old_results + layout.new_results).filter(name => not ignored.has(name))
  before = columns_of(layout.old_results + shared) + ["total"]
  after = columns_of(layout.new_results + shared) + ["total"]
  results = Set.of(before + after).keys()
  var command = "cases old new"
  for each in ignored { command.add(" --ignore {each.name}") }
  for each in dropped_inputs {
    if each == :id or layout.inputs.has(each) { command.add(" --ignore-input {each.name}") }
  }

  with_files(one_case(inputs, "0"), one_case(before, "1"), one_case(after, "2"), () => {
    compared = csv.rows(run_command("{command} --list").stdout, ',')[1..].map(row => row[1])
    named = named_in(run_command(command).stdout)
    expect (compared + named).sorted() == results.sorted()
    expect named == columns_of(ignored).filter(name => results.has(name))
  })
}

const codes: List<Text> = [
  "", " ", "0", "7", " 7 ", "007", "+7", "7.0", "£7", "1000", "1,000", "2026-03-01", "1/3/2026",
  "01/03/2026",
]

test "two cells of a --text column agree just if they're written the same" with scenarios {
  var rows = List<Row>(), differing = List<Text>()
  for i, was in codes {
    for j, now in codes {
      rows.push(Row { id: "{i}-{j}", was, now })
      if was.trim() != now.trim() { differing.push("{i}-{j}") }
    }
  }

  formats = each("", "--thousands --currency £ --dates dmy")
  with_rows("", "code", rows, () => {
    listed = csv.rows(run_command("cases old new --list --text code {formats}").stdout, ',')
    expect listed[1..].map(row => row[0]).sorted() == differing.sorted()
  })
}
