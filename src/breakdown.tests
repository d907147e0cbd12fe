// Runs the real main with --by.
import server/scenarios { CommandResult, run_command, write_file }
import ./main

const regions = """
  id,region,type
  A,west,new
  B,north,new
  C,south,renewal
  D,north,renewal
  E,east,new
  F,north,new
  G,west,renewal
  """

const old_fees = "id,fee,levy\nA,100,10\nB,100,10\nC,80,10\nD,80,10\nE,100,10\nF,100,10\nG,80,10"

const new_fees =
  "id,fee,levy\nA,100,10\nB,125,12\nC,67.50,10\nD,130,10\nE,100,10\nF,100,10\nG,80,10"

fn with_files(cases: Str, before: Str, after: Str, scene: fn()) {
  scenarios.run(main.main, autostart: false, () => {
    write_file("cases", cases)
    write_file("old", before)
    write_file("new", after)
    scene()
  })
}

// Returns the sections that `by_options` adds, and checks that it changes nothing else.
fn added_sections(by_options: Str, other_options: Str = "") -> Text {
  result = run_command("cases old new {other_options} {by_options}")
  sections = result.stdout.trim_end().split_text("\n\n")
  rest = sections.filter(each => not each.starts_with("BY ")).join("\n\n") + "\n"
  expect CommandResult { ..result, stdout: rest } == run_command("cases old new {other_options}")
  sections.filter(each => each.starts_with("BY ")).join("\n\n")
}

test "each different input has a section, in the order given, even if nothing disagrees"
    with scenarios {
  with_files(regions, old_fees, old_fees, () => {
    expected = """
      Cases compared                7
        agreeing                    7
        differing only as approved  0
        disagreeing                 0
      Mismatches                    0
        in 0 patterns               0
        unexplained                 0

      BY type
        type     cases  disagreeing
        new          4            0
        renewal      3            0

      BY region
        region  cases  disagreeing
        west        2            0
        north       3            0
        south       1            0
        east        1            0

      """
    expect run_command("cases old new --by type --by region --by type")
      == CommandResult { stdout: expected }
  })
}

test "a date has one row however it's written, and a change of text has no column" with scenarios {
  cases = "id,filed\nA,2026-03-01\nB,27/02/2026\nC,2026-02-27"
  with_files(cases, "id,status\nA,ok\nB,ok\nC,ok", "id,status\nA,ok\nB,ok\nC,held", () => {
    expect added_sections("--by filed", "--dates dmy") == """
      BY filed
        filed       cases  disagreeing
        27/02/2026      2            1
        2026-03-01      1            0
      """
  })
}

test "a value that could be misread is quoted, as in a sample" with scenarios {
  fees = "id,fee\nA,1\nB,1\nC,1\nD,1"
  with_files("id,region\nA,(blank)\nB,\nC,west\u{a0}\nD,west", fees, fees, () => {
    expect added_sections("--by region").lines()[2..] == [
      `  "(blank)"         1            0`,
      `  (blank)           1            0`,
      `  "west\u{a0}"      1            0`,
      `  west              1            0`,
    ]
  })
}

test "--by does nothing to the list" with scenarios {
  with_files(regions, old_fees, new_fees, () => {
    listed = run_command("cases old new --list --by region")
    expect listed.exit_code == 1 and listed == run_command("cases old new --list")
  })
}

test "--by may name only an input that isn't ignored, even for the list" with scenarios {
  (name, options) = each(
    ("levy", ""),
    ("id", ""),
    ("Region", ""),
    ("region", "--ignore region"),
    ("region", "--ignore-input region"),
  )
  output = each("", "--list")
  with_files(regions, old_fees, new_fees, () => {
    stderr = "oldnew: --by: \"{name}\" isn't an input, or is ignored\n"
    expect run_command("cases old new --by type --by {name} {options} {output}")
      == CommandResult { exit_code: 2, stderr }
  })
}
