// Runs the real main with --by.
import server/scenarios { CommandResult, run_command, write_file }
import ./test_helpers/command { added_sections, with_files }

const regions = """
  id,region,type
  A,west,new
  B,north,new
  C,south,renewal
  D,north,renewal
  E,east,new
  F,north,new
  G,west,renewal
  """

const old_fees = "id,fee,levy\nA,100,10\nB,100,10\nC,80,10\nD,80,10\nE,100,10\nF,100,10\nG,80,10"

const new_fees =
  "id,fee,levy\nA,100,10\nB,125,12\nC,67.50,10\nD,130,10\nE,100,10\nF,100,10\nG,80,10"

fn broken_down(by_options: Str, other_options: Str = "") -> Text {
  added_sections(by_options, "cases old new {other_options}").join("\n\n")
}

test "a row has its cases and what its mismatches come to, and the most disagreeing is first"
    with scenarios {
  with_files(regions, old_fees, new_fees, () => {
    expected = """
      Cases compared                7
        agreeing                    4
        differing only as approved  0
        disagreeing                 3
      Mismatches                    4
        in 0 patterns               0
        unexplained                 4

      BY region
        region  cases  disagreeing     fee  levy
        north       3            2     +75    +2
        south       1            1  -12.50
        west        2            0
        east        1            0

      TOTALS OF THE MISMATCHES
        field  new is higher  new is lower
        fee              +75        -12.50
        levy              +2             0

      GROUPS
        difference                        mismatches   total
        fee is higher by 10 to under 100           2     +75
        levy is higher by 1 to under 10            1      +2
        fee is lower by 10 to under 100            1  -12.50

      UNEXPLAINED
        case  field  old    new  difference
        B     fee    100    125  +25
        B     levy    10     12  +2
        C     fee     80  67.50  -12.50
        D     fee     80    130  +50

      """
    expect run_command("cases old new --by region")
      == CommandResult { exit_code: 1, stdout: expected }
  })
}

test "each different input has a section, in the order given, even if nothing disagrees"
    with scenarios {
  with_files(regions, old_fees, old_fees, () => {
    expected = """
      Cases compared                7
        agreeing                    7
        differing only as approved  0
        disagreeing                 0
      Mismatches                    0
        in 0 patterns               0
        unexplained                 0

      BY type
        type     cases  disagreeing
        new          4            0
        renewal      3            0

      BY region
        region  cases  disagreeing
        west        2            0
        north       3            0
        south       1            0
        east        1            0

      """
    expect run_command("cases old new --by type --by region --by type")
      == CommandResult { stdout: expected }
  })
}

test "approved differences are left out, while text and missing results only disagree"
    with scenarios {
  after = "id,fee,levy\nA,100,10\nB,100,10.25\nC,85,10\nD,85,11\nF,n/a,10\nG,80,10"
  with_files(regions, old_fees, after, () => {
    write_file("ok", "field,amount,when\n" + `fee,+5,"type is ""renewal"""`)
    expect broken_down("--by region", "--approved ok") == """
      BY region
        region  cases  disagreeing   levy
        north       3            3  +1.25
        east        1            1
        west        2            0
        south       1            0
      """

    report = run_command("cases old new --approved ok --by region").stdout
    titles = report.split_text("\n\n").map(each => each.cut('\n').0)
    expect titles[2..5] == ["APPROVED BUT UNCHANGED", "BY region", "TOTALS OF THE MISMATCHES"]
  })
}

test "opposite errors in a row don't cancel out" with scenarios {
  after = "id,fee,levy\nA,125,10\nB,175,10\nC,80,10\nD,67.50,10\nE,100,10\nF,100,10\nG,55,10"
  with_files(regions, old_fees, after, () => {
    expect broken_down("--by region") == """
      BY region
        region  cases  disagreeing             fee
        west        2            2     +25 and -25
        north       3            2  +75 and -12.50
        south       1            0
        east        1            0
      """
  })
}

test "equal numbers share a row outside a --text column, and so do blanks" with scenarios {
  cases = "id,sites,code\nA,2.0,007\nB,,7\nC,2,7\nD,1,007\nE, ,"
  before = "id,fee\nA,100\nB,100\nC,100\nD,100\nE,100"
  with_files(cases, before, "id,fee\nA,100\nB,100\nC,1300\nD,100\nE,97", () => {
    expect broken_down("--by sites --by code", "--text code") == """
      BY sites
        sites    cases  disagreeing     fee
        2.0          2            1  +1,200
        (blank)      2            1      -3
        1            1            0

      BY code
        code     cases  disagreeing     fee
        7            2            1  +1,200
        (blank)      1            1      -3
        007          2            0
      """
  })
}

test "a date has one row however it's written, and a change of text has no column" with scenarios {
  cases = "id,filed\nA,2026-03-01\nB,27/02/2026\nC,2026-02-27"
  with_files(cases, "id,status\nA,ok\nB,ok\nC,ok", "id,status\nA,ok\nB,ok\nC,held", () => {
    expect broken_down("--by filed", "--dates dmy") == """
      BY filed
        filed       cases  disagreeing
        27/02/2026      2            1
        2026-03-01      1            0
      """
  })
}

test "a value that could be misread is quoted, as in a sample" with scenarios {
  fees = "id,fee\nA,1\nB,1\nC,1\nD,1"
  with_files("id,region\nA,(blank)\nB,\nC,west\u{a0}\nD,west", fees, fees, () => {
    expect broken_down("--by region").lines()[2..] == [
      `  "(blank)"         1            0`,
      `  (blank)           1            0`,
      `  "west\u{a0}"      1            0`,
      `  west              1            0`,
    ]
  })
}

test "a line break in an input's name doesn't break its section" with scenarios {
  with_files("id,\"home\nregion\"\nA,west", "id,fee\nA,1", "id,fee\nA,2", () => {
    expect broken_down("--by 'home\nregion'") == """
      BY home\u{fffd}region
        home\u{fffd}region  cases  disagreeing  fee
        west             1            1   +1
      """
  })
}

test "--by does nothing to the list" with scenarios {
  with_files(regions, old_fees, new_fees, () => {
    listed = run_command("cases old new --list --by region")
    expect listed.exit_code == 1 and listed == run_command("cases old new --list")
  })
}

test "--by may name only an input that isn't ignored, even for the list" with scenarios {
  (name, options) = each(
    ("levy", ""),
    ("id", ""),
    ("Region", ""),
    ("region", "--ignore region"),
    ("region", "--ignore-input region"),
  )
  output = each("", "--list")
  with_files(regions, old_fees, new_fees, () => {
    stderr = "oldnew: --by: \"{name}\" isn't an input, or is ignored\n"
    expect run_command("cases old new --by type --by {name} {options} {output}")
      == CommandResult { exit_code: 2, stderr }
  })
}
