// These tests run the real main on a simulated machine.
import csv
import server/scenarios { CommandResult, run_command, start_command, write_file }
import ./test_helpers/command { with_files, with_rows }
import ./test_helpers/fixtures { Row }

fn with_one_case(scene: fn()) {
  with_files("id,x\na,1", "id,fee\na,5", "id,fee\na,5.00", scene)
}

fn refused(message: Str) -> CommandResult {
  CommandResult { exit_code: 2, stderr: "oldnew: {message}\n" }
}

test "it exits with 0 if the systems agree, and with 1 if they don't" with scenarios {
  with_one_case(() => {
    expect run_command("cases old new").exit_code == 0
    write_file("new", "id,fee\na,5.01")
    expect run_command("cases old new").exit_code == 1
  })
}

test "approved differences are set aside, and an approval that excused nothing shows"
    with scenarios {
  with_files("id\na\nb\nc", "id,fee\na,5\nb,5\nc,5", "id,fee\na,5\nb,7\nc,7", () => {
    write_file("ok", "field,amount,case,reason\nfee,2,b,New rate\nfee,2,c,New rate\nfees,-1,,")
    expected = """
      Cases compared                3
        agreeing                    1
        differing only as approved  2
        disagreeing                 0
      Mismatches                    0
        in 0 patterns               0
        unexplained                 0

      APPROVED DIFFERENCES
        field  amount  cases  reason
        fee        +2      2  New rate
        fees       -1      0

      UNUSED APPROVALS
        field  amount  case   reason
        fees       -1  (any)

      """
    expect run_command("cases old new --approved ok") == CommandResult { stdout: expected }
  })
}

test "every --approved file counts, each with its own header" with scenarios {
  cases = "id,type\nA,new\nB,new\nC,renewal\n"
  with_files(cases, "id,fee\nA,10\nB,10\nC,10\n", "id,fee\nA,15\nB,17\nC,10\n", () => {
    write_file("a.csv", "field,amount,reason\nfee,5,New rate\n")
    write_file("b.csv", "reason,case,amount,field\nWaiver ended,B,7,fee\n")
    expected = """
      Cases compared                3
        agreeing                    1
        differing only as approved  2
        disagreeing                 0
      Mismatches                    0
        in 0 patterns               0
        unexplained                 0

      APPROVED DIFFERENCES
        field  amount  cases  reason
        fee        +5      1  New rate
        fee        +7      1  Waiver ended

      """
    expect run_command("cases old new --approved a.csv --approved b.csv")
      == CommandResult { stdout: expected }
  })
}

test "an approval that excused nothing shows, even beside a like one that was used" with scenarios {
  with_files("id\na\nb", "id,fee\na,5\nb,5", "id,fee\na,7\nb,5", () => {
    write_file("ok", "field,amount,case,reason\nfee,2,a,Rate\nfee,2,b,Rate\nfee,2,typo,Rate")
    expect run_command("cases old new --approved ok").stdout.ends_with("""
      UNUSED APPROVALS
        field  amount  case  reason
        fee        +2  b     Rate
        fee        +2  typo  Rate

      """)
  })
}

test "errors that add up to nothing are still reported" with scenarios {
  with_files("id\na\nb", "id,fee\na,50\nb,50", "id,fee\na,70\nb,30", () => {
    result = run_command("cases old new")
    expect result.exit_code == 1
    expect result.stdout.contains(
      "field  new is higher  new is lower\n  fee              +20           -20\n"
    )
  })
}

const example_cases: [u8] = embed "../example/cases.csv"
const example_old: [u8] = embed "../example/old.csv"
const example_new: [u8] = embed "../example/new.csv"
const example_approved: [u8] = embed "../example/approved.csv"
const example_report: [u8] = embed "../example/report.txt"

test "the example's report names the faults that were planted in it" with scenarios {
  with_files(example_cases.utf8_lossy(), example_old.utf8_lossy(), example_new.utf8_lossy(), () => {
    write_file("ok", example_approved)
    expect run_command("cases old new --approved ok")
      == CommandResult { exit_code: 1, stdout: example_report.utf8_lossy() }
  })
}

test "the example breaks down by region as README.md shows" with scenarios {
  with_files(example_cases.utf8_lossy(), example_old.utf8_lossy(), example_new.utf8_lossy(), () => {
    write_file("ok", example_approved)
    expect run_command("cases old new --approved ok --by region").stdout.contains("""
      BY region
        region   cases  disagreeing               fee    levy
        north      122           26  +100 and -340.73  +52.73
        west       127           18           +164.68  +61.16
        east       110           17              +125  +62.21
        (blank)     22           13                     +4.51
        south      119           10               +50  +38.43

      TOTALS OF THE MISMATCHES
      """)
  })
}

// Cases a to c have this kind, and their status changes.
fn with_changed_status(kind: Str, scene: fn()) {
  with_files(
    "id,kind\na,{kind}\nb,{kind}\nc,{kind}\nd,y\ne,y\nf,y",
    "id,status\na,paid\nb,paid\nc,paid\nd,paid\ne,paid\nf,paid",
    "id,status\na,{kind}\nb,{kind}\nc,{kind}\nd,paid\ne,paid\nf,paid",
    scene,
  )
}

test "the options set how small a pattern may be, and how many samples it has" with scenarios {
  with_changed_status("x", () => {
    expect run_command("cases old new --samples 0").stdout.ends_with("""
      PATTERNS
      1. status changes from "paid" to "x" when kind is "x"
         Explains 3 mismatches.
         Covers 3 cases: 3 disagreeing, 0 agreeing.

      """)
    expect run_command("cases old new --min-cases 4").stdout.ends_with("""
      UNEXPLAINED
        case  field    old  new  difference
        a     status  paid    x  text
        b     status  paid    x  text
        c     status  paid    x  text

      """)
  })
}

test "a cell can't put control characters or extra lines in the report" with scenarios {
  with_changed_status("\"\u{1b}[2J\nforged\"", () => {
    report = run_command("cases old new --min-cases {each(3, 4)}").stdout
    expect report.contains("forged") and not report.has(0x1b)
    expect not report.lines().any(line => line.trim().starts_with("forged"))
  })
}

test "a quote in a value can't pass for the end of a term" with scenarios {
  with_changed_status(`"x"" and id is ""d"`, () => {
    expect run_command("cases old new").stdout.contains(
      `1. status changes from "paid" to "x\" and id is \"d" when kind is "x\" and id is \"d"`
    )
  })
}

test "values that differ only by an unseen character aren't printed alike" with scenarios {
  with_files("id\na", "id,status\na,paid", "id,status\na,paid\u{200e}", () => {
    expect run_command("cases old new").stdout.ends_with(`paid  "paid\u{200e}"  text` + "\n")
  })
}

test "--list has a row for each difference, and no cell that a spreadsheet would run"
    with scenarios {
  cases = "id,kind\na,x\nb,x\nc,x\nd,y\ne,y\nf,y\ng,y"
  before = "id,fee\na,9\nb,9\nc,9\nd,9\ne,9\nf,9\ng,9"
  with_files(cases, before, "id,fee\na,7.50\nb,7.50\nc,7.50\nd,10\ne,=1+1\nf,9", () => {
    write_file("ok", "field,amount,reason\nfee,1,=New rate")
    expected = """
      case,field,old,new,difference,status,pattern,group,reason
      a,fee,9,7.50,-1.5,explained,1,fee is lower by 1.50,
      b,fee,9,7.50,-1.5,explained,1,fee is lower by 1.50,
      c,fee,9,7.50,-1.5,explained,1,fee is lower by 1.50,
      e,fee,9,'=1+1,,unexplained,,fee has assorted changes of text,
      g,,,,,unexplained,,no result from the new system,
      d,fee,9,10,1,approved,,,'=New rate

      """
    result = run_command("cases old new --approved ok --list")
    expect result.exit_code == 1
    expect csv.rows(result.stdout, ',') == csv.rows(expected, ',')
  })
}

test "bad input exits with 2, and says where it is" with scenarios {
  with_one_case(() => {
    expect run_command("cases old gone") == refused("gone: no such file or folder")
    expect run_command("cases old new --key ref") == refused(`cases: there's no column "ref"`)
    write_file("new", "id,fee\na,5\na,6")
    expect run_command("cases old new") == refused(`new: line 3: case "a" appears twice`)
    expect run_command("cases old").exit_code == 2
  })
}

test "approvals that can't be read stop the run, even if the systems agree" with scenarios {
  with_one_case(() => {
    expect run_command("cases old new --approved ok") == refused("ok: no such file or folder")
    write_file("ok", "field,amount\nfee,any")
    write_file("good", "field,amount\nfee,1")
    for files in ["ok", "ok --approved good", "good --approved ok"] {
      expect run_command("cases old new --approved {files}") == refused(
        `ok: line 2: the amount "any" must be a number, such as +5 or -0.01, `
          + "or be like +3.5% or +15 per sites"
      )
    }
  })
}

test "--ignore leaves out only the columns that it names" with scenarios {
  with_files("x,id\n1,a", "id,fee,ran,by\na,5,mon,ann", "id,fee,ran,by\na,5,tue,bo", () => {
    expect run_command("cases old new --key id --ignore ran").exit_code == 1
    expect run_command("cases old new --key id --ignore ran --ignore by").exit_code == 0
  })
}

// `fee` is both an input and a result, and only the old system has a `stamp`.
fn with_two_fees(scene: fn()) {
  with_files(
    "id,fee,note\nA,1,x\nB,2,y\n",
    "id,fee,levy,stamp\nA,10,1,t1\nB,10,1,t2\n",
    "id,fee,levy\nA,99,1\nB,10,1\n",
    scene,
  )
}

test "the report names each result that --ignore drops, once and in the order given"
    with scenarios {
  with_two_fees(() => {
    expected = """
      Cases compared                2
        agreeing                    2
        differing only as approved  0
        disagreeing                 0
      Mismatches                    0
        in 0 patterns               0
        unexplained                 0

      Results not compared: stamp, fee

      """
    expect run_command("cases old new --ignore stamp --ignore note --ignore fee --ignore stamp")
      == CommandResult { stdout: expected }
  })
}

test "--ignore-input leaves the result of the same name to be compared" with scenarios {
  with_two_fees(() => {
    expected = """
      Cases compared                2
        agreeing                    1
        differing only as approved  0
        disagreeing                 1
      Mismatches                    1
        in 0 patterns               0
        unexplained                 1

      Results not compared: stamp

      TOTALS OF THE MISMATCHES
        field  new is higher  new is lower
        fee              +89             0

      GROUPS
        difference                        mismatches  total
        fee is higher by 10 to under 100           1    +89

      UNEXPLAINED
        case  field  old  new  difference
        A     fee     10   99  +89

      """
    expect run_command("cases old new --ignore-input fee --ignore stamp")
      == CommandResult { exit_code: 1, stdout: expected }
  })
}

test "an input that --ignore-input drops is in no condition" with scenarios {
  with_changed_status("x", () => {
    expect run_command("cases old new").stdout.contains("when kind is")
    expect not run_command("cases old new --ignore-input kind").stdout.contains("kind")
  })
}

test "--ignore-input is refused for a column that's only a result" with scenarios {
  with_two_fees(() => {
    expect run_command("cases old new --ignore-input levy --ignore-input fee --ignore stamp")
      == refused(`--ignore-input: cases has no column "levy"`)
  })
}

test "--text compares a column as it's written" with scenarios {
  with_files(
    "id,type\nA,new\nB,new\nC,new\n",
    "id,code,fee\nA,007,007\nB,1.10,5\nC, 042 ,5\n",
    "id,code,fee\nA,7,7.0\nB,1.1,5\nC,042,5\n",
    () => {
      expected = """
        Cases compared                3
          agreeing                    1
          differing only as approved  0
          disagreeing                 2
        Mismatches                    2
          in 0 patterns               0
          unexplained                 2

        GROUPS
          difference                         mismatches  total
          code has assorted changes of text           2

        UNEXPLAINED
          case  field   old  new  difference
          A     code    007    7  text
          B     code   1.10  1.1  text

        """
      expect run_command("cases old new --text code")
        == CommandResult { exit_code: 1, stdout: expected }
      expect run_command("cases old new --text codes --text code")
        == refused(`--text: no file has a column "codes"`)
    },
  )
}

test "a line break around a cell is ignored, even with --text" with scenarios {
  with_files("id,t\n1,a\n", "id,code\n1,A7\n", "id,code\n1,\"A7\n\"\n", () => {
    expect run_command("cases old new --text code").exit_code == 0
  })
}

test "a condition names a --text input as it's written" with scenarios {
  with_changed_status("007", () => {
    write_file("cases", "id,kind\na,007\nb,007\nc,007\nd,7\ne,7\nf,7")
    expect run_command("cases old new --text kind").stdout.contains(`when kind is "007"`)
  })
}

test "--text is about the results, and not the columns of the approvals" with scenarios {
  with_files("id\na", "id,fee,amount\na,1,1", "id,fee,amount\na,2,2", () => {
    write_file("ok", "field,amount\nfee,1\namount,1")
    expect run_command("cases old new --approved ok --text amount --list").stdout.ends_with("""
      a,amount,1,2,,unexplained,,amount has assorted changes of text,
      a,fee,1,2,1,approved,,,

      """)
  })
}

test "--thousands and --currency read results and approved amounts" with scenarios {
  with_files(
    "id,type\nA,new\nB,new\nC,new\nD,new\nE,new\nF,new\n",
    "id,fee\nA,\"£1,200.00\"\nB,-£5\nC,£999.50\nD,$5\nE,\"1,20\"\nF,£200\n",
    "id,fee\nA,1200\nB,£-5.00\nC,\"£1,024.50\"\nD,£5\nE,120\nF,\"1,200\"\n",
    () => {
      write_file("ok", "field,amount,case,reason\nfee,\"+£1,000\",F,Back fees\n")
      expected = """
        Cases compared                6
          agreeing                    2
          differing only as approved  1
          disagreeing                 3
        Mismatches                    3
          in 0 patterns               0
          unexplained                 3

        APPROVED DIFFERENCES
          field  amount  cases  reason
          fee    +1,000      1  Back fees

        TOTALS OF THE MISMATCHES
          field  new is higher  new is lower
          fee              +25             0

        GROUPS
          difference                        mismatches  total
          fee has assorted changes of text           2
          fee is higher by 10 to under 100           1    +25

        UNEXPLAINED
          case  field      old        new  difference
          C     fee    £999.50  £1,024.50  +25
          D     fee         $5         £5  text
          E     fee       1,20        120  text

        """
      expect run_command("cases old new --thousands --currency £ --approved ok")
        == CommandResult { exit_code: 1, stdout: expected }
    },
  )
}

test "no format applies to an id, or to a --text column" with scenarios {
  with_files("id\n£5\n5", "id,fee\n£5,£1\n5,2", "id,fee\n£5,1\n5,2", () => {
    expect run_command("cases old new --currency £").exit_code == 0
    expect run_command("cases old new --currency £ --text fee").stdout.ends_with("£1    1  text\n")
  })
}

test "a --currency that could be misread is refused" with scenarios {
  sign = each("", "kr.", "-", "1")
  with_one_case(() => {
    expect run_command("cases old new --currency '{sign}'") == refused(
      "--currency: \"{sign}\" is empty, or has a digit, space, comma, point, plus or minus"
    )
  })
}

test "--dates reads results with slashes" with scenarios {
  with_files(
    "id,type\nA,new\nB,new\nC,new\nD,new\n",
    "id,due\nA,1/3/2026\nB,27/02/2026\nC,30/02/2026\nD,01/03/26\n",
    "id,due\nA,2026-03-01\nB,02/03/2026\nC,2026-03-02\nD,2026-03-01\n",
    () => {
      expected = """
        Cases compared                4
          agreeing                    1
          differing only as approved  0
          disagreeing                 3
        Mismatches                    3
          in 0 patterns               0
          unexplained                 3

        GROUPS
          difference                        mismatches  total
          due has assorted changes of text           2
          due is later by 1 to 9 days                1

        UNEXPLAINED
          case  field         old         new  difference
          B     due    27/02/2026  02/03/2026  3 days later
          C     due    30/02/2026  2026-03-02  text
          D     due      01/03/26  2026-03-01  text

        """
      expect run_command("cases old new --dates dmy")
        == CommandResult { exit_code: 1, stdout: expected }
      expect run_command("cases old new --dates ymd") == refused(`--dates: "ymd" isn't dmy or mdy`)
    },
  )
}

test "a fault in February is found in inputs with slashes" with scenarios {
  rows = List.filled_by(48, at => {
    month = at / 4 % 6 + 1
    Row {
      inputs: "{month}/{[2, 11, 19, 27][at % 4]}/{2025 + at / 24}",
      was: "EUR{100 + at}",
      now: "{if month == 2 { 125 + at } else { 100 + at }}",
    }
  })

  with_rows("filed", "fee", rows, () => {
    expected = """
      Cases compared                48
        agreeing                    40
        differing only as approved   0
        disagreeing                  8
      Mismatches                     8
        in 1 pattern                 8
        unexplained                  0

      TOTALS OF THE MISMATCHES
        field  new is higher  new is lower
        fee             +200             0

      GROUPS
        difference           mismatches  total
        fee is higher by 25           8   +200

      PATTERNS
      1. fee is higher by 25 when filed is in February
         Explains 8 mismatches, totaling +200 (+25 each).
         Covers 8 cases: 8 disagreeing, 0 agreeing.

      """
    expect run_command("cases old new --dates mdy --currency EUR --samples 0")
      == CommandResult { exit_code: 1, stdout: expected }
  })
}

test "a reader that goes away ends the tool with 141" with scenarios {
  with_one_case(() => {
    process = start_command("cases old new")
    process.close_output()
    expect process.wait_for_exit(1m) == 141
  })
}
