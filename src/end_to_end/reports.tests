// Runs the real main on small files, and checks every byte that it prints.
import server/scenarios { CommandResult, run_command, write_file }
import ../test_helpers/command { with_files, with_rows }
import ../test_helpers/fixtures { Row }

// Makes a file that has so many copies of each row, with ids from 1.
fn file_of(header: Str, runs: [(Size, Str)]) -> Text {
  rows = runs.flat_map(((copies, row)) => List.filled(copies, copy row))
  "id,{header}\n" + List.filled_by(rows.size, at => "{at + 1},{rows[at]}\n").join("")
}

test "--key pairs the cases, whatever the order of the rows and columns" with scenarios {
  cases = "type,ref,sites\nrenewal,A,1\nrenewal,B,2\nrenewal,C,5\nnew,D,1\nnew,E,4\ntransfer,F,2\nnew,G,3\n"
  before = "ref,fee\nA,100\nB,140\nC,260\nD,300\nE,420\nF,90\nG,380\n"
  after = "fee,ref\n380,G\n90.00,F\n420,E\n300,D\n285,C\n165,B\n125,A\n"
  with_files(cases, before, after, () => {
    expected = """
      Cases compared                7
        agreeing                    4
        differing only as approved  0
        disagreeing                 3
      Mismatches                    3
        in 1 pattern                3
        unexplained                 0

      TOTALS OF THE MISMATCHES
        field  new is higher  new is lower
        fee              +75             0

      GROUPS
        difference           mismatches  total
        fee is higher by 25           3    +75

      PATTERNS
      1. fee is higher by 25 when type is "renewal"
         Explains 3 mismatches, totaling +75 (+25 each).
         Covers 3 cases: 3 disagreeing, 0 agreeing.
                    case  old    new  type
         disagrees  A     100    125  renewal
           agrees   D     300    300  new
         disagrees  B     140    165  renewal
           agrees   F      90  90.00  transfer
         disagrees  C     260    285  renewal
           agrees   E     420    420  new       (also differs in sites)

      """
    expect run_command("cases old new --key ref")
      == CommandResult { exit_code: 1, stdout: expected }
  })
}

test "missing results make a pattern, whose sample shows which system answered" with scenarios {
  cases = file_of("channel", [(3, "post"), (5, "web")])
  before = file_of("fee", [(7, "50")])
  after = "id,fee\n4,50\n5,50\n6,50\n7,50\n8,50\n"
  with_files(cases, before, after, () => {
    expected = """
      Cases compared                8
        agreeing                    4
        differing only as approved  0
        disagreeing                 4
      Mismatches                    4
        in 1 pattern                3
        unexplained                 1

      GROUPS
        difference                     mismatches  total
        no result from the new system           3
        no result from the old system           1

      PATTERNS
      1. no result from the new system when channel is "post"
         Explains 3 mismatches.
         Covers 3 cases: 3 disagreeing, 0 agreeing.
                    case      old        new  channel
         disagrees  1     (given)  (missing)  post
           agrees   4     (given)    (given)  web

      UNEXPLAINED
        case  field  old  new  difference
        8                      no result from the old system

      """
    expect run_command("cases old new --samples 1")
      == CommandResult { exit_code: 1, stdout: expected }
  })
}

test "a similar case is labeled as approved if no case agrees" with scenarios {
  cases = file_of("type", [(3, "renewal"), (4, "new")])
  before = file_of("fee,due", [(7, "100,2026-02-28")])
  after = file_of("fee,due", [(3, "101,2026-03-01"), (4, "101,2026-02-28")])
  with_files(cases, before, after, () => {
    write_file("ok", "field,amount,reason\nfee,+1,Rise\n")
    expected = """
      Cases compared                7
        agreeing                    0
        differing only as approved  4
        disagreeing                 3
      Mismatches                    3
        in 1 pattern                3
        unexplained                 0

      APPROVED DIFFERENCES
        field  amount  cases  reason
        fee        +1      7  Rise

      GROUPS
        difference             mismatches  total
        due is later by 1 day           3

      PATTERNS
      1. due is later by 1 day when type is "renewal"
         Explains 3 mismatches.
         Covers 3 cases: 3 disagreeing, 0 agreeing.
                     case         old         new  type
         disagrees   1     2026-02-28  2026-03-01  renewal
           approved  4     2026-02-28  2026-02-28  new

      """
    expect run_command("cases old new --approved ok --samples 1")
      == CommandResult { exit_code: 1, stdout: expected }
  })
}

test "a pattern may just reach --min-share, but not fall short of it" with scenarios {
  cases = file_of("type", [(10, "transfer"), (10, "renewal"), (10, "new")])
  before = file_of("fee,levy", [(30, "100,10")])
  after = file_of("fee,levy", [(7, "100,8"), (3, "100,10"), (8, "105,10"), (12, "100,10")])
  with_files(cases, before, after, () => {
    expected = """
      Cases compared                30
        agreeing                    15
        differing only as approved   0
        disagreeing                 15
      Mismatches                    15
        in 1 pattern                 8
        unexplained                  7

      TOTALS OF THE MISMATCHES
        field  new is higher  new is lower
        fee              +40             0
        levy               0           -14

      GROUPS
        difference          mismatches  total
        fee is higher by 5           8    +40
        levy is lower by 2           7    -14

      PATTERNS
      1. fee is higher by 5 when type is "renewal"
         Explains 8 mismatches, totaling +40 (+5 each).
         Covers 10 cases: 8 disagreeing, 2 agreeing.

      UNEXPLAINED
        case  field  old  new  difference
        1     levy    10    8  -2
        2     levy    10    8  -2
        3     levy    10    8  -2
        4     levy    10    8  -2
        5     levy    10    8  -2
        6     levy    10    8  -2
        7     levy    10    8  -2

      """
    expect run_command("cases old new --min-share 80 --samples 0")
      == CommandResult { exit_code: 1, stdout: expected }
  })
}

test "a fault that needs more than --max-terms gets a broader pattern" with scenarios {
  rows = List.filled(12, Row.raised("renewal,2", -5))
    + List.filled(4, Row.raised("renewal,1", 0))
    + List.filled(16, Row.raised("new,2", 0))
    + List.filled(8, Row.raised("new,1", 0))
  with_rows("type,sites", "fee", rows, () => {
    expected = """
      Cases compared                40
        agreeing                    28
        differing only as approved   0
        disagreeing                 12
      Mismatches                    12
        in 1 pattern                12
        unexplained                  0

      TOTALS OF THE MISMATCHES
        field  new is higher  new is lower
        fee                0           -60

      GROUPS
        difference         mismatches  total
        fee is lower by 5          12    -60

      PATTERNS
      1. fee is lower by 5 when type is "renewal"
         Explains 12 mismatches, totaling -60 (-5 each).
         Covers 16 cases: 12 disagreeing, 4 agreeing.

      """
    expect run_command("cases old new --max-terms 1 --samples 0")
      == CommandResult { exit_code: 1, stdout: expected }
  })
}

test "a higher --max-terms makes one pattern of a table that's nearly all wrong" with scenarios {
  rows = List.filled_by(100, at => Row.raised("P{at / 5}", if at < 80 { 5 } else { 0 }))
  with_rows("code", "fee", rows, () => {
    expected = """
      Cases compared                100
        agreeing                     20
        differing only as approved    0
        disagreeing                  80
      Mismatches                     80
        in 1 pattern                 80
        unexplained                   0

      TOTALS OF THE MISMATCHES
        field  new is higher  new is lower
        fee             +400             0

      GROUPS
        difference          mismatches  total
        fee is higher by 5          80   +400

      PATTERNS
      1. fee is higher by 5 when code is not "P16" and code is not "P17" and code is not "P18" and code is not "P19"
         Explains 80 mismatches, totaling +400 (+5 each).
         Covers 80 cases: 80 disagreeing, 0 agreeing.

      """
    expect run_command("cases old new --max-terms 4 --samples 0")
      == CommandResult { exit_code: 1, stdout: expected }
  })
}

test "--list has the patterns in the order of their ranks, and then the unexplained"
    with scenarios {
  cases = file_of("type", [(4, "new"), (4, "renewal"), (8, "transfer")])
  before = file_of("fee", [(16, "100")])
  after = file_of("fee", [(4, "105"), (4, "87.50"), (7, "100"), (1, "=B2")])
  with_files(cases, before, after, () => {
    expected = """
      \u{feff}case,field,old,new,difference,status,pattern,group,reason
      "5","fee","100","87.50","-12.5","explained","1","fee is lower by 12.50",""
      "6","fee","100","87.50","-12.5","explained","1","fee is lower by 12.50",""
      "7","fee","100","87.50","-12.5","explained","1","fee is lower by 12.50",""
      "8","fee","100","87.50","-12.5","explained","1","fee is lower by 12.50",""
      1,fee,100,105,5,explained,2,fee is higher by 5,
      2,fee,100,105,5,explained,2,fee is higher by 5,
      3,fee,100,105,5,explained,2,fee is higher by 5,
      4,fee,100,105,5,explained,2,fee is higher by 5,
      "16","fee","100","'=B2","","unexplained","","fee has assorted changes of text",""

      """
    expect run_command("cases old new --list") == CommandResult { exit_code: 1, stdout: expected }
  })
}

test "an id that's repeated with spaces around it is refused" with scenarios {
  cases = "id,type\nA,new\nB,new\n"
  before = "id,fee\nA,5\nB,5\n"
  after = "id,fee\nA,5\nB,5\n A ,5\n"
  with_files(cases, before, after, () => {
    expect run_command("cases old new")
      == CommandResult { exit_code: 2, stderr: "oldnew: new: line 4: case \"A\" appears twice\n" }
  })
}
