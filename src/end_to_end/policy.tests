// Runs the real main on approvals of a change of policy.
import server/scenarios { CommandResult, run_command, write_file }
import ../test_helpers/command { with_files }

fn with_two_cases(scene: fn()) {
  cases = "id,type,sites\nA,renewal,2\nB,new,1\n"
  with_files(cases, "id,fee\nA,100\nB,100\n", "id,fee\nA,105\nB,100\n", scene)
}

// Returns what's said of this amount and condition, after the file and the line.
fn refusal(approval: Str, options: Str = "") -> Text {
  write_file("ok", "field,amount,when\nfee,{approval}\n")
  result = run_command("cases old new --approved ok {options}")
  expect result.exit_code == 2 and result.stdout == ""
  result.stderr.trim().strip_prefix("oldnew: ok: line 2: ") else panic("no place: {result.stderr}")
}

test "a condition may name only an input that isn't ignored" with scenarios {
  complaint = "a term must begin with an input that isn't ignored"
  with_two_cases(() => {
    expect refusal(`5,"type is ""renewal"" and branches is at least 2"`)
      == "{complaint}: branches is at least 2"
    expect refusal("5,id is 2") == "{complaint}: id is 2"
    expect refusal("5,fee is 100") == "{complaint}: fee is 100"
    for option in ["--ignore", "--ignore-input"] {
      expect refusal("5,sites is 2", "{option} sites") == "{complaint}: sites is 2"
    }
  })
}

test "a condition's values must be of a kind that their input can have" with scenarios {
  with_two_cases(() => {
    expect refusal(`5,"sites is not ""2"""`)
      == `sites would read this as a number, a date or a blank, so it can't be quoted: "2"`
    expect refusal("5,sites is 2", "--text sites")
      == "a --text input has no numbers or dates: sites is 2"
  })
}

test "a rate needs an input that's read as numbers, and at most four places" with scenarios {
  with_two_cases(() => {
    expect refusal("5 per sites,", "--ignore-input sites")
      == `the amount "5 per sites" must name an input that isn't ignored`
    expect refusal("5 per sites,", "--text sites")
      == `the amount "5 per sites" names a --text input`
    expect refusal("0.00005 per sites,")
      == `the amount "0.00005 per sites" needs over four decimal places`
  })
}

test "a rate and a percentage are read beside exported forms" with scenarios {
  cases = """
    id,filed,sites
    A,27/02/2026,2
    B,1/2/2026,3
    C,2/3/2026,2
    D,3/2/2026,
    E,4/2/2026,2
    F,5/3/2026,1
    G,6/2/2026,0
    """
  before = """
    id,fee
    A,"£1,200"
    B,£100
    C,£100
    D,£100
    E,£100
    F,£100.50
    G,£0
    """
  after = "id,fee\nA,1205\nB,107.50\nC,105\nD,102.50\nE,95\nF,99.49\nG,0\n"
  with_files(cases, before, after, () => {
    write_file(
      "ok.csv",
      """
        field,amount,when,reason
        fee,+£2.5 per sites,filed is in February,Site charge
        fee,-1%,,Rebate
        """,
    )
    report = """
      Cases compared                7
        agreeing                    1
        differing only as approved  3
        disagreeing                 3
      Mismatches                    3
        in 0 patterns               0
        unexplained                 3

      APPROVED DIFFERENCES
        field           amount  cases  when                  reason
        fee    +2.50 per sites      2  filed is in February  Site charge
        fee                -1%      1                        Rebate

      TOTALS OF THE MISMATCHES
        field  new is higher  new is lower
        fee            +7.50            -5

      GROUPS
        difference                      mismatches  total
        fee is higher by 1 to under 10           2  +7.50
        fee is lower by 1 to under 10            1     -5

      UNEXPLAINED
        case  field   old     new  difference
        C     fee    £100     105  +5
        D     fee    £100  102.50  +2.50
        E     fee    £100      95  -5

      """
    expect run_command("cases old new --approved ok.csv --thousands --currency £ --dates dmy")
      == CommandResult { exit_code: 1, stdout: report }
  })
}

test "a case's own approval is credited first, then a condition, then the earliest" with scenarios {
  cases = """
    id,type,sites
    A,renewal,1
    B,renewal,1
    C,new,1
    D,new,2
    E,new,2
    F,new,2
    """
  before = "id,fee\nA,100\nB,100\nC,100\nD,100\nE,200\nF,100\n"
  after = "id,fee\nA,105\nB,105\nC,105\nD,105\nE,205\nF,109\n"
  with_files(cases, before, after, () => {
    write_file(
      "a.csv",
      """
        field,amount,when,reason
        fee,5%,,Rise
        fee,5,,Flat
        fee,5,"type is ""renewal""\",Draft
        """,
    )
    write_file(
      "b.csv",
      """
        case,when,field,amount,reason
        ,sites is at most 1,fee,5,Small
        ,"type is ""renewal""\",fee,5.00,Renewals
        A,,fee,5,Appeal
        F,"type is ""renewal""\",fee,9,Waiver
        """,
    )
    report = """
      Cases compared                6
        agreeing                    0
        differing only as approved  5
        disagreeing                 1
      Mismatches                    1
        in 0 patterns               0
        unexplained                 1

      APPROVED DIFFERENCES
        field  amount  cases  when                reason
        fee       +5%      1                      Rise
        fee        +5      1                      Flat
        fee        +5      1  type is "renewal"   Renewals
        fee        +5      1  sites is at most 1  Small
        fee        +5      1                      Appeal
        fee        +9      0  type is "renewal"   Waiver

      UNUSED APPROVALS
        field  amount  case  when               reason
        fee        +9  F     type is "renewal"  Waiver

      TOTALS OF THE MISMATCHES
        field  new is higher  new is lower
        fee               +9             0

      GROUPS
        difference                      mismatches  total
        fee is higher by 1 to under 10           1     +9

      UNEXPLAINED
        case  field  old  new  difference
        F     fee    100  109  +9

      """
    expect run_command("cases old new --approved a.csv --approved b.csv")
      == CommandResult { exit_code: 1, stdout: report }
    listing = """
      \u{feff}case,field,old,new,difference,status,pattern,group,reason
      F,fee,100,109,9,unexplained,,fee is higher by 1 to under 10,
      A,fee,100,105,5,approved,,,Appeal
      B,fee,100,105,5,approved,,,Renewals
      C,fee,100,105,5,approved,,,Small
      D,fee,100,105,5,approved,,,Rise
      E,fee,200,205,5,approved,,,Flat

      """
    expect run_command("cases old new --approved a.csv --approved b.csv --list")
      == CommandResult { exit_code: 1, stdout: listing }
  })
}

test "a condition excuses only its own cases, and shows where it was forgotten" with scenarios {
  cases = """
    id,type
    A,renewal
    B,new
    C,renewal
    D,renewal
    E,renewal
    F,new
    G,renewal
    """
  before = """
    id,fee,levy
    A,100,1
    B,100,1
    C,100,1
    D,100,1
    E,100,1
    F,100,1
    G,n/a,1
    """
  after = """
    id,fee,levy
    A,105,1
    B,105,1
    C,100,1
    D,95,1
    E,100,6
    F,100,1
    G,n/a,1
    """
  with_files(cases, before, after, () => {
    write_file(
      "ok.csv",
      """
        field,amount,when,reason
        fee,+5,"type is ""renewal""\",Renewals cost 5 more
        """,
    )
    report = """
      Cases compared                7
        agreeing                    3
        differing only as approved  1
        disagreeing                 3
      Mismatches                    3
        in 0 patterns               0
        unexplained                 3

      APPROVED DIFFERENCES
        field  amount  cases  when               reason
        fee        +5      1  type is "renewal"  Renewals cost 5 more

      APPROVED BUT UNCHANGED
        field  amount  cases  when               samples
        fee        +5      2  type is "renewal"  C, E

      TOTALS OF THE MISMATCHES
        field  new is higher  new is lower
        fee               +5            -5
        levy              +5             0

      GROUPS
        difference                       mismatches  total
        fee is higher by 1 to under 10            1     +5
        fee is lower by 1 to under 10             1     -5
        levy is higher by 1 to under 10           1     +5

      UNEXPLAINED
        case  field  old  new  difference
        B     fee    100  105  +5
        D     fee    100   95  -5
        E     levy     1    6  +5

      """
    expect run_command("cases old new --approved ok.csv")
      == CommandResult { exit_code: 1, stdout: report }
  })
}

test "a percentage excuses only its rounded amount, and isn't missed where that's 0"
    with scenarios {
  cases = "id,type\nA,x\nB,x\nC,x\nD,x\nE,x\nF,x\nG,x\nH,x\n"
  before = "id,fee\nA,101\nB,101\nC,-101\nD,200\nE,0\nF,0.10\nG,100\nH,200\n"
  after = """
    id,fee
    A,104.54
    B,104.53
    C,-97.46
    D,193
    E,0
    F,0.10
    G,100.00
    H,207
    """
  with_files(cases, before, after, () => {
    write_file("ok.csv", "field,amount,reason\nfee,3.50%,Yearly rise\n")
    report = """
      Cases compared                8
        agreeing                    3
        differing only as approved  3
        disagreeing                 2
      Mismatches                    2
        in 0 patterns               0
        unexplained                 2

      APPROVED DIFFERENCES
        field  amount  cases  reason
        fee     +3.5%      3  Yearly rise

      APPROVED BUT UNCHANGED
        field  amount  cases  samples
        fee     +3.5%      1  G

      TOTALS OF THE MISMATCHES
        field  new is higher  new is lower
        fee            +3.53            -7

      GROUPS
        difference                      mismatches  total
        fee is higher by 1 to under 10           1  +3.53
        fee is lower by 1 to under 10            1     -7

      UNEXPLAINED
        case  field  old     new  difference
        B     fee    101  104.53  +3.53
        D     fee    200     193  -7

      """
    expect run_command("cases old new --approved ok.csv")
      == CommandResult { exit_code: 1, stdout: report }
  })
}

test "a condition of four terms has its samples in the order of the cases" with scenarios {
  cases = """
    id,trade name,code,filed,region
    A,"Fish and ""Chips""\",007,2026-02-28,n
    B,"Fish and ""Chips""\",7,2026-02-28,n
    C,"Fish and ""Chips""\",007,2026-02-27,n
    Z,"Fish and ""Chips""\",007,2026-03-01,s
    Y,"Fish and ""Chips""\",007,2026-03-07,s
    X,"Fish and ""Chips""\",007,2026-03-08,s
    W,"Fish and ""Chips""\",007,2026-03-08,
    """
  before = "id,fee\nA,50\nB,50\nC,50\nW,50\nX,50\nY,50\nZ,50\n"
  after = "id,fee\nA,30\nB,30\nC,30\nW,50\nX,50\nY,50\nZ,50\n"
  with_files(cases, before, after, () => {
    write_file(
      "ok.csv",
      """
        field,amount,when,reason
        fee,-20,"trade name is ""Fish and \\""Chips\\""\"" and code is ""007"" and filed is on Saturday to Sunday and region is not blank",Weekend stalls
        """,
    )
    report = """
      Cases compared                7
        agreeing                    4
        differing only as approved  1
        disagreeing                 2
      Mismatches                    2
        in 0 patterns               0
        unexplained                 2

      APPROVED DIFFERENCES
        field  amount  cases  when                                                                                                             reason
        fee       -20      1  trade name is "Fish and \\"Chips\\"" and code is "007" and filed is on Saturday to Sunday and region is not blank  Weekend stalls

      APPROVED BUT UNCHANGED
        field  amount  cases  when                                                                                                             samples
        fee       -20      3  trade name is "Fish and \\"Chips\\"" and code is "007" and filed is on Saturday to Sunday and region is not blank  Z, Y

      TOTALS OF THE MISMATCHES
        field  new is higher  new is lower
        fee                0           -40

      GROUPS
        difference                       mismatches  total
        fee is lower by 10 to under 100           2    -40

      UNEXPLAINED
        case  field  old  new  difference
        B     fee     50   30  -20
        C     fee     50   30  -20

      """
    expect run_command("cases old new --approved ok.csv --text code --samples 2")
      == CommandResult { exit_code: 1, stdout: report }
  })
}

test "a line counts a case once, and only if one of its approvals reaches it" with scenarios {
  results = "id,fee,code,ran\nA,9,9,9\n\"B, C\",9,9,9\nD,9,9,9"
  with_files("id\nA\n\"B, C\"\nD", results, results, () => {
    write_file(
      "ok",
      """
        field,amount,case
        fee,1%,D
        fee,1%,typo
        fee,1%,A
        fee,2%,A
        fee,2%,
        code,1%,
        ran,1%,
        """,
    )
    result = run_command("cases old old --approved ok --text code --ignore ran")
    expect result.exit_code == 0
    expect result.stdout.ends_with("""
      APPROVED BUT UNCHANGED
        field  amount  cases  samples
        fee       +1%      2  A, D
        fee       +2%      3  A, "B, C", D

      """)
  })
}
