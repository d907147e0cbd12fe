// Runs the real main on approvals of a change of policy.
import server/scenarios { CommandResult, run_command, write_file }
import ./main

// Returns what's said of this amount and condition, after the file and the line.
fn refusal(approval: Str, options: Str = "") -> Text {
  write_file("cases", "id,type,sites\nA,renewal,2\nB,new,1\n")
  write_file("old", "id,fee\nA,100\nB,100\n")
  write_file("new", "id,fee\nA,105\nB,100\n")
  write_file("ok", "field,amount,when\nfee,{approval}\n")
  result = run_command("cases old new --approved ok {options}")
  expect result.exit_code == 2 and result.stdout == ""
  result.stderr.trim().strip_prefix("oldnew: ok: line 2: ") else panic("no place: {result.stderr}")
}

test "a condition may name only an input that isn't ignored" with scenarios {
  complaint = "a term must begin with an input that isn't ignored"
  scenarios.run(main.main, autostart: false, () => {
    expect refusal(`5,"type is ""renewal"" and branches is at least 2"`)
      == "{complaint}: branches is at least 2"
    expect refusal("5,id is 2") == "{complaint}: id is 2"
    expect refusal("5,fee is 100") == "{complaint}: fee is 100"
    for option in ["--ignore", "--ignore-input"] {
      expect refusal("5,sites is 2", "{option} sites") == "{complaint}: sites is 2"
    }
  })
}

test "a condition's values must be of a kind that their input can have" with scenarios {
  scenarios.run(main.main, autostart: false, () => {
    expect refusal(`5,"sites is not ""2"""`)
      == `sites would read this as a number, a date or a blank, so it can't be quoted: "2"`
    expect refusal("5,sites is 2", "--text sites")
      == "a --text input has no numbers or dates: sites is 2"
  })
}

test "a rate needs an input that's read as numbers, and at most four places" with scenarios {
  scenarios.run(main.main, autostart: false, () => {
    expect refusal("5 per sites,", "--ignore-input sites")
      == `the amount "5 per sites" must name an input that isn't ignored`
    expect refusal("5 per sites,", "--text sites")
      == `the amount "5 per sites" names a --text input`
    expect refusal("0.00005 per sites,")
      == `the amount "0.00005 per sites" needs over four decimal places`
  })
}

test "a rate and a percentage are read beside exported forms" with scenarios {
  scenarios.run(main.main, autostart: false, () => {
    write_file(
      "cases.csv",
      """
        id,filed,sites
        A,27/02/2026,2
        B,1/2/2026,3
        C,2/3/2026,2
        D,3/2/2026,
        E,4/2/2026,2
        F,5/3/2026,1
        G,6/2/2026,0
        """,
    )
    write_file(
      "old.csv",
      """
        id,fee
        A,"£1,200"
        B,£100
        C,£100
        D,£100
        E,£100
        F,£100.50
        G,£0
        """,
    )
    write_file("new.csv", "id,fee\nA,1205\nB,107.50\nC,105\nD,102.50\nE,95\nF,99.49\nG,0\n")
    write_file(
      "ok.csv",
      """
        field,amount,when,reason
        fee,+£2.5 per sites,filed is in February,Site charge
        fee,-1%,,Rebate
        """,
    )
    report = """
      Cases compared                7
        agreeing                    1
        differing only as approved  3
        disagreeing                 3
      Mismatches                    3
        in 0 patterns               0
        unexplained                 3

      APPROVED DIFFERENCES
        field           amount  cases  when                  reason
        fee    +2.50 per sites      2  filed is in February  Site charge
        fee                -1%      1                        Rebate

      TOTALS OF THE MISMATCHES
        field  new is higher  new is lower
        fee            +7.50            -5

      GROUPS
        difference                      mismatches  total
        fee is higher by 1 to under 10           2  +7.50
        fee is lower by 1 to under 10            1     -5

      UNEXPLAINED
        case  field   old     new  difference
        C     fee    £100     105  +5
        D     fee    £100  102.50  +2.50
        E     fee    £100      95  -5

      """
    expect run_command(
      "cases.csv old.csv new.csv --approved ok.csv --thousands --currency £ --dates dmy"
    ) == CommandResult { exit_code: 1, stdout: report }
  })
}

test "a case's own approval is credited first, then a condition, then the earliest" with scenarios {
  scenarios.run(main.main, autostart: false, () => {
    write_file(
      "cases.csv",
      """
        id,type,sites
        A,renewal,1
        B,renewal,1
        C,new,1
        D,new,2
        E,new,2
        F,new,2
        """,
    )
    write_file("old.csv", "id,fee\nA,100\nB,100\nC,100\nD,100\nE,200\nF,100\n")
    write_file("new.csv", "id,fee\nA,105\nB,105\nC,105\nD,105\nE,205\nF,109\n")
    write_file(
      "a.csv",
      """
        field,amount,when,reason
        fee,5%,,Rise
        fee,5,,Flat
        fee,5,"type is ""renewal""\",Draft
        """,
    )
    write_file(
      "b.csv",
      """
        case,when,field,amount,reason
        ,sites is at most 1,fee,5,Small
        ,"type is ""renewal""\",fee,5.00,Renewals
        A,,fee,5,Appeal
        F,"type is ""renewal""\",fee,9,Waiver
        """,
    )
    report = """
      Cases compared                6
        agreeing                    0
        differing only as approved  5
        disagreeing                 1
      Mismatches                    1
        in 0 patterns               0
        unexplained                 1

      APPROVED DIFFERENCES
        field  amount  cases  when                reason
        fee       +5%      1                      Rise
        fee        +5      1                      Flat
        fee        +5      1  type is "renewal"   Renewals
        fee        +5      1  sites is at most 1  Small
        fee        +5      1                      Appeal
        fee        +9      0  type is "renewal"   Waiver

      UNUSED APPROVALS
        field  amount  case  when               reason
        fee        +9  F     type is "renewal"  Waiver

      TOTALS OF THE MISMATCHES
        field  new is higher  new is lower
        fee               +9             0

      GROUPS
        difference                      mismatches  total
        fee is higher by 1 to under 10           1     +9

      UNEXPLAINED
        case  field  old  new  difference
        F     fee    100  109  +9

      """
    expect run_command("cases.csv old.csv new.csv --approved a.csv --approved b.csv")
      == CommandResult { exit_code: 1, stdout: report }
    listing = """
      \u{feff}case,field,old,new,difference,status,pattern,group,reason
      F,fee,100,109,9,unexplained,,fee is higher by 1 to under 10,
      A,fee,100,105,5,approved,,,Appeal
      B,fee,100,105,5,approved,,,Renewals
      C,fee,100,105,5,approved,,,Small
      D,fee,100,105,5,approved,,,Rise
      E,fee,200,205,5,approved,,,Flat

      """
    expect run_command("cases.csv old.csv new.csv --approved a.csv --approved b.csv --list")
      == CommandResult { exit_code: 1, stdout: listing }
  })
}
