// Runs the real main on approvals of a change of policy.
import server/scenarios { CommandResult, run_command, write_file }
import ./main

// Returns what's said of this amount and condition, after the file and the line.
fn refusal(approval: Str, options: Str = "") -> Text {
  write_file("cases", "id,type,sites\nA,renewal,2\nB,new,1\n")
  write_file("old", "id,fee\nA,100\nB,100\n")
  write_file("new", "id,fee\nA,105\nB,100\n")
  write_file("ok", "field,amount,when\nfee,{approval}\n")
  result = run_command("cases old new --approved ok {options}")
  expect result.exit_code == 2 and result.stdout == ""
  result.stderr.trim().strip_prefix("oldnew: ok: line 2: ") else panic("no place: {result.stderr}")
}

test "a condition may name only an input that isn't ignored" with scenarios {
  complaint = "a term must begin with an input that isn't ignored"
  scenarios.run(main.main, autostart: false, () => {
    expect refusal(`5,"type is ""renewal"" and branches is at least 2"`)
      == "{complaint}: branches is at least 2"
    expect refusal("5,id is 2") == "{complaint}: id is 2"
    expect refusal("5,fee is 100") == "{complaint}: fee is 100"
    for option in ["--ignore", "--ignore-input"] {
      expect refusal("5,sites is 2", "{option} sites") == "{complaint}: sites is 2"
    }
  })
}

test "a condition's values must be of a kind that their input can have" with scenarios {
  scenarios.run(main.main, autostart: false, () => {
    expect refusal(`5,"sites is not ""2"""`)
      == `sites would read this as a number, a date or a blank, so it can't be quoted: "2"`
    expect refusal("5,sites is 2", "--text sites")
      == "a --text input has no numbers or dates: sites is 2"
  })
}
