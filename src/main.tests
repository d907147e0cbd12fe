// These tests run the real main on a simulated machine.
import server/scenarios { CommandResult, run_command, start_command, write_file }

fn with_files(cases: Str, before: Str, after: Str, scene: fn()) {
  scenarios.run(main, autostart: false, () => {
    write_file("cases", cases)
    write_file("old", before)
    write_file("new", after)
    scene()
  })
}

fn with_one_case(scene: fn()) {
  with_files("id,x\na,1", "id,fee\na,5", "id,fee\na,5.00", scene)
}

fn refused(message: Str) -> CommandResult {
  CommandResult { exit_code: 2, stderr: "oldnew: {message}\n" }
}

test "it exits with 0 if the systems agree, and with 1 if they don't" with scenarios {
  with_one_case(() => {
    expect run_command("cases old new").exit_code == 0
    write_file("new", "id,fee\na,5.01")
    expect run_command("cases old new").exit_code == 1
  })
}

test "approved differences are set aside, and an approval that excused nothing shows"
    with scenarios {
  with_files("id\na\nb\nc", "id,fee\na,5\nb,5\nc,5", "id,fee\na,5\nb,7\nc,7", () => {
    write_file("ok", "field,amount,case,reason\nfee,2,b,New rate\nfee,2,c,New rate\nfees,-1,,")
    expected = """
      Cases compared                3
        agreeing                    1
        differing only as approved  2
        disagreeing                 0

      APPROVED DIFFERENCES
        field  amount  cases  reason
        fee        +2      2  New rate
        fees       -1      0

      """
    expect run_command("cases old new --approved ok") == CommandResult { stdout: expected }
  })
}

test "errors that add up to nothing are still reported" with scenarios {
  with_files("id\na\nb", "id,fee\na,50\nb,50", "id,fee\na,70\nb,30", () => {
    result = run_command("cases old new")
    expect result.exit_code == 1
    expect result.stdout.contains(
      "field  new is higher  new is lower\n  fee              +20           -20\n"
    )
  })
}

test "bad input exits with 2, and says where it is" with scenarios {
  with_one_case(() => {
    expect run_command("cases old gone") == refused("gone: no such file or folder")
    expect run_command("cases old new --key ref") == refused(`cases: there's no column "ref"`)
    write_file("new", "id,fee\na,5\na,6")
    expect run_command("cases old new") == refused(`new: line 3: case "a" appears twice`)
    expect run_command("cases old").exit_code == 2
  })
}

test "a reader that goes away ends the tool with 141" with scenarios {
  with_one_case(() => {
    process = start_command("cases old new")
    process.close_output()
    expect process.wait_for_exit(1m) == 141
  })
}
