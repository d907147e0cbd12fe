// Runs the real main on a simulated machine, and picks parts out of its report.
import server/scenarios { CommandResult, run_command, write_file }
import ../main
import ./fixtures { Row, files_of }

// The files are named cases, old and new.
pub fn with_files(cases: Str, before: Str, after: Str, scene: fn()) {
  scenarios.run(main.main, autostart: false, () => {
    write_file("cases", cases)
    write_file("old", before)
    write_file("new", after)
    scene()
  })
}

pub fn with_rows(inputs: Str, field: Str, rows: [Row], scene: fn()) {
  (cases, before, after) = files_of(inputs, field, rows)
  with_files(cases, before, after, scene)
}

// Returns the sections that `by_options` adds to a run, and checks that it changes nothing else.
pub fn added_sections(by_options: Str, arguments: Str = "cases old new") -> List<Text> {
  result = run_command("{arguments} {by_options}")
  sections = result.stdout.trim_end().split_text("\n\n").map(each => copy each)
  rest = sections.filter(each => not each.starts_with("BY ")).join("\n\n") + "\n"
  expect CommandResult { ..result, stdout: rest } == run_command(arguments)
  sections.filter(each => each.starts_with("BY "))
}
