// Runs the real main on a simulated machine, and picks parts out of its report.
import server/scenarios { CommandResult, run_command, write_file }
import ../main
import ./fixtures { Row, files_of }

// The files are named cases, old and new.
pub fn with_files(cases: Str, before: Str, after: Str, scene: fn()) {
  scenarios.run(main.main, autostart: false, () => {
    write_file("cases", cases)
    write_file("old", before)
    write_file("new", after)
    scene()
  })
}

pub fn with_rows(inputs: Str, field: Str, rows: [Row], scene: fn()) {
  (cases, before, after) = files_of(inputs, field, rows)
  with_files(cases, before, after, scene)
}

// Returns the sections that `by_options` adds to a run, and checks that it changes nothing else.
pub fn added_sections(by_options: Str, arguments: Str = "cases old new") -> List<Text> {
  result = run_command("{arguments} {by_options}")
  sections = result.stdout.trim_end().split_text("\n\n").map(each => copy each)
  rest = sections.filter(each => not each.starts_with("BY ")).join("\n\n") + "\n"
  expect CommandResult { ..result, stdout: rest } == run_command(arguments)
  sections.filter(each => each.starts_with("BY "))
}

// Returns each entry of PATTERNS, without its samples.
pub fn patterns() -> List<Text> {
  result = run_command("cases old new --samples 0")
  expect result.exit_code == 1
  section = result.stdout.cut_text("PATTERNS\n").1 else return []
  section.cut_text("UNEXPLAINED").0.trim_end().split_text("\n\n").map(entry => copy entry)
}

// Words a pattern that explains every case that it covers.
pub fn exact_pattern(rank: Int, headline: Str, cases: Int, total: Str) -> Text {
  """
    {rank}. {headline}
       Explains {cases} mismatches{total}.
       Covers {cases} cases: {cases} disagreeing, 0 agreeing.
    """
}
