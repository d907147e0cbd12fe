// oldnew CASES OLD NEW
//
// Reads the arguments and the files, and prints the report. No other module uses a port.
import cli
import io
import system
import ./approvals { Approvals }
import ./choices { Choices }
import ./findings
import ./formats { Currency, DateOrder, Format }
import ./groups
import ./limits { Count, Limits, Percent }
import ./listing
import ./pairing
import ./quoting
import ./refusals { BadInput }
import ./report
import ./search
import ./sheets { Sheet }
import ./study

// Compares two systems' answers to the same cases, and finds patterns in where they disagree.
data Options {
  cases: cli.File,   // a CSV file with each case's id and input fields
  before: cli.File,  // the old system's results, with an id and result fields
  after: cli.File,   // the new system's results
  // approved differences, with the columns field, amount, case, when and reason
  approved: List<cli.File>,
  key: Text?,                // the column of case ids, if it isn't the first in CASES
  ignore: List<Text>,        // leave out this input or result column
  ignore_input: List<Text>,  // leave out this input, but not a result of the same name
  text: List<Text>,          // compare this column as written, so that 007 isn't 7
  thousands: Bool,           // also read numbers such as 1,200.50
  currency: Text?,           // also read numbers that follow this sign, such as £5
  dates: Text?,              // also read dates with slashes, in the order dmy or mdy
  by_input: List<Text>,      // break the results down by this input
  max_terms: Count = 3,      // the most terms in a pattern's condition
  min_cases: Count = 3,      // the fewest mismatches that make a pattern
  min_share: Percent = 50,   // the least percentage of a pattern's cases that disagree
  samples: Size = 3,         // how many sample cases to show for each pattern
  list: Bool,                // print every difference as CSV, in place of the report
}

Options is cli.Cli {
  cases as "CASES"
  before as "OLD"
  after as "NEW"
  approved as "--approved FILE"
  key as "--key COLUMN"
  ignore as "--ignore COLUMN"
  ignore_input as "--ignore-input COLUMN"
  text as "--text COLUMN"
  currency as "--currency SIGN"
  dates as "--dates ORDER"
  by_input as "--by INPUT"
}

const no_mismatches: u8 = 0
const mismatches_remain: u8 = 1
const bad_input: u8 = 2
const lost_output: u8 = 3

fn read_format(options: Options) -> Format {
  var format = Format { has_thousands: options.thousands }
  if options.currency is some(sign) {
    format.currency = Currency.of(sign) else fail bad_option(
      "--currency",
      sign,
      "is empty, or has a digit, space, comma, point, plus or minus",
    )
  }

  if options.dates is some(order) {
    format.date_order =
      DateOrder.from_name(order) else fail bad_option("--dates", order, "isn't dmy or mdy")
  }

  format
}

fn bad_option(name: Str, value: Str, complaint: Str) -> BadInput {
  BadInput { message: "{name}: {quoting.quoted(value)} {complaint}" }
}

fn read_sheet(file: cli.File) -> Sheet {
  text = io.read_text(file.path()) catch e { fail BadInput { message: "{e.unquoted()}" } }
  sheets.read(file.text(), text)
}

fn read_choices(options: Options) -> Choices {
  Choices {
    key: options.key,
    ignored: options.ignore,
    ignored_inputs: options.ignore_input,
    text: options.text,
    format: read_format(options),
  }
}

fn read_pairing(options: Options, chosen: Choices) -> pairing.Pairing {
  cases = read_sheet(options.cases)
  before = read_sheet(options.before)
  after = read_sheet(options.after)
  pairing.pair(cases, before, after, chosen)
}

fn read_approvals(options: Options, inputs: [Text], chosen: Choices) -> Approvals {
  approvals.read(options.approved.map(file => read_sheet(file)), inputs, chosen)
}

// Returns the position of each input that --by names, once each.
fn read_by_inputs(options: Options, inputs: [Text]) -> List<Size> {
  Set.of(options.by_input).map(name => {
    inputs.find(name) else fail bad_option("--by", name, "isn't an input, or is ignored")
  })
}

fn report_error(exit_code: u8, message: Str) -> u8 {
  io.report(exit_code, "oldnew: {system.unquoted_line(message)}")
}

// Returns the exit code, or fails with a BadInput before it prints anything.
fn run(options: Options) -> u8 {
  chosen = read_choices(options)
  paired = read_pairing(options, chosen)
  approved = read_approvals(options, paired.inputs, chosen)
  by_inputs = read_by_inputs(options, paired.inputs)

  compared = study.compare(paired, approved)
  mismatches = groups.classify(compared)
  limits = Limits {
    max_terms: options.max_terms,
    min_cases: options.min_cases,
    min_share: options.min_share,
  }

  found = findings.assign(compared, mismatches, search.propose(compared, mismatches, limits))
  output = if options.list {
    listing.text(compared, found)
  } else {
    report.text(compared, mismatches, found, options.samples, by_inputs)
  }

  io.with_stdout(print => print(output)) catch e {
    return report_error(lost_output, "the output is incomplete: {e.text()}")
  }

  if mismatches.is_empty() { no_mismatches } else { mismatches_remain }
}

fn main() -> u8 {
  options = cli.read<Options>("oldnew") catch e { return cli.report(e) }
  run(options) catch e { report_error(bad_input, e.message) }
}
