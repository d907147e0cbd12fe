# oldnew

oldnew is for analysts who run an old system beside its replacement, and have too many differing cases to read one by one. It compares the two systems' answers, sets aside the differences that were approved, and finds short conditions on the inputs that describe the rest, such as renewals filed in February with two sites.

## Running it
You give it three CSV files. The first has each case's id and its inputs. In the example, that's `example/cases.csv`, which begins like this.

    case,type,filed,sites,region,turnover
    C0001,new,2026-02-10,3,,341000
    C0002,new,2026-04-24,1,east,411000
    C0003,transfer,2026-04-07,3,north,132000

The second, `example/old.csv`, has the old system's results for the same ids.

    case,fee,levy
    C0001,420.00,170.50
    C0002,340.00,205.50
    C0003,210.00,66.00

The third, `example/new.csv`, has the new system's results.

    case,fee,levy
    C0001,420.00,170.50
    C0002,340.00,205.50
    C0003,196.85,66.00

Run these commands in the project's folder to build the program and compare the files. `--approved` is optional, and here it says that transfers are meant to cost 5 more.

    stet build
    tmp/main example/cases.csv example/old.csv example/new.csv --approved example/approved.csv

## Reading the report
The command prints [example/report.txt](example/report.txt), which begins with a summary.

    Cases compared                500
      agreeing                    297
      differing only as approved  119
      disagreeing                  84
    Mismatches                     90
      in 4 patterns                87
      unexplained                   3

A *mismatch* is an unapproved difference in one result of one case, so a case may have several. A case whose differences are all approved counts as neither agreeing nor disagreeing. A difference is always new minus old. After the summary come the approvals, the totals, and the mismatches grouped by their size and direction.

Then come the *patterns*, beginning with the one that explains the most mismatches. Each has sample cases, and below each sample is a similar case that agreed.

    2. fee is higher by 25 when type is "renewal" and filed is in February and sites is 2
       Explains 17 mismatches, totaling +425 (+25 each).
       Covers 17 cases: 17 disagreeing, 0 agreeing.
                  case      old     new  type     filed       sites
       disagrees  C0032  260.00  285.00  renewal  2026-02-27  2
         agrees   C0211  380.00  380.00  new      2026-02-26  2      (also differs in turnover)

*Explains* counts the mismatches that are assigned to this pattern alone. *Covers* counts every case that meets the condition, whatever is wrong with it, so two patterns can cover the same case. The report ends with the mismatches that no pattern explains.

## What's proved and what's only tested
The proofs start from the files' rows and columns, and stop at the figures that are about to be printed. They show that these rules hold in every run that finishes.

- Each case is paired with its own results, and agrees just when both systems gave equal values in every compared field. Only a result that you ignore goes uncompared.
- A difference is set aside just when an approval fits its field, exact amount, case and condition. It's counted under exactly one approval.
- Each remaining mismatch is in one group whose direction and size are true of it. It's also in one pattern whose condition it meets, or else is unexplained.
- The counts in the summary, the patterns and the `--by` rows are exact, and a case that's shown as agreeing really did agree.
- Opposite errors never share a group or a pattern, and never cancel out in a total.

The rest is only tested, much of it by recounting generated runs with a separate, plain model.

- Reading the CSV, its numbers and dates, and a condition's words is only tested, and so is telling whether a case meets a term. The proofs rely on all of these.
- The search is tested by planting faults, which it must find, and random errors, which it must leave unexplained. The choice of each group's size and of the most similar case is only tested too.
- So are the counts in APPROVED BUT UNCHANGED, which approvals and options are refused, the passing of data from one step to the next, the printed words and figures, and the exit code.

## Files
The files are comma-separated UTF-8, with a header row. Numbers such as `-1200.50` and dates such as `2026-02-27` are always read. `--thousands`, `--currency` and `--dates` each add a form, for inputs, results and approved amounts, but never for ids or a `--text` column. So with the first two, `£1,200.00` agrees with `1200`. Cells are shown as they're written, while conditions, differences and totals look the same whatever the form.

Anything else is text, which has no size or direction. That includes decimal commas (`12,50`), negatives in brackets (`(5)`) and dates with times. `--thousands` reads `1,200` as twelve hundred, so don't give it for files that have decimal commas.

| File | Columns |
|-|-|
| CASES | the case's id, and its input fields |
| OLD, NEW | the same id column, and the result fields, in any order |
| `--approved` | `field` and a signed `amount`, and optionally `case`, `when` and `reason`. Give it once for each file, and their rows count as one list |

## Options
| Option | What it does |
|-|-|
| `--key COLUMN` | names the id column, if it isn't the first in CASES |
| `--ignore COLUMN` | leaves out the input and the result of this name, such as a timestamp. The report names each result that it drops, below the summary. It can be repeated |
| `--ignore-input COLUMN` | leaves out only the input, so a result of the same name is still compared. It can be repeated |
| `--text COLUMN` | reads every cell of this input or result as text, so the code `007` isn't `7`. A blank is still blank. It can be repeated |
| `--thousands` | also reads numbers whose whole digits are parted by commas into threes, as in `1,200.50` |
| `--currency SIGN` | also reads numbers that directly follow this sign, as in `£5`, `-£5` and `£-5`. A cell with any other sign is text |
| `--dates ORDER` | also reads dates such as `27/02/2026` with `dmy`, or `2/27/2026` with `mdy` |
| `--by INPUT` | adds a section that breaks the results down by this input, which mustn't be ignored. It does nothing to `--list`. It can be repeated |
| `--max-terms N` | the most terms in a condition (3). A range takes two |
| `--min-cases N` | the fewest mismatches that make a pattern (3) |
| `--min-share N` | the least percentage of a pattern's cases that disagree (50) |
| `--samples N` | the sample cases for each pattern, and each line of APPROVED BUT UNCHANGED (3) |
| `--list` | prints every difference as CSV, with its pattern's number or its approval's reason, in place of the report |

The program exits with 0 if no mismatch remains, 1 if any does, 2 for bad input and 3 if output was lost, or 141 if its reader went away, as with `| head`. An internal fault, such as a total that overflows, stops it with 101 before it prints a report. It writes no files.

### Breaking the results down
To see which regions are ready, and how far out the rest are, add `--by region`.

    tmp/main example/cases.csv example/old.csv example/new.csv --approved example/approved.csv --by region

The report gains this section, with a row for each value and the most disagreeing cases first.

    BY region
      region   cases  disagreeing               fee    levy
      north      122           26  +100 and -340.73  +52.73
      west       127           18           +164.68  +61.16
      east       110           17              +125  +62.21
      (blank)     22           13                     +4.51
      south      119           10               +50  +38.43

Each field in TOTALS OF THE MISMATCHES has a column, which says what the row's mismatches come to. Approved differences are left out. Higher and lower amounts never cancel, so north's fee shows both, with the higher first. A cell is empty if none of its mismatches has an amount, as with text, dates and missing results, so go by `disagreeing` to tell whether a row is ready.

## Approvals
The example approves a change by condition, in [example/approved.csv](example/approved.csv). CSV doubles the quotes inside a cell, which a spreadsheet does for you.

    field,amount,when,reason
    fee,+5.00,"type is ""transfer""",Transfers cost 5 more from 2026

A row applies to the cases that fit both its `case` and its `when`, and either restricts nothing if it's empty. It excuses only a difference of exactly its amount, and approvals never add up.

| Amount | New minus old is |
|-|-|
| `+5`, `-0.01` | that number |
| `+3.5%` | that share of the old value without its sign, so `+` always means that new is higher |
| `+15 per sites` | that rate times the input. If the input isn't a number, the row doesn't apply |

A percentage or a rate has at most four decimal places, and what it comes to is rounded to the nearest 0.01, with halves away from zero. A percentage can't use the `--currency` or `--thousands` forms.

A condition is what a pattern has after "when", so you can copy one from the report. It has any number of terms, joined by `and`. Each is the name of an input that isn't ignored, and then one of these wordings.

| To test | Write |
|-|-|
| text | `is "renewal"`, `is not "renewal"` |
| a blank | `is blank`, `is not blank` |
| a number | `is 2`, `is not 2`, `is a number other than 2`, `is at least 2`, `is at most 2` |
| a date | `is 2026-02-27` or `is on 2026-02-27`, `is not 2026-02-27`, `is on a day other than 2026-02-27`, `is on or after 2026-02-27`, `is on or before 2026-02-27` |
| its month | `is in May`, `is in a month other than May`, `is in May to December`, `is in January to May` |
| its weekday | `is on Friday`, `is on a day other than Friday`, `is on Friday to Sunday`, `is on Monday to Friday` |
| its day | `is on day 9 of the month`, `is on a day of the month other than 9`, `is on day 9 of the month or later`, `is on day 9 of the month or earlier` |

- `is not` takes in every other cell, even a blank, while `other than` needs a number or a date.
- Any other range takes two terms, as in `filed is in March to December and filed is in January to May`.
- Numbers and dates take the plain forms, with no quotes. A `--text` input has only text and blanks, as in `code is "007"`.
- Inside quotes, write `\"` for a quote and `\\` for a backslash. A character may be given by its code, as in `\u{a0}`.

If several approvals excuse a difference, one is credited: first those that name the case, then those with a condition, then the rest, and within each the earliest row.

APPROVED BUT UNCHANGED shows where an agreed change may have been forgotten. For each line with a condition, percentage or rate, it counts the cases where the line applies and its amount isn't 0, yet both systems gave the same number. That changes no other count, nor the exit code.

## How it finds patterns
Mismatches are grouped by field, direction and size. A size is a common exact amount, a common percentage of the old value, or else a band such as 10 to under 100. A date is earlier or later by a number of days. A result that becomes blank is grouped apart from one that's no longer blank.

For each group, a search builds conditions from values, thresholds, and a date's month, weekday or day. It keeps a term only if it tells the cases apart better than chance would. If only some of a condition's cases are wrong, it searches again among those, for an exact fault inside the occasional one. It also weighs all of an input's wrong values together, so a fault in a table of codes gets a pattern for each code, unless one condition fits several of them exactly. So 1,996 wrong codes of 2,000 are 1,996 patterns, but a higher `--max-terms` can make them one, with an `is not` for each sound code.

The search can still miss:
- A fault that needs more terms than `--max-terms`, or has fewer mismatches than `--min-cases`. It may then be covered by a broader pattern that takes in sound cases too.
- A small fault among many random errors of the same size, such as a code with five cases where one in ten of the rest is wrong.
- A fault that only shows once several of its terms are put together.

With few cases or a small group, it may report a coincidence, or take in a sound code that has only a case or two. The counts are exact either way.

## How long it takes
On four cores, 200,000 cases with 5 inputs took about 2 seconds and 500 MB, and so did 30,000 cases with 28 inputs and 33 patterns. The time grows with the cases times the patterns, so 200,000 cases with 1,000 wrong codes took 5 to 10 seconds. Overlapping faults are slower, since each of their patterns takes a search of its own: 100,000 cases with seven changes and 93 patterns took 15 seconds.

A hundred approvals with conditions, percentages or rates added about a second to 100,000 cases. A `--by` added under half a second to 200,000 cases.

## Working on the code
Start with `run` in `src/main.stet`, which calls each step in turn. [NOTES.md](NOTES.md) has the rules that a change must keep, and `sh .ci/run` runs the proofs and the tests.

A module's tests are in it, or beside it in a `.tests` file of the same name. Those that belong to no one module are in `src/end_to_end/`. `src/test_helpers/` has no tests, but holds the plain model and what the tests share. The scripts in `test/` run the built program, mostly on large files.
