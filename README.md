# oldnew

Compares two systems' answers to the same cases, and finds short conditions on the inputs that describe where they disagree.

    stet build
    tmp/main example/cases.csv example/old.csv example/new.csv --approved example/approved.csv

That prints [example/report.txt](example/report.txt): a summary, the approvals, the groups, the ranked patterns and the unexplained mismatches. Here is one pattern. Below each sample is a similar case that agreed.

    2. fee is higher by 25 when type is "renewal" and filed is in February and sites is 2
       Explains 17 mismatches, totaling +425 (+25 each).
       Covers 17 cases: 17 disagreeing, 0 agreeing.
                  case      old     new  type     filed       sites
       disagrees  C0032  260.00  285.00  renewal  2026-02-27  2
         agrees   C0211  380.00  380.00  new      2026-02-26  2      (also differs in turnover)

*Explains* counts the mismatches that are assigned to this pattern alone. *Covers* counts every case that meets the condition, whatever is wrong with it, so two patterns can cover the same case. A difference is always new minus old.

## Files
They're comma-separated UTF-8, with a header row. Numbers such as `-1200.50` and dates such as `2026-02-27` are always read. `--thousands`, `--currency` and `--dates` each add a form, for inputs, results and approved amounts, but never for ids or a `--text` column. So with the first two, `£1,200.00` agrees with `1200`. Cells are shown as they're written, while conditions, differences and totals look the same whatever the form.

Anything else is text, which has no size or direction. That includes decimal commas (`12,50`), negatives in brackets (`(5)`) and dates with times. `--thousands` reads `1,200` as twelve hundred, so don't give it for files that have decimal commas.

| File | Columns |
|-|-|
| CASES | the case's id, and its input fields |
| OLD, NEW | the same id column, and the result fields, in any order |
| `--approved` | `field` and a signed `amount`, and optionally `case`, `when` and `reason`. Give it once for each file, and their rows count as one list |

## Approvals
The example approves a change by condition, in [example/approved.csv](example/approved.csv). CSV doubles the quotes inside a cell, which a spreadsheet does for you.

    field,amount,when,reason
    fee,+5.00,"type is ""transfer""",Transfers cost 5 more from 2026

A row applies to the cases that fit both its `case` and its `when`, and either restricts nothing if it's empty. It excuses only a difference of exactly its amount, and approvals never add up.

| Amount | New minus old is |
|-|-|
| `+5`, `-0.01` | that number |
| `+3.5%` | that share of the old value without its sign, so `+` always means that new is higher |
| `+15 per sites` | that rate times the input. If the input isn't a number, the row doesn't apply |

A percentage or a rate has at most four decimal places, and what it comes to is rounded to the nearest 0.01, with halves away from zero. A percentage can't use the `--currency` or `--thousands` forms.

A condition is what a pattern has after "when", so you can copy one from the report. It has any number of terms, joined by `and`. Each is the name of an input that isn't ignored, and then one of these wordings.

| To test | Write |
|-|-|
| text | `is "renewal"`, `is not "renewal"` |
| a blank | `is blank`, `is not blank` |
| a number | `is 2`, `is not 2`, `is a number other than 2`, `is at least 2`, `is at most 2` |
| a date | `is 2026-02-27` or `is on 2026-02-27`, `is not 2026-02-27`, `is on a day other than 2026-02-27`, `is on or after 2026-02-27`, `is on or before 2026-02-27` |
| its month | `is in May`, `is in a month other than May`, `is in May to December`, `is in January to May` |
| its weekday | `is on Friday`, `is on a day other than Friday`, `is on Friday to Sunday`, `is on Monday to Friday` |
| its day | `is on day 9 of the month`, `is on a day of the month other than 9`, `is on day 9 of the month or later`, `is on day 9 of the month or earlier` |

- `is not` takes in every other cell, even a blank, while `other than` needs a number or a date.
- Any other range takes two terms, as in `filed is in March to December and filed is in January to May`.
- Numbers and dates take the plain forms, with no quotes. A `--text` input has only text and blanks, as in `code is "007"`.
- Inside quotes, write `\"` for a quote and `\\` for a backslash. A character may be given by its code, as in `\u{a0}`.

If several approvals excuse a difference, one is credited: first those that name the case, then those with a condition, then the rest, and within each the earliest row.

APPROVED BUT UNCHANGED shows where an agreed change may have been forgotten. For each line with a condition, percentage or rate, it counts the cases where the line applies and its amount isn't 0, yet both systems gave the same number. That changes no other count, nor the exit code.

## Breaking the results down
To see which regions are ready, and how far out the rest are, add `--by region`.

    tmp/main example/cases.csv example/old.csv example/new.csv --approved example/approved.csv --by region

The report gains this section, with a row for each value and the most disagreeing cases first.

    BY region
      region   cases  disagreeing               fee    levy
      north      122           26  +100 and -340.73  +52.73
      west       127           18           +164.68  +61.16
      east       110           17              +125  +62.21
      (blank)     22           13                     +4.51
      south      119           10               +50  +38.43

Each field in TOTALS OF THE MISMATCHES has a column, which says what the row's mismatches come to. Approved differences are left out. Higher and lower amounts never cancel, so north's fee shows both. A cell is empty if none of its mismatches has an amount, as with text, dates and missing results, so go by `disagreeing` to tell whether a row is ready.

## Options
| Option | What it does |
|-|-|
| `--key COLUMN` | names the id column, if it isn't the first in CASES |
| `--ignore COLUMN` | leaves out the input and the result of this name, such as a timestamp. The report names each result that it drops, below the summary. It can be repeated |
| `--ignore-input COLUMN` | leaves out only the input, so a result of the same name is still compared. It can be repeated |
| `--text COLUMN` | reads every cell of this input or result as text, so the code `007` isn't `7`. A blank is still blank. It can be repeated |
| `--thousands` | also reads numbers whose whole digits are parted by commas into threes, as in `1,200.50` |
| `--currency SIGN` | also reads numbers that directly follow this sign, as in `£5`, `-£5` and `£-5`. A cell with any other sign is text |
| `--dates ORDER` | also reads dates such as `27/02/2026` with `dmy`, or `2/27/2026` with `mdy` |
| `--by INPUT` | adds a section that breaks the results down by this input, which mustn't be ignored. It does nothing to `--list`. It can be repeated |
| `--max-terms N` | the most terms in a condition (3). A range takes two |
| `--min-cases N` | the fewest mismatches that make a pattern (3) |
| `--min-share N` | the least percentage of a pattern's cases that disagree (50) |
| `--samples N` | the sample cases for each pattern, and each line of APPROVED BUT UNCHANGED (3) |
| `--list` | prints every difference as CSV, with its pattern's number or its approval's reason, in place of the report |

It exits with 0 if no mismatch remains, 1 if any does, 2 for bad input and 3 if output was lost, or 141 if its reader went away, as with `| head`. It writes no files.

## How it finds patterns
Mismatches are grouped by field, direction and size. A size is a common exact amount, a common percentage of the old value, or else a band such as 10 to under 100. A date is earlier or later by a number of days. A result that becomes blank is grouped apart from one that's no longer blank.

For each group, a search builds conditions from values, thresholds, and a date's month, weekday or day. It keeps a term only if it tells the cases apart better than chance would. If only some of a condition's cases are wrong, it searches again among those, for an exact fault inside the occasional one. It also weighs all of an input's wrong values together, so a fault in a table of codes gets a pattern for each code, unless one condition fits them exactly. So 1,996 wrong codes of 2,000 are 1,996 patterns, but a higher `--max-terms` can make them one, with an `is not` for each sound code.

The search can still miss:
- A fault that needs more terms than `--max-terms`, or has fewer mismatches than `--min-cases`. It may then be covered by a broader pattern that takes in sound cases too.
- A small fault among many random errors of the same size, such as a code with five cases where one in ten of the rest is wrong.
- A fault that only shows once several of its terms are put together.

With few cases or a small group, it may report a coincidence, or take in a sound code that has only a case or two. The counts are exact either way.

On four cores, 200,000 cases with 5 inputs took under 2 seconds and 500 MB. So did 30,000 cases with 28 inputs and 33 patterns. The time grows with the cases times the patterns: 200,000 cases with 1,000 wrong codes took about 5 seconds. Patterns that don't come from one table take a search each, and so far longer. A hundred approvals with conditions, percentages or rates added about a second to 100,000 cases. A `--by` added under half a second to 200,000 cases, even with a row for each.

## What's proved
The proofs start from the files' rows and columns, and stop at the figures that are about to be printed. They all rely on three things that are only tested: reading a cell as a number, a date or text, reading a condition's words, and telling whether a case meets a term.

**Comparing**
- Each case appears once, with its own inputs and the answers of its own id, each under the right field. An answer is missing just when that system has no row for the id.
- Pairing the files fails just when an id is missing or repeated, a result is for an unknown case, only one system has a compared field, there's nothing to compare, or an option names a column that isn't there.
- Every result column is compared once, unless `--ignore` names it, and then it's on the list of results that weren't compared. `--ignore-input` drops no result.
- A case agrees just when both systems answered it with equal values in every compared field. Each field that differs is a difference of its own, and none is made up. A missing result names the right system.
- A cell of a `--text` column is blank or text. Two such results agree just if they're written the same, apart from any spaces, tabs and line breaks around them.
- The reader of numbers gives a plain number the same value with or without `--thousands` and `--currency`.

**Approvals**
- If the files of approvals are accepted, no row's approval is lost or widened, and none is made up.
- A difference is set aside just when an approval names its field and exact amount, for that case or for all, and the case meets the approval's condition. That includes working out and rounding a percentage or a rate. A missing result is never excused.
- Each approved difference is credited to one approval, and counted on exactly one line. Approvals that name the case come first, and then those with a condition. That the earliest row wins a tie is only tested.
- Every approval is on a line, whose count of cases is exact. An approval is listed as unused just when no difference was credited to it.

**Counts and totals**
- The summary's counts of cases and mismatches are exact, and add up.
- Each mismatch is in just one group, and has that group's field, direction and size. A group's percentage is true of each of its mismatches to within 0.01, and to within a tenth, so "10%" means 9% to 11%.
- No group or pattern mixes higher numbers with lower, later dates with earlier, or results that became blank with results that stopped being blank.
- Totals add up higher and lower amounts separately, and a field's totals take the amounts of all its mismatches and no others. A change to or from text or a blank has no direction or amount, so it adds nothing to a total.
- Each case is counted in exactly one row of a `--by` section, the one for its value. The rows' counts are exact, and add up to the summary's. A row totals the mismatches of its own cases and no others. Rows with the most disagreeing cases come first, and ties keep the order in which their values first appear.

**Patterns**
- A pattern's counts of agreeing, disagreeing and approved cases are exact for its condition.
- A pattern takes only mismatches of its own group that meet its condition, and no pattern ranks above one that explains more.
- Each mismatch is in just one pattern or is unexplained. It's unexplained only if it meets none of the conditions that were found for its group. Finding them is only tested.
- A pattern has as many samples as were asked for, or as it has mismatches if that's fewer, and each is one of its mismatches.
- If any case agreed, each sample is paired with one that really did. Otherwise it's paired with one that differs only as approved, if there is one. A row is labeled "agrees" just when its case did. That the two cases are similar is only tested.

## What's only tested
- Splitting the CSV, skipping its empty rows and columns, and reading a cell as a number, a date or text. That includes reading `1,200` or `£5` as text if no option names its form. Every short run of digits, commas and signs is tried against a plain model of the forms.
- That rewriting numbers and dates in a named form changes no count, group, condition or total. Generated runs and 100,000 cases are compared before and after. Which signs and orders are refused is only tested too.
- Which approval files are refused, which reason goes with each approval, and that approvals keep the order of their rows.
- Reading a condition's words, and so that one copied from a pattern applies to just the cases that the pattern covers. Every wording is written and read back, and so are generated names and values.
- The counts and samples of APPROVED BUT UNCHANGED.
- That `--by` changes nothing else in the report, the list or the exit code, which names it refuses, and which sections and columns it prints.
- Which cases meet a term. Every wording of a term is tried against an independent reading of its words.
- That each step is handed the right input, that the proved figures are printed in the right places and words, and the exit code. Generated runs have every line of the report and every row of the list recounted by a plain model. They include dates, blanks, decimals, percentages, changes of text and of dates, exported forms, approvals for one case, by condition, percentage or rate, or in several files, and results that either system lacks. Others draw the columns and what's ignored, and check that each result is compared or named. A script recounts the patterns, five `--by` sections and a hundred approvals in 100,000 cases.
- That a value with quotes or unseen characters can be read back from the report just as it was written.
- That the search finds planted faults, even beside or inside patchy ones, in a table of codes or in a plan that tries every combination, keeps to the options' limits and leaves random errors unexplained. A script times four faults in a table of 2,000 codes, in 200,000 cases.
- Which size a mismatch is grouped under, how a group's name spells a number or a date, how ties are ranked, that no sample is repeated, and which agreeing case is the most similar.

## What's checked as it runs
The proofs cover runs that finish. An index out of range, a total that overflows or a failed lookup would stop the program with code 101, before it prints anything.
