# oldnew

Compares two systems' answers to the same cases, and finds short conditions on the inputs that describe where they disagree.

    stet build
    tmp/main example/cases.csv example/old.csv example/new.csv --approved example/approved.csv

That prints [example/report.txt](example/report.txt): a summary, the groups, the ranked patterns and the unexplained mismatches. Here is one pattern. Below each sample is a similar case that agreed.

    2. fee is higher by 25 when type is "renewal" and filed is in February and sites is 2
       Explains 17 mismatches, totaling +425 (+25 each).
       Covers 17 cases: 17 disagreeing, 0 agreeing.
                  case      old     new  type     filed       sites
       disagrees  C0032  260.00  285.00  renewal  2026-02-27  2
         agrees   C0211  380.00  380.00  new      2026-02-26  2      (also differs in turnover)

*Explains* counts the mismatches that are assigned to this pattern alone. *Covers* counts every case that meets the condition, whatever is wrong with it, so two patterns can cover the same case. A difference is always new minus old.

## Files
They're comma-separated UTF-8, with a header row. Write numbers as `-1200.50` and dates as `2026-02-27`. Anything else is text.

| File | Columns |
|-|-|
| CASES | the case's id, and its input fields |
| OLD, NEW | the same id column, and the result fields, in any order |
| `--approved` | `field` and a signed `amount`, and optionally `case` and `reason`. With no case, a row applies to every case |

## Options
| Option | What it does |
|-|-|
| `--key COLUMN` | names the id column, if it isn't the first in CASES |
| `--ignore COLUMN` | leaves out an input or a result, such as a timestamp. It can be repeated |
| `--max-terms N` | the most terms in a condition (3). A range takes two |
| `--min-cases N` | the fewest mismatches that make a pattern (3) |
| `--min-share N` | the least percentage of a pattern's cases that disagree (50) |
| `--samples N` | the sample cases for each pattern (3) |
| `--list` | prints every difference as CSV, with its pattern's number, in place of the report |

It exits with 0 if no mismatch remains, 1 if any does, 2 for bad input and 3 if output was lost. It writes no files.

## How it finds patterns
Mismatches are grouped by field, direction and size. A size is a common exact amount, a common percentage of the old value, or else a band such as 10 to under 100. For each group, a search builds conditions from values, thresholds, and a date's month, weekday or day. It keeps a term only if it tells the cases apart better than chance would.

The search can miss a pattern, and with few cases or a small group it may report a coincidence. The counts are exact either way.

On four cores, 200,000 cases with 5 inputs took about 4 seconds and 500 MB. With 28 inputs and 33 patterns, 30,000 cases took about 10 seconds.

## What's proved
These hold for the cases once they're read and paired:
- A case agrees just when both systems answered it with equal values in every compared field. Each field that differs is a difference of its own.
- A difference is set aside just when an approval names its field and exact amount, for that case or for all. A missing result is never excused.
- Every mismatch gets a group whose field, direction and size are true of it, so no group mixes directions. Totals add up higher and lower amounts separately.
- A pattern's counts of agreeing, disagreeing and approved cases are exact for its condition.
- Each mismatch is in just one pattern or is unexplained. A pattern takes only mismatches of its own group that meet its condition, and none ranks above one that explains more.
- A sample is one of its pattern's mismatches, and its similar case has no mismatch.

## What's only tested
- Reading the files, numbers and dates, and pairing the rows.
- That a condition's wording matches the cases that it selects, and that the report and the list print the proved results. Generated runs are recounted from the printed words, and a script recounts a run of 100,000 cases.
- That the search finds planted faults, keeps to the options' limits and leaves random errors unexplained.
- Which size a mismatch is grouped under, which mismatches go into each printed total, and which agreeing case is the most similar.
