# Notes

## Open questions about the spec
- **Should a group's name drop a number's trailing zeros?** Here it keeps them if all of its cells have them, as in `changes from "1200.00" to "n/a"`. So rewriting every `1200` as `£1,200.00` adds `.00` to that name, though the group has the same mismatches. The alternative is always to write `1200`, which would rename such groups in runs that name no format.
- **Should a second `--currency` or `--dates` be refused?** Here only the last counts, as with `--key`. Cells in the other form stay text, and are compared as written.

## Rules that must always hold
1. A case is only said to agree if both systems answered it, and gave the same value in every compared field.
2. An approved difference excuses only its named field and amount.
3. Every pattern states exactly how many agreeing and disagreeing cases it covers.
4. Each remaining mismatch is assigned to one pattern, which describes it, or is listed as unexplained.
5. Opposite errors never cancel out: not within a case, a group, a pattern or a total.
6. A similar case that's shown as agreeing really did agree.
7. Every result column is either compared or named in the report as not compared.
8. Two cells of a `--text` column agree only if they're written the same.
9. Rewriting numbers or dates in a form that the options name changes no count, group, condition or total.

## Other rules
- An approved amount is exact, and signed as new minus old. With +5 approved, differences of +4, +12 and -5 all remain, at their full size. Two approvals never add up.
- A change of text or of a date can't be approved, and nor can a missing result.
- A case whose differences are all approved is counted apart, as neither agreeing nor disagreeing.
- A mismatch is one result field of one case, so a case may have several, in different patterns. A case that lacks a result has just one.
- Spaces and tabs around a cell are ignored, but a no-break space isn't. Ids and text are otherwise compared exactly, including their case.
- Numbers are compared by value, with no tolerance, so `007` equals `7.0` outside a `--text` column, and a blank isn't 0.
- A number with an exponent, over 12 whole digits, over 18 places, or a separator or a currency sign that no option names is text. It's compared as written, and has no amount.
- With `--thousands`, the first group of digits has one to three and doesn't begin with 0, so `1,20`, `1234,567` and `0,200` are text.
- With `--currency`, the sign comes once, directly before the number, with a plus or a minus on at most one side of it.
- With `--dates`, the day and the month have one or two digits, and the year has four. A date that doesn't exist is text.
- A case that either system or both didn't answer is a mismatch, and such cases get patterns too.
- These are refused: a repeated or blank id, a result for an unknown case, a result field that only one system has, a column with values but no name, a run with no cases or no result fields, and an unknown column among the approvals.
- So are an `--ignore` or a `--text` that names no column of CASES, OLD or NEW, an `--ignore-input` that names none of CASES, a `--dates` other than `dmy` or `mdy`, and a `--currency` that's empty or has a digit, a space of any kind, a comma, a point, a plus or a minus.
- The id is neither an input nor a result, so `--ignore`, `--ignore-input` and `--text` do nothing to it.
- If `--key`, `--currency` or `--dates` is given twice, only the last counts.
- Empty rows, and empty columns with no name, are skipped.
- Approvals with the same field, amount and reason share a line of the report. Each one that excused nothing is also listed as unused, which doesn't change the exit code. If two rows approve the same thing, even in different files, the later reason is shown.
- If an approval for one case and one for every case both fit, the case is counted beside its own.
- An exact amount, a percentage, a number of days or a change of text gets its own group if at least 3 mismatches have it, and at least 1 in 20 of those in its field. A percentage is in steps of 0.1, and has to fit to within 0.01. A difference in whole cents joins a common percentage that would round to it, even if another is nearer.
- A change between text and a number or a date is grouped by that value, however it's written. The group's name has a plain form, as in `changes from "1200.00" to "n/a"`. It keeps the number's digits if all of its cells have the same, and otherwise has the shortest form, `1200`.
- A pattern belongs to one group, so a fault that causes errors of several sizes can appear as several patterns with the same condition.
- A condition where at least 95% of the cases have a mismatch in the field is preferred to a broader one.
- Mismatches that cluster under a condition that falls short of `--min-share` are unexplained, unless another pattern describes them.
- Where two patterns of a group overlap, the one that was found first gets the mismatch. Patterns that explain equally many are ranked by their total amount.
- A threshold is a value from one of the mismatched cases, so the real boundary may lie a little beyond it. A cell that's blank or text meets no threshold, but does meet "is not".
- If no case agrees, a similar case is one that differs only as approved, and is labeled so.
- The report writes a quote or a backslash in quoted text as `\"` or `\\`, and a character that can't be seen by its code, as in `\u{a0}`. A table, or the line of results that weren't compared, quotes a value only if it could be misread.
- `--list` begins with a byte-order mark, and puts a `'` before any cell that a spreadsheet would run as a formula.
