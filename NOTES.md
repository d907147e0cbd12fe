# Notes

## Rules that must always hold
1. A case is only said to agree if both systems answered it, and gave the same value in every compared field.
2. An approval excuses only its own field and exact amount, in cases that meet its condition.
3. Every pattern states exactly how many agreeing and disagreeing cases it covers.
4. Each remaining mismatch is assigned to one pattern, which describes it, or is listed as unexplained.
5. Opposite errors never cancel out: not within a case, a group, a pattern or a total.
6. A similar case that's shown as agreeing really did agree.
7. Every result column is either compared or named in the report as not compared.
8. Ids, text and the cells of a `--text` column match only if they're written the same, capitals included. Spaces, tabs and line breaks around a cell or a condition's quoted text are ignored, but a no-break space isn't.
9. Rewriting numbers or dates in a form that the options name changes no count, group, condition or total.
10. A condition copied from a pattern applies to exactly the cases that the pattern covers.
11. Each approved difference is counted on exactly one line.
12. Each case is counted in exactly one row of each `--by` section, so its counts add up to the summary's.
13. The rest of the report, and the exit code, are as they would be without `--by`.
14. A group's percentage is true of each of its mismatches to within a tenth, so "10%" means 9% to 11%.
15. No group or pattern mixes results that became blank with results that stopped being blank.
16. Errors that fall at random stay unexplained, apart from the coincidences that README.md warns of.

## Other rules
### Reading the input
- Empty rows, and empty columns with no name, are skipped.
- Numbers are compared by value, with no tolerance, and a blank isn't 0. One with an exponent, over 12 whole digits or over 18 places is text.
- A cell that doesn't quite fit a named form is text. With `--thousands`, the first group has one to three digits and doesn't begin with 0. With `--currency`, the sign comes once, with a plus or a minus on at most one side. With `--dates`, the day and the month have one or two digits, the year has four, and the date must exist.
- The id is neither an input nor a result, so `--ignore`, `--ignore-input` and `--text` do nothing to it.
- If `--key`, `--currency` or `--dates` is given twice, only the last counts.
- Input that could be misread is refused, even with `--list`:
  - **Files** with a repeated or blank id, a result for an unknown case, a result field that only one system has, a column with values but no name, or no cases or result fields.
  - **Options** that name no column that they could apply to, a `--dates` other than `dmy` or `mdy`, and a `--currency` that's empty or has a digit, a space of any kind, a comma, a point, a plus or a minus. `--ignore` and `--text` may name a column of any of the three files, `--ignore-input` one of CASES, and `--by` only an input.
  - **Approvals** with an unknown column, a condition or a rate that names anything but an input that isn't ignored, a rate on a `--text` input, or quoted text that its input would read as a number, a date or a blank.
  - **Conditions** that can't be read in exactly one way, even if they're copied from a pattern, as can happen with inputs named `a`, `b` and `a is 1 and b`. Capitals and spaces must be as the report has them, and "whatever the inputs" isn't a condition.

### Approvals
- A change of text or of a date can't be approved, and nor can a missing result.
- An input whose name has a line break or another control character may also be named as a pattern prints it.
- Rows that repeat a field, amount, case and condition, even in different files, are one approval, in the first's place, with the last's reason. Their numbers are compared by value. The same terms in another order are another condition.
- Approvals with the same field, amount, condition and reason share a line of the report. Each one that was never credited is also listed as unused, which doesn't change the exit code. The column `when` appears only if some approval has a condition.
- In APPROVED BUT UNCHANGED, a case counts once on a line, but may be on several. A result that isn't compared, or is `--text`, has no such cases.

### Groups and patterns
- A case that either system or both didn't answer has just one mismatch, and such cases get patterns too.
- An exact amount, a percentage, a number of days or a change of text gets its own group if at least 3 mismatches have it, and at least 1 in 20 of those in its field. Any other change to or from a blank is grouped as `becomes blank` or `is no longer blank`, however few have it, and has no amount.
- A group's percentage is in steps of 0.1, and has to fit to within 0.01 as well as a tenth, before any rounding. A difference in whole cents joins a common percentage that fits so and would round to it, even if another is nearer.
- A change between text and a number or a date is grouped by that value, however it's written. The group's name has a plain form, as in `changes from "1200.00" to "n/a"`. It keeps the number's digits if all of its cells have the same, and otherwise has the shortest form, `1200`.
- A pattern belongs to one group, so a fault that causes errors of several sizes can appear as several patterns with the same condition.
- A condition where at least 95% of the cases have a mismatch in the field is preferred to a broader one. The same share makes a value in a table count as wrong.
- Mismatches that cluster under a condition that falls short of `--min-share` are unexplained, unless another pattern describes them.
- Where two patterns of a group overlap, the one that was found first gets the mismatch. Patterns that explain equally many are ranked by their total amount.
- A threshold is a value from one of the mismatched cases, so the real boundary may lie a little beyond it. A cell that's blank or text meets no threshold.

### Output
- No sample is repeated in a pattern. If no case agrees, a similar case is one that differs only as approved, and is labeled so.
- `--by` gives one section for each different input, in the order given, even if nothing disagrees. They come after the sections on approvals, and before TOTALS OF THE MISMATCHES.
- Cells with the same value share a row of a `--by` section. The row shows the first of them in CASES, as a sample would. Rows with equally many disagreeing cases keep the order in which their values first appear.
- The report writes a character that can't be seen by its code, as a condition may. A table, or the line of results that weren't compared, quotes a value only if it could be misread.
- `--list` begins with a byte-order mark, and puts a `'` before any cell that a spreadsheet would run as a formula.
