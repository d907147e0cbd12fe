# Notes

## Rules that must always hold
1. A case is only said to agree if both systems answered it, and gave the same value in every compared field.
2. An approval excuses only its own field and exact amount, in cases that meet its condition.
3. Every pattern states exactly how many agreeing and disagreeing cases it covers.
4. Each remaining mismatch is assigned to one pattern, which describes it, or is listed as unexplained.
5. Opposite errors never cancel out: not within a case, a group, a pattern or a total.
6. A similar case that's shown as agreeing really did agree.
7. Every result column is either compared or named in the report as not compared.
8. Two cells of a `--text` column agree only if they're written the same, apart from any spaces, tabs and line breaks around them.
9. Rewriting numbers or dates in a form that the options name changes no count, group, condition or total.
10. A condition copied from a pattern applies to exactly the cases that the pattern covers.
11. Each approved difference is counted on exactly one line.
12. Each case is counted in exactly one row of each `--by` section, so its counts add up to the summary's.
13. The rest of the report, and the exit code, are as they would be without `--by`.
14. A group's percentage is true of each of its mismatches to within a tenth, so "10%" means 9% to 11%.
15. No group or pattern mixes results that became blank with results that stopped being blank.
16. Errors that fall at random stay unexplained, apart from the coincidences that README.md warns of.

## Other rules
- An approved amount is exact, and signed as new minus old. With +5 approved, differences of +4, +12 and -5 all remain, at their full size. Two approvals never add up.
- A change of text or of a date can't be approved, and nor can a missing result.
- A case whose differences are all approved is counted apart, as neither agreeing nor disagreeing.
- A mismatch is one result field of one case, so a case may have several, in different patterns. A case that lacks a result has just one.
- Spaces, tabs and line breaks around a cell are ignored, even with `--text`, but a no-break space isn't. Ids and text are otherwise compared exactly, including their case.
- Numbers are compared by value, with no tolerance, so `007` equals `7.0` outside a `--text` column, and a blank isn't 0.
- A number with an exponent, over 12 whole digits, over 18 places, or a separator or a currency sign that no option names is text. It's compared as written, and has no amount.
- With `--thousands`, the first group of digits has one to three and doesn't begin with 0, so `1,20`, `1234,567` and `0,200` are text.
- With `--currency`, the sign comes once, directly before the number, with a plus or a minus on at most one side of it.
- With `--dates`, the day and the month have one or two digits, and the year has four. A date that doesn't exist is text.
- A case that either system or both didn't answer is a mismatch, and such cases get patterns too.
- These are refused: a repeated or blank id, a result for an unknown case, a result field that only one system has, a column with values but no name, a run with no cases or no result fields, and an unknown column among the approvals.
- So are an `--ignore` or a `--text` that names no column of CASES, OLD or NEW, an `--ignore-input` that names none of CASES, a `--dates` other than `dmy` or `mdy`, and a `--currency` that's empty or has a digit, a space of any kind, a comma, a point, a plus or a minus.
- The id is neither an input nor a result, so `--ignore`, `--ignore-input` and `--text` do nothing to it.
- If `--key`, `--currency` or `--dates` is given twice, only the last counts.
- Empty rows, and empty columns with no name, are skipped.
- A percentage is a share of the old value without its sign. A rate is multiplied by its input, and doesn't apply where that isn't a number. Both are rounded to the nearest 0.01, with halves away from zero.
- An approval with both a case and a condition needs both to fit.
- Rows that repeat a field, amount, case and condition, even in different files, are one approval, in the first's place, with the last's reason. Their numbers are compared by value. The same terms in another order are another condition.
- If several approvals excuse a difference, one is credited: first those that name the case, then those with a condition, then the rest, and within each the earliest row. `--list` gives its reason.
- Approvals with the same field, amount, condition and reason share a line of the report. Each one that was never credited is also listed as unused, which doesn't change the exit code. The column `when` appears only if some approval has a condition.
- For each line with a condition, percentage or rate, APPROVED BUT UNCHANGED counts the cases where it applies and its amount isn't 0, yet both systems gave the same number. A case counts once on a line, but may be on several. A result that isn't compared, or is `--text`, has no such cases.
- An approval is refused if its condition can't be read in exactly one way; if a condition or a rate names anything but an input, or an ignored one; for a rate, or a test of numbers or dates, on a `--text` input; for quoted text that its input would read as a number, a date or a blank; and if a percentage or a rate needs over four decimal places.
- A condition's words, capitals and spaces must be just as the report has them, with no leading "when". "whatever the inputs" isn't a condition. An input whose name has a line break or another control character may also be named as a pattern prints it.
- Quoted text in a condition is trimmed as a cell is, so `type is " renewal"` means `type is "renewal"`.
- If inputs are named so that a pattern's own condition can be read in two ways, as with `a`, `b` and `a is 1 and b`, it's refused like any other.
- An exact amount, a percentage, a number of days or a change of text gets its own group if at least 3 mismatches have it, and at least 1 in 20 of those in its field. A percentage is in steps of 0.1, and has to fit to within 0.01, and to within a tenth of what it comes to, unrounded. A difference in whole cents joins a common percentage that fits so and would round to it, even if another is nearer.
- Any other change to or from a blank is grouped as `becomes blank` or `is no longer blank`, however few mismatches have it. Neither has an amount.
- A change between text and a number or a date is grouped by that value, however it's written. The group's name has a plain form, as in `changes from "1200.00" to "n/a"`. It keeps the number's digits if all of its cells have the same, and otherwise has the shortest form, `1200`.
- A pattern belongs to one group, so a fault that causes errors of several sizes can appear as several patterns with the same condition.
- A condition where at least 95% of the cases have a mismatch in the field is preferred to a broader one.
- If some values of an input are wrong and the rest are sound, each wrong value gets a pattern, unless one allowed condition fits several of them and blames no sound one. A value is wrong if at least 95% of its cases have a mismatch in the field.
- Mismatches that cluster under a condition that falls short of `--min-share` are unexplained, unless another pattern describes them.
- Where two patterns of a group overlap, the one that was found first gets the mismatch. Patterns that explain equally many are ranked by their total amount.
- A threshold is a value from one of the mismatched cases, so the real boundary may lie a little beyond it. A cell that's blank or text meets no threshold, but does meet "is not".
- If no case agrees, a similar case is one that differs only as approved, and is labeled so.
- `--by` gives one section for each different input, in the order given, even if nothing disagrees. They come after the sections on approvals, and before TOTALS OF THE MISMATCHES.
- Cells with the same value share a row of a `--by` section, and so do blanks. The row shows the first of them in CASES, as a sample would. Rows with equally many disagreeing cases keep the order in which their values first appear.
- A `--by` cell whose mismatches go both ways has both totals, the higher first.
- A `--by` that names the id, a result, an ignored input or no column is refused, even with `--list`.
- The report writes a quote or a backslash in quoted text as `\"` or `\\`, and a character that can't be seen by its code, as in `\u{a0}`. A table, or the line of results that weren't compared, quotes a value only if it could be misread.
- `--list` begins with a byte-order mark, and puts a `'` before any cell that a spreadsheet would run as a formula.
