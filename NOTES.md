# Notes

## Open questions about the spec
- **Is an approved amount exact, or an allowance?** Here it's exact, and signed as new minus old. With +5 approved, differences of +4, +12 and -5 all remain, at their full size. Two approvals never add up.
- **Can a change of text or of a date be approved?** Not here, since the spec gives each approval an amount. Nor can a missing result.
- **Does a case agree if all its differences are approved?** Here it's counted apart, as neither agreeing nor disagreeing.
- **What is one mismatch?** Here it's one result field of one case, so a case may have several, in different patterns. A case that lacks a result has just one.
- **Are `1,200.00` and `£5` amounts?** Here they're text, since a comma can also be a decimal mark. A change to or from one is a mismatch, but it has no size or direction, can't be approved and isn't in the totals. The alternative is an option that names the files' number format. The same goes for dates such as `27/02/2026`, or with a time, in which no month is found.
- **Is `007` the same as `7`?** Here it is, as is `1.10` the same as `1.1`, so a system that drops the leading zeros from a code is said to agree. The alternative is an option that compares a column as text.

## Rules that must always hold
1. A case is only said to agree if both systems answered it, and gave the same value in every compared field.
2. An approved difference excuses only its named field and amount.
3. Every pattern states exactly how many agreeing and disagreeing cases it covers.
4. Each remaining mismatch is assigned to one pattern, which describes it, or is listed as unexplained.
5. Opposite errors never cancel out: not within a case, a group, a pattern or a total.
6. A similar case that's shown as agreeing really did agree.
7. Every result column is either compared or named in the report as not compared.

## Other rules
- Spaces and tabs around a cell are ignored, but a no-break space isn't. Ids and text are otherwise compared exactly, including their case.
- Numbers are compared by value, with no tolerance, so `007` equals `7.0` and a blank isn't 0.
- A number with an exponent, a separator, a currency sign, over 12 whole digits or over 18 places is text. It's compared as written, and has no amount.
- A case that either system or both didn't answer is a mismatch, and such cases get patterns too.
- These are refused: a repeated or blank id, a result for an unknown case, a result field that only one system has, a column with values but no name, a run with no cases or no result fields, an `--ignore` that names no column, and an unknown column among the approvals.
- If `--key` is given twice, only the last counts.
- Empty rows, and empty columns with no name, are skipped.
- Approvals with the same field, amount and reason share a line of the report. Each one that excused nothing is also listed as unused, which doesn't change the exit code. If two rows approve the same thing, even in different files, the later reason is shown.
- If an approval for one case and one for every case both fit, the case is counted beside its own.
- An exact amount, a percentage, a number of days or a change of text gets its own group if at least 3 mismatches have it, and at least 1 in 20 of those in its field. A percentage is in steps of 0.1, and has to fit to within 0.01. A difference in whole cents joins a common percentage that would round to it, even if another is nearer.
- A pattern belongs to one group, so a fault that causes errors of several sizes can appear as several patterns with the same condition.
- A condition where at least 95% of the cases have a mismatch in the field is preferred to a broader one.
- Mismatches that cluster under a condition that falls short of `--min-share` are unexplained, unless another pattern describes them.
- Where two patterns of a group overlap, the one that was found first gets the mismatch. Patterns that explain equally many are ranked by their total amount.
- A threshold is a value from one of the mismatched cases, so the real boundary may lie a little beyond it. A cell that's blank or text meets no threshold, but does meet "is not".
- If no case agrees, a similar case is one that differs only as approved, and is labeled so.
- The report writes a quote or a backslash in quoted text as `\"` or `\\`, and a character that can't be seen by its code, as in `\u{a0}`. A table, or the line of results that weren't compared, quotes a value only if it could be misread.
- `--list` begins with a byte-order mark, and puts a `'` before any cell that a spreadsheet would run as a formula.
