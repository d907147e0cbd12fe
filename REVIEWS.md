# Reviews

## 2027-01-07, at 56cb828
### What was tried
- 400 generated runs with blanks, dates, missing results and every kind of approved amount, against a separate model. The mismatches, 1,190 patterns' counts, `--by`, APPROVED BUT UNCHANGED and the exit codes all matched. Rewriting the files with `£`, commas and slashes changed no group or pattern.
- 490 planted faults of one to three terms, in 5,000 cases. All were found, though one lost a term that barely mattered. Also some 20 runs with faults that meet, narrow ranges, rounding and noise.
- Conditions copied from patterns into approvals, with about 880 different characters in their values. Each was accepted, and excused its mismatches.
- Files that are empty, cut short, doubled, piped, linked or in other encodings, a full disk, and the extremes of numbers, dates and options. Nothing panicked.
- Up to 200,000 cases, with noise, 2,000 codes, 2,000 approvals or one very long cell.

### Bugs, worst first
**1. Values that doubled are reported as "higher by 10%".** Give these 75 cases, with the input `type`, the result `fee` (a unit rate, to four places) and no options.

| Cases | type | Old | New |
|-|-|-|-|
| 10 | renewal | 0.0400 | 0.0440 |
| 10 | renewal | 0.0500 | 0.0550 |
| 15 | new | 0.0100 | 0.0200 |
| 40 | transfer | 0.0300 | 0.0300 |

- Right: two groups and two patterns. The 20 renewals are higher by 10%, and the 15 new cases by 0.01, which is 100%. SPEC.md groups by size, and NOTES.md gives an exact amount its own group if 3 mismatches and 1 in 20 have it. NOTES.md also lets a percentage be out by 0.01, but here that's the whole of the old value, and ten times the rise that's stated.
- The program: one group, and one pattern that explains all 35, `fee is higher by 10% when type is not "transfer"`. The larger fault, which is 0.15 of the total of 0.24, is never named.

**2. One fault in a table of codes takes nearly four minutes.** Give 200,000 cases with five random inputs: `code` (P0 to P1999), `type` (3 values), `sites` (1 to 5), `filed` (730 days) and a turnover (0 to 499,999). Every old fee is 100. The new fee is 105 for the odd codes, and otherwise 100.

- Right: a report in seconds. Each pattern is a single term on `code`, and other runs of this size took 2 to 12 seconds.
- The program: 1,000 patterns after 229 seconds on four cores, with nothing printed meanwhile. With 100,000 cases it took 96 seconds. README.md does warn that the time grows with cases times patterns, but its slowest figure is 25 seconds.

**3. A code with a stray line break agrees under `--text`.** This is minor. CASES is `id,t⏎1,a`, OLD is `id,code⏎1,A7` and NEW is `id,code⏎1,"A7⏎"`, where ⏎ is a line break. Give `--text code`.

- Right: one mismatch, and exit code 1. By rule 8 of NOTES.md the cells must be written the same, and it says only that spaces and tabs around a cell are ignored.
- The program: the case agrees, and it exits with 0.

### For the owner to decide
Each was seen, and no rule forbids it.
- **Should a flat fault lose cases to a percentage that happens to fit?** 40 new cases rise by 10% (100 to 110, 300 to 330), 8 renewals rise by a flat 20 (six from 200, two from 150), and 100 transfers agree. The report says `fee is higher by 10% when type is not "transfer"`, and leaves two renewals unexplained. It never says that every renewal is higher by 20.
- **Should a total say when it leaves mismatches out?** Three fees go from `12000000` to `1.3E7`, which is text, and three from 10 to 15. All six are mismatches, but TOTALS OF THE MISMATCHES and the `--by` row say just `+15`.
- **Should codes that look like numbers agree without a warning?** Without `--text`, the tariff `1.10` agrees with `1.1`. With `--currency R`, the code `R1` agrees with `R01` and with `1`, and the inputs `R1` and `1` share a `--by` row.
- **Should a run pass when nothing was really compared?** It exits with 0 if both systems' results are all blank or `ERROR`, and if the same file is given as OLD and NEW.
- **Should the report hint at a fault that needs one more term?** In 20,000 cases, an exact fault of four terms left all 83 of its mismatches unexplained, with no word of `--max-terms`.
- **Should one long cell widen a whole table?** One error message of 8,000 characters, among 29,926 unexplained mismatches, made a report of 240 MB that's nearly all spaces.
