# Reviews

## 2027-01-07, at 56cb828
### What was tried
- 400 generated runs with blanks, dates, missing results and every kind of approved amount, against a separate model. The mismatches, 1,190 patterns' counts, `--by`, APPROVED BUT UNCHANGED and the exit codes all matched. Rewriting the files with `£`, commas and slashes changed no group or pattern.
- 490 planted faults of one to three terms, in 5,000 cases. All were found, though one lost a term that barely mattered. Also some 20 runs with faults that meet, narrow ranges, rounding and noise.
- Conditions copied from patterns into approvals, with about 880 different characters in their values. Each was accepted, and excused its mismatches.
- Files that are empty, cut short, doubled, piped, linked or in other encodings, a full disk, and the extremes of numbers, dates and options. Nothing panicked.
- Up to 200,000 cases, with noise, 2,000 codes, 2,000 approvals or one very long cell.

### Bugs, worst first
**1. Values that doubled are reported as "higher by 10%".** Give these 75 cases, with the input `type`, the result `fee` (a unit rate, to four places) and no options.

| Cases | type | Old | New |
|-|-|-|-|
| 10 | renewal | 0.0400 | 0.0440 |
| 10 | renewal | 0.0500 | 0.0550 |
| 15 | new | 0.0100 | 0.0200 |
| 40 | transfer | 0.0300 | 0.0300 |

- Right: two groups and two patterns. The 20 renewals are higher by 10%, and the 15 new cases by 0.01, which is 100%. SPEC.md groups by size, and NOTES.md gives an exact amount its own group if 3 mismatches and 1 in 20 have it. NOTES.md also lets a percentage be out by 0.01, but here that's the whole of the old value, and ten times the rise that's stated.
- The program: one group, and one pattern that explains all 35, `fee is higher by 10% when type is not "transfer"`. The larger fault, which is 0.15 of the total of 0.24, is never named.

**2. One fault in a table of codes takes nearly four minutes.** Give 200,000 cases with five random inputs: `code` (P0 to P1999), `type` (3 values), `sites` (1 to 5), `filed` (730 days) and a turnover (0 to 499,999). Every old fee is 100. The new fee is 105 for the odd codes, and otherwise 100.

- Right: a report in seconds. Each pattern is a single term on `code`, and other runs of this size took 2 to 12 seconds.
- The program: 1,000 patterns after 229 seconds on four cores, with nothing printed meanwhile. With 100,000 cases it took 96 seconds. README.md does warn that the time grows with cases times patterns, but its slowest figure is 25 seconds.

**3. A code with a stray line break agrees under `--text`.** This is minor. CASES is `id,t⏎1,a`, OLD is `id,code⏎1,A7` and NEW is `id,code⏎1,"A7⏎"`, where ⏎ is a line break. Give `--text code`.

- Right: one mismatch, and exit code 1. By rule 8 of NOTES.md the cells must be written the same, and it says only that spaces and tabs around a cell are ignored.
- The program: the case agrees, and it exits with 0.

### For the owner to decide
Each was seen, and no rule forbids it.
- **Should a flat fault lose cases to a percentage that happens to fit?** 40 new cases rise by 10% (100 to 110, 300 to 330), 8 renewals rise by a flat 20 (six from 200, two from 150), and 100 transfers agree. The report says `fee is higher by 10% when type is not "transfer"`, and leaves two renewals unexplained. It never says that every renewal is higher by 20.
- **Should a total say when it leaves mismatches out?** Three fees go from `12000000` to `1.3E7`, which is text, and three from 10 to 15. All six are mismatches, but TOTALS OF THE MISMATCHES and the `--by` row say just `+15`.
- **Should codes that look like numbers agree without a warning?** Without `--text`, the tariff `1.10` agrees with `1.1`. With `--currency R`, the code `R1` agrees with `R01` and with `1`, and the inputs `R1` and `1` share a `--by` row.
- **Should a run pass when nothing was really compared?** It exits with 0 if both systems' results are all blank or `ERROR`, and if the same file is given as OLD and NEW.
- **Should the report hint at a fault that needs one more term?** In 20,000 cases, an exact fault of four terms left all 83 of its mismatches unexplained, with no word of `--max-terms`.
- **Should one long cell widen a whole table?** One error message of 8,000 characters, among 29,926 unexplained mismatches, made a report of 240 MB that's nearly all spaces.

## 2027-01-07, second review, at 1bc842e
The code is the same as above, so those bugs and questions still stand. This review looked elsewhere.

### What was tried
- Exact faults inside patchy ones, faults in much of a table of codes, faults that grow with an input, and a rounding error on every case.
- 200 generated runs with varied limits, each before and after shuffling its rows. No count of cases, group or condition changed, and all 462 patterns kept to `--max-terms`, `--min-cases` and `--min-share`.
- 30 pairs of cells that resemble numbers, dates or formulas, in the report and in `--list`. Also terminal escapes in headings and reasons, and cases with no inputs. Nothing was misread, and nothing panicked.
- Wide runs: 300 inputs in 5,000 cases (6 seconds), 60 results in 20,000 cases (34), 15,946 samples in 50,000 cases (37), and 20,000 approvals by condition in 100,000 cases (39).

### Bugs, worst first
In both, a plain pattern is missed, though the counts and the exit code are right. README.md warns that the search can miss a pattern, "such as a small one among many random errors of the same size". But the first is SPEC.md's own example, with 112 of 112 cases wrong, and the second has no random errors at all.

**1. An exact fault vanishes inside an occasional one.** Give 21,900 cases, one for each combination of `type` (new, renewal, transfer), `sites` (1 to 5), `region` (north, south, east, west) and `filed` (each day of 2026), with the last varying fastest. Every old fee is 100. The new fee is 125 for renewals filed in February with two sites, and for renewals whose place among the cases, counting from 1, is a multiple of 9. Otherwise it's 100. Give no options.

- Right: `fee is higher by 25 when type is "renewal" and sites is 2 and filed is in February`, covering 112 disagreeing cases and no agreeing ones, with 798 mismatches unexplained. Only 1 in 9 of the other renewals is wrong, so this can't be chance. NOTES.md prefers a condition where 95% of the cases have a mismatch to a broader one.
- The program: no patterns, and all 910 unexplained. `--max-terms 6` and `--min-share 100` change nothing, and `--min-share 5` gives only the broader `type is "renewal"`. It does find the pattern if the occasional fault is in the new cases instead.
- With 20,000 random cases, it found no pattern in 8 of 20 runs when 5% of the other renewals were wrong, and in all 20 at 10% and at 30%.

**2. One more wrong code makes every pattern vanish.** Give 200 cases whose only input is `code`, with ten each of P0 to P19. Every old fee is 100. The new fee is 105 for the odd codes, and otherwise 100. Give no options.

- Right: ten patterns such as `fee is higher by 5 when code is "P1"`, each covering 10 disagreeing cases and no agreeing ones. The code alone decides all 200 cases.
- The program: no patterns, and all 100 unexplained, as if the errors were random. `--min-cases 1 --min-share 1` changes nothing. Yet if P19 is put right, it finds all nine of the others.
- Likewise, 500 codes with 15 cases each leave all 3,750 mismatches unexplained.

### For the owner to decide
Each was seen, and no rule forbids it.
- **Should a dropped charge and an added one share a pattern?** In 30 new cases a levy of 10 to 39 becomes blank, in 30 renewals a blank becomes 50 to 79, and 60 transfers agree. These opposite faults make one pattern, `levy has assorted changes of text when type is not "transfer"`.
- **Should a pattern say how many of its cases have its own error?** Of 1,000 renewals, 50 rise by 25. The rest, and 1,000 new cases, rise by 0.01. Even with `--min-share 100`, the report has `fee is higher by 10 to under 100 when type is "renewal"`, which explains 50 but covers "1,000 disagreeing, 0 agreeing". Its headline is false for 95% of renewals.
- **Should a fault in every case be stated as one?** In the cases of bug 1, raise every fee by 0.01, and the 112 February renewals by 25 more. The top three patterns blame the 0.01 on `filed is in a month other than February`, `sites is not 2` and `type is not "renewal"`. None says "whatever the inputs".
- **Should approving a pattern's percentage excuse all of it?** 100 fees (100.00, 101.01 and so on) rise by 2%, rounded down, and make the pattern `fee is higher by 2%`. Approving `+2%` excuses 50. The other 50 come back under the same headline, with no word of rounding.
- **Should a flat rise for everyone be checked for cases that missed it?** With `fee,5` approved and no condition, 20 fees rise by 5 and 20 stay the same. There's no APPROVED BUT UNCHANGED, so nothing points to the half that weren't raised.
