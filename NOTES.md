# Notes

## Open questions about the spec
- **Is an approved amount exact, or an allowance?** Here it's exact, and signed as new minus old. With +5 approved, differences of +4, +12 and -5 all remain, at their full size. Two approvals never add up.
- **Can a change of text be approved?** Not here, since the spec gives each approval an amount. Nor can a missing result.
- **Does a case agree if all its differences are approved?** Here it's counted apart, as neither agreeing nor disagreeing.
- **What is one mismatch?** Here it's one result field of one case, so a case may have several, in different patterns. A case that lacks a result has just one.

## Rules that must always hold
1. A case is only said to agree if both systems answered it, and gave the same value in every compared field.
2. An approved difference excuses only its named field and amount.
3. Every pattern states exactly how many agreeing and disagreeing cases it covers.
4. Each remaining mismatch is assigned to one pattern, which describes it, or is listed as unexplained.
5. Opposite errors never cancel out: not within a case, a group, a pattern or a total.
6. A case that's shown as similar really did agree.
