#!/usr/bin/env python3
"""Recounts a hundred approvals of percentages and rates, under the patterns' own conditions.

The 100,000 cases are written as an office would export them.
"""
import csv
import decimal
import re

from large_helpers import FORMS, PLANTED, export_files, make_files, run

cases, old, new = make_files()
export_files(cases, old, new)


def policies():
    """Yields a field, an amount, a pattern, and the unrounded change given the inputs and old."""
    headlines = list(PLANTED)
    for step in range(1, 51):
        half = decimal.Decimal(step) / 2
        headline = headlines[step % len(headlines)]
        yield "levy", f"{half}%", headline, lambda inputs, was: abs(was) * half / 100
        yield "fee", f"£{half} per sites", headline, lambda inputs, was: half * int(inputs["sites"])


credits, unchanged = {}, []
with open("approved.csv", "w", newline="", encoding="utf-8") as file:
    writer = csv.writer(file)
    writer.writerow(["field", "amount", "when", "reason"])
    for number, (field, amount, headline, exact) in enumerate(policies()):
        writer.writerow([field, amount, headline.partition(" when ")[2], f"policy {number}"])
        same = []
        for case, inputs in cases.items():
            if not PLANTED[headline](inputs) or case not in new:
                continue
            was, now = decimal.Decimal(old[case][field]), decimal.Decimal(new[case][field])
            change = exact(inputs, was).quantize(decimal.Decimal("0.01"), decimal.ROUND_HALF_UP)
            if change != 0 and now == was:
                same.append(case)
            elif change != 0 and now - was == change:
                credits.setdefault((case, field), f"policy {number}")
        if same:
            unchanged.append([f"{len(same):,}", ", ".join(same[:3])])

rows = csv.DictReader(run(*FORMS, "--list").splitlines())
assert {(row["case"], row["field"]): row["reason"] for row in rows if row["reason"]} == credits
assert {field for _, field in credits} == {"fee", "levy"}
lines = run(*FORMS).partition("APPROVED BUT UNCHANGED\n")[2].partition("\n\n")[0].splitlines()
assert [re.split(" {2,}", line.strip())[2::2] for line in lines[1:]] == unchanged != []
