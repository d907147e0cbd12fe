#!/usr/bin/env python3
"""Runs the built program on 100,000 cases, and recounts its patterns and list from the files."""
import csv
import re

from large_helpers import PLANTED, compare, make_files, run

cases, old, new = make_files()
mismatches, approved = compare(cases, old, new)
disagreeing = {case for case, _ in mismatches}

patterns = re.findall(r"^\d+\. (.*)\n.*\n   (Covers .*)$", run(), re.MULTILINE)
assert [headline for headline, _ in patterns] == list(PLANTED), patterns
for headline, stated in patterns:
    covered = {case for case, inputs in cases.items() if PLANTED[headline](inputs)}
    wrong, excused = len(covered & disagreeing), len((covered & approved) - disagreeing)
    expected = f"Covers {len(covered):,} cases: {wrong:,} disagreeing, "
    expected += f"{len(covered) - wrong - excused:,} agreeing"
    expected += f", {excused:,} differing only as approved." if excused else "."
    assert stated == expected, (headline, stated, expected)

rows = csv.DictReader(run("--list").splitlines())
listed = [(row["case"], row["field"]) for row in rows if row["status"] != "approved"]
assert sorted(listed) == sorted(mismatches)
