#!/usr/bin/env python3
"""Runs the built program on 100,000 cases, and recounts its patterns and --by from the files.

Then it rewrites them as an office would export them, and expects the same findings. Last, it
recounts a hundred approvals of percentages and rates, under the patterns' own conditions.
"""
import csv
import decimal
import os
import pathlib
import re
import subprocess
import sys

CASES = 100_000

# The faults that example/make.py plants.
PLANTED = {
    "levy is higher by 2% when turnover is at least 450000":
        lambda case: int(case["turnover"]) >= 450_000,
    'fee is higher by 25 when type is "renewal" and filed is in February and sites is 2':
        lambda case: (case["type"], case["filed"][5:7], case["sites"]) == ("renewal", "02", "2"),
    'fee is lower by 25 when type is "new" and sites is at least 3 and region is "north"':
        lambda case: (case["type"], case["region"]) == ("new", "north") and int(case["sites"]) >= 3,
    'no result from the new system when type is "renewal" and region is blank':
        lambda case: (case["type"], case["region"]) == ("renewal", ""),
}


def rows_by_case(name):
    with open(name, newline="") as file:
        return {row["case"]: row for row in csv.DictReader(file)}


def run(*options):
    files = ["cases.csv", "old.csv", "new.csv", "--approved", "approved.csv"]
    command = [os.environ["PROGRAM"], *files, *options]
    result = subprocess.run(command, capture_output=True, encoding="utf-8-sig", timeout=120)
    assert result.returncode == 1, result.stderr
    return result.stdout


maker = pathlib.Path(__file__).resolve().parent.parent / "example" / "make.py"
subprocess.run([sys.executable, maker, ".", str(CASES)], check=True)
cases, old, new = map(rows_by_case, ["cases.csv", "old.csv", "new.csv"])

mismatches, approved, changes = [], set(), {}
for case in cases:
    if case not in new:
        mismatches.append((case, ""))
        continue
    for field in ["fee", "levy"]:
        change = decimal.Decimal(new[case][field]) - decimal.Decimal(old[case][field])
        if (field, change, cases[case]["type"]) == ("fee", 5, "transfer"):
            approved.add(case)
        elif change != 0:
            mismatches.append((case, field))
            changes[case, field] = change
disagreeing = {case for case, _ in mismatches}

patterns = re.findall(r"^\d+\. (.*)\n.*\n   (Covers .*)$", run(), re.MULTILINE)
assert [headline for headline, _ in patterns] == list(PLANTED), patterns
for headline, stated in patterns:
    covered = {case for case, inputs in cases.items() if PLANTED[headline](inputs)}
    wrong, excused = len(covered & disagreeing), len((covered & approved) - disagreeing)
    expected = f"Covers {len(covered):,} cases: {wrong:,} disagreeing, "
    expected += f"{len(covered) - wrong - excused:,} agreeing"
    expected += f", {excused:,} differing only as approved." if excused else "."
    assert stated == expected, (headline, stated, expected)

rows = csv.DictReader(run("--list").splitlines())
listed = [(row["case"], row["field"]) for row in rows if row["status"] != "approved"]
assert sorted(listed) == sorted(mismatches)


def each_way(members, field):
    amounts = [changes.get((case, field), 0) for case in members]
    totals = [sum(max(each, 0) for each in amounts), sum(min(each, 0) for each in amounts)]
    return " and ".join(f"{total:+,.2f}".removesuffix(".00") for total in totals if total)


def breakdown(name):
    """Returns the words of each line of the section."""
    by_value = {}
    for case, inputs in cases.items():
        by_value.setdefault(inputs[name] or "(blank)", set()).add(case)
    lines = [f"BY {name}", f"{name} cases disagreeing fee levy"]
    for value, members in sorted(by_value.items(), key=lambda row: -len(row[1] & disagreeing)):
        totals = f"{each_way(members, 'fee')} {each_way(members, 'levy')}"
        lines.append(f"{value} {len(members):,} {len(members & disagreeing):,} {totals}")
    return [line.split() for line in lines]


names = ["region", "turnover", "filed", "type", "sites"]
sections = run(*(word for name in names for word in ["--by", name])).split("\n\n")
for name in names:
    assert [line.split() for line in sections.pop(2).splitlines()] == breakdown(name), name
assert "\n\n".join(sections) == run()


def exported(column, cell):
    if column == "filed":
        return "/".join(reversed(cell.split("-")))
    return f"£{decimal.Decimal(cell):,}" if column in ["turnover", "fee", "levy"] else cell


def findings(*options):
    return run("--samples", "0", *options).partition("UNEXPLAINED")[0]


plain = findings()
for name, table in [("cases.csv", cases), ("old.csv", old), ("new.csv", new)]:
    with open(name, "w", newline="", encoding="utf-8") as file:
        writer = csv.writer(file)
        writer.writerow(next(iter(table.values())))
        writer.writerows([exported(*entry) for entry in row.items()] for row in table.values())
assert findings("--thousands", "--currency", "£", "--dates", "dmy") == plain


def policies():
    """Yields a field, an amount, a pattern, and the unrounded change given the inputs and old."""
    headlines = list(PLANTED)
    for step in range(1, 51):
        half = decimal.Decimal(step) / 2
        headline = headlines[step % len(headlines)]
        yield "levy", f"{half}%", headline, lambda inputs, was: abs(was) * half / 100
        yield "fee", f"£{half} per sites", headline, lambda inputs, was: half * int(inputs["sites"])


credits, unchanged = {}, []
with open("approved.csv", "w", newline="", encoding="utf-8") as file:
    writer = csv.writer(file)
    writer.writerow(["field", "amount", "when", "reason"])
    for number, (field, amount, headline, exact) in enumerate(policies()):
        writer.writerow([field, amount, headline.partition(" when ")[2], f"policy {number}"])
        same = []
        for case, inputs in cases.items():
            if not PLANTED[headline](inputs) or case not in new:
                continue
            was, now = decimal.Decimal(old[case][field]), decimal.Decimal(new[case][field])
            change = exact(inputs, was).quantize(decimal.Decimal("0.01"), decimal.ROUND_HALF_UP)
            if change != 0 and now == was:
                same.append(case)
            elif change != 0 and now - was == change:
                credits.setdefault((case, field), f"policy {number}")
        if same:
            unchanged.append([f"{len(same):,}", ", ".join(same[:3])])

forms = ["--thousands", "--currency", "£", "--dates", "dmy"]
rows = csv.DictReader(run(*forms, "--list").splitlines())
assert {(row["case"], row["field"]): row["reason"] for row in rows if row["reason"]} == credits
assert {field for _, field in credits} == {"fee", "levy"}
lines = run(*forms).partition("APPROVED BUT UNCHANGED\n")[2].partition("\n\n")[0].splitlines()
assert [re.split(" {2,}", line.strip())[2::2] for line in lines[1:]] == unchanged != []
