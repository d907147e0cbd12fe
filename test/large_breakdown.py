#!/usr/bin/env python3
"""Runs the built program on 100,000 cases, and recounts five --by sections from the files."""
from large_helpers import compare, make_files, run

cases, old, new = make_files()
mismatches, _ = compare(cases, old, new)
disagreeing = {case for case, _ in mismatches}


def each_way(members, field):
    amounts = [mismatches.get((case, field), 0) for case in members]
    totals = [sum(max(each, 0) for each in amounts), sum(min(each, 0) for each in amounts)]
    return " and ".join(f"{total:+,.2f}".removesuffix(".00") for total in totals if total)


def breakdown(name):
    """Returns the words of each line of the section."""
    by_value = {}
    for case, inputs in cases.items():
        by_value.setdefault(inputs[name] or "(blank)", set()).add(case)
    lines = [f"BY {name}", f"{name} cases disagreeing fee levy"]
    for value, members in sorted(by_value.items(), key=lambda row: -len(row[1] & disagreeing)):
        totals = f"{each_way(members, 'fee')} {each_way(members, 'levy')}"
        lines.append(f"{value} {len(members):,} {len(members & disagreeing):,} {totals}")
    return [line.split() for line in lines]


names = ["region", "turnover", "filed", "type", "sites"]
sections = run(*(word for name in names for word in ["--by", name])).split("\n\n")
for name in names:
    assert [line.split() for line in sections.pop(2).splitlines()] == breakdown(name), name
assert "\n\n".join(sections) == run()
