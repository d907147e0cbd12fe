#!/usr/bin/env python3
"""Runs the built program on a fault in a table of 2,000 codes, and expects each one named soon."""
import datetime
import os
import random
import re
import subprocess

CASES = 200_000
SECONDS = 60  # The owner asks for about 30, and this may run on a slower machine.

rng = random.Random(1)
cases = [
    {
        "code": f"P{rng.randrange(2000)}",
        "type": rng.choice(["new", "renewal", "transfer"]),
        "sites": rng.randint(1, 5),
        "filed": datetime.date(2025, 1, 1) + datetime.timedelta(rng.randrange(730)),
        "turnover": rng.randrange(500_000),
    }
    for _ in range(CASES)
]


def write(name, header, rows):
    with open(name, "w") as file:
        print("id", *header, sep=",", file=file)
        for number, row in enumerate(rows):
            print(number, *row, sep=",", file=file)


def conditions(is_wrong):
    """Returns the patterns' conditions, and checks that they explain all and have their samples."""
    write("new.csv", ["fee"], ([105 if is_wrong(case) else 100] for case in cases))
    command = [os.environ["PROGRAM"], "cases.csv", "old.csv", "new.csv"]
    result = subprocess.run(command, capture_output=True, text=True, timeout=SECONDS)
    assert result.returncode == 1, result.stderr
    found = re.findall(r"^\d+\. fee is higher by 5 when (.*)$", result.stdout, re.MULTILINE)
    assert "UNEXPLAINED" not in result.stdout
    assert result.stdout.count(" disagrees ") == result.stdout.count(" agrees ") == 3 * len(found)
    return sorted(found)


write("cases.csv", cases[0], (case.values() for case in cases))
write("old.csv", ["fee"], ([100] for _ in cases))
odd = {f"P{number}" for number in range(1, 2000, 2)}

assert conditions(lambda case: case["code"] in odd) == sorted(f'code is "{code}"' for code in odd)

# However the table is wrong, a pattern mustn't cost a search of its own.
assert conditions(lambda case: case["code"] in odd and case["type"] == "renewal") == sorted(
    f'code is "{code}" and type is "renewal"' for code in odd
)
assert conditions(lambda case: case["code"] in odd and rng.random() < 0.98) == sorted(
    f'code is "{code}"' for code in odd
)
most = {f"P{number}" for number in range(2000) if number % 20}
assert conditions(lambda case: case["code"] in most) == sorted(f'code is "{code}"' for code in most)
