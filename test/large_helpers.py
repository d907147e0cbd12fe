"""What the large_*.py scripts share. Each of them makes its own files, in its own folder."""
import csv
import decimal
import os
import pathlib
import subprocess
import sys

CASES = 100_000

# The faults that example/make.py plants.
PLANTED = {
    "levy is higher by 2% when turnover is at least 450000":
        lambda case: int(case["turnover"]) >= 450_000,
    'fee is higher by 25 when type is "renewal" and filed is in February and sites is 2':
        lambda case: (case["type"], case["filed"][5:7], case["sites"]) == ("renewal", "02", "2"),
    'fee is lower by 25 when type is "new" and sites is at least 3 and region is "north"':
        lambda case: (case["type"], case["region"]) == ("new", "north") and int(case["sites"]) >= 3,
    'no result from the new system when type is "renewal" and region is blank':
        lambda case: (case["type"], case["region"]) == ("renewal", ""),
}

# The options that name the forms which export_files writes.
FORMS = ["--thousands", "--currency", "£", "--dates", "dmy"]


def make_files():
    """Writes a large version of the example. Returns the rows of CASES, OLD and NEW, by case."""
    maker = pathlib.Path(__file__).resolve().parent.parent / "example" / "make.py"
    subprocess.run([sys.executable, maker, ".", str(CASES)], check=True)
    return [rows_by_case(name) for name in ["cases.csv", "old.csv", "new.csv"]]


def rows_by_case(name):
    with open(name, newline="") as file:
        return {row["case"]: row for row in csv.DictReader(file)}


def export_files(cases, old, new):
    """Rewrites the three files as an office would export them."""
    for name, table in [("cases.csv", cases), ("old.csv", old), ("new.csv", new)]:
        with open(name, "w", newline="", encoding="utf-8") as file:
            writer = csv.writer(file)
            writer.writerow(next(iter(table.values())))
            writer.writerows([exported(*entry) for entry in row.items()] for row in table.values())


def exported(column, cell):
    if column == "filed":
        return "/".join(reversed(cell.split("-")))
    return f"£{decimal.Decimal(cell):,}" if column in ["turnover", "fee", "levy"] else cell


def run(*options):
    files = ["cases.csv", "old.csv", "new.csv", "--approved", "approved.csv"]
    command = [os.environ["PROGRAM"], *files, *options]
    result = subprocess.run(command, capture_output=True, encoding="utf-8-sig", timeout=120)
    assert result.returncode == 1, result.stderr
    return result.stdout


def compare(cases, old, new):
    """Returns each mismatch's amount by case and field, and the cases with an approved difference.

    A missing result has no field, and an amount of 0.
    """
    mismatches, approved = {}, set()
    for case in cases:
        if case not in new:
            mismatches[case, ""] = 0
            continue
        for field in ["fee", "levy"]:
            change = decimal.Decimal(new[case][field]) - decimal.Decimal(old[case][field])
            if (field, change, cases[case]["type"]) == ("fee", 5, "transfer"):
                approved.add(case)
            elif change != 0:
                mismatches[case, field] = change
    return mismatches, approved
