"""Writes cases.csv, old.csv, new.csv and approved.csv for a made-up parallel run.

Usage: python3 make.py FOLDER CASES
"""
import datetime
import pathlib
import random
import sys

BASE_CENTS = {"new": 30000, "renewal": 18000, "transfer": 9000}


def money(cents):
    return f"{cents / 100:.2f}"


def main(folder, count):
    rng = random.Random(2026)
    cases = ["case,type,filed,sites,region,turnover"]
    old, new = ["case,fee,levy"], ["case,fee,levy"]
    for number in range(1, count + 1):
        case = f"C{number:04}"
        kind = rng.choice(["new", "renewal", "renewal", "transfer"])
        filed = datetime.date(2026, 1, 1) + datetime.timedelta(rng.randrange(120))
        sites = rng.choice([1, 1, 2, 2, 3, 4])
        region = rng.choice(["north", "south", "east", "west"] * 8 + [""])
        turnover = 1000 * rng.randrange(10, 500)
        fee, levy = BASE_CENTS[kind] + 4000 * sites, turnover // 20
        cases.append(f"{case},{kind},{filed},{sites},{region},{turnover}")
        old.append(f"{case},{money(fee)},{money(levy)}")

        # An approved change, three faults, a crash, and a few errors with no cause.
        if kind == "transfer":
            fee += 500
        if kind == "renewal" and filed.month == 2 and sites == 2:
            fee += 2500
        if kind == "new" and sites >= 3 and region == "north":
            fee -= 2500
        if turnover >= 450_000:
            levy += levy * 2 // 100
        if rng.random() < 0.005:
            fee += rng.choice([-1, 1]) * rng.randrange(1, 9000)
        if not (kind == "renewal" and region == ""):
            new.append(f"{case},{money(fee)},{money(levy)}")

    approved = [
        "field,amount,when,reason",
        'fee,+5.00,"type is ""transfer""",Transfers cost 5 more from 2026',
    ]
    for name, lines in {"cases": cases, "old": old, "new": new, "approved": approved}.items():
        (folder / f"{name}.csv").write_text("\n".join(lines) + "\n")


main(pathlib.Path(sys.argv[1]), int(sys.argv[2]))
