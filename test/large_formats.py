#!/usr/bin/env python3
"""Rewrites 100,000 cases as an office would export them, and expects the same findings."""
from large_helpers import FORMS, export_files, make_files, run


def findings(*options):
    return run("--samples", "0", *options).partition("UNEXPLAINED")[0]


cases, old, new = make_files()
plain = findings()
export_files(cases, old, new)
assert findings(*FORMS) == plain
