#!/usr/bin/env python3
"""Runs sheets of a million lines, in no order, whether they're accepted, refused or malformed."""
import datetime
import random

from turf import expect, run


def expect_every_line_named(arguments, sheet, code):
    done = run(arguments, sheet)
    assert (done.returncode, done.stdout) == (code, ""), done.stderr[:200]

    errors = done.stderr.splitlines()
    assert len(errors) == sheet.count("\n")
    assert all(error.startswith(f"turf: line {number}: ") for number, error in enumerate(errors, 1))


days = [datetime.date(2000, 1, 1) + datetime.timedelta(day) for day in range(10_000)]
keys = [f"plot-{plot}\t{day}\tspray" for day in map(str, days) for plot in range(100)]
random.Random(1).shuffle(keys)
corrected, kept = keys[:500_000], keys[500_000:]
treatments = "".join(f"{key}\tiron\n" for key in keys)
corrections = "".join(f"remove\t{key}\nadd\t{key}\tlime\n" for key in corrected)
left = [f"{key}\tlime\n" for key in corrected] + [f"{key}\tiron\n" for key in kept]

expect(["import", "-"], "added 1,000,000, skipped 0\n", sheet=treatments)
expect(["import", "-", "--dry-run"], "dry run: added 0, skipped 1,000,000\n", sheet=treatments)
expect_every_line_named(["import", "-"], treatments.replace("iron", "sand"), 1)
expect_every_line_named(["apply", "-"], treatments, 2)
expect(["apply", "-"], "added 500,000, removed 500,000\n", sheet=corrections)
expect(["scan"], "".join(sorted(left)))
