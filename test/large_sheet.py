#!/usr/bin/env python3
"""Runs sheets of a million lines, in no order, whether they're accepted, refused or malformed."""
import datetime
import os
import random
import subprocess
import time


def expect(arguments, sheet, output, code=0):
    command = [os.environ["PROGRAM"], "log", *arguments.split()]
    start = time.monotonic()
    done = subprocess.run(command, input=sheet, capture_output=True, text=True, timeout=60)
    print(f"{time.monotonic() - start:7.3f} s  {arguments}, exit code {code}")
    assert (done.returncode, done.stdout) == (code, output), done.stderr[:200]

    errors = done.stderr.splitlines()
    assert len(errors) == (0 if code == 0 else sheet.count("\n"))
    assert all(error.startswith(f"turf: line {number}: ") for number, error in enumerate(errors, 1))


days = [datetime.date(2000, 1, 1) + datetime.timedelta(day) for day in range(10_000)]
keys = [f"plot-{plot}\t{day}\tspray" for day in map(str, days) for plot in range(100)]
random.Random(1).shuffle(keys)
corrected, kept = keys[:500_000], keys[500_000:]
treatments = "".join(f"{key}\tiron\n" for key in keys)
corrections = "".join(f"remove\t{key}\nadd\t{key}\tlime\n" for key in corrected)
left = [f"{key}\tlime\n" for key in corrected] + [f"{key}\tiron\n" for key in kept]

expect("import -", treatments, "added 1,000,000, skipped 0\n")
expect("import - --dry-run", treatments, "dry run: added 0, skipped 1,000,000\n")
expect("import -", treatments.replace("iron", "sand"), "", 1)
expect("apply -", treatments, "", 2)
expect("apply -", corrections, "added 500,000, removed 500,000\n")
expect("scan", "", "".join(sorted(left)))
