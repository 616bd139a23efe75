#!/usr/bin/env python3
"""Has several writers share one log, and kills their commands at random moments."""
import os
import random
import signal
import subprocess
import time
from concurrent.futures import ThreadPoolExecutor

WRITERS = 3
COMMANDS_EACH = 100


def start(*arguments):
    command = [os.environ["PROGRAM"], "log", *arguments]
    return subprocess.Popen(command, stdout=subprocess.PIPE, stderr=subprocess.PIPE, text=True)


def run(*arguments):
    process = start(*arguments)
    output, errors = process.communicate()
    assert process.returncode == 0, errors
    return output.splitlines()


def write(plot, usual_time):
    """Returns the plot's lines, after checking them against each command's report."""
    chance = random.Random(plot)
    lines = set()
    for _ in range(COMMANDS_EACH):
        key = [plot, f"2027-03-{chance.randint(1, 12):02}", "mow"]
        line = "\t".join([*key, ""])
        process = start("remove" if line in lines else "add", *key)
        time.sleep(chance.uniform(0, 3 * usual_time))
        process.kill()
        output, errors = process.communicate()
        assert process.returncode in (0, -signal.SIGKILL), errors

        found = run("scan", plot)
        was_reported = output != ""
        assert found == sorted(lines ^ {line}) or (not was_reported and found == sorted(lines))
        lines = set(found)
    return sorted(lines)


run("add", "first", "2027-01-01", "mow")
began = time.monotonic()
run("remove", "first", "2027-01-01", "mow")
usual_time = time.monotonic() - began

with ThreadPoolExecutor(WRITERS) as pool:
    plots = pool.map(lambda number: write(f"green-{number}", usual_time), range(WRITERS))
    expected = [line for lines in plots for line in lines]

assert run("scan") == expected
run("recover")
assert run("scan") == expected
