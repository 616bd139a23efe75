#!/usr/bin/env python3
"""Runs README.md's examples in turn, and expects just the output that it shows."""
import os
import pathlib
import re
import subprocess

readme = (pathlib.Path(__file__).parent.parent / "README.md").read_text()
examples = re.findall(r"^    \$ (.*)\n((?:    (?!\$ ).*\n)*)", readme, re.MULTILINE)
assert examples

os.symlink(os.environ["PROGRAM"], "turf")
for command, shown in examples:
    done = subprocess.run(command, shell=True, capture_output=True, text=True, timeout=60)
    output = re.sub(r"^    ", "", shown, flags=re.MULTILINE)
    assert (done.returncode, done.stdout, done.stderr) == (0, output, ""), (command, done)
