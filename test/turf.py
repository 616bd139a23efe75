"""Runs the built program for the scripts that try large logs."""
import os
import subprocess
import time


def run(arguments, sheet=""):
    """Runs a command on the folder `log`, and prints how long it took."""
    command = [os.environ["PROGRAM"], "log", *arguments]
    start = time.monotonic()
    done = subprocess.run(command, input=sheet, capture_output=True, text=True, timeout=60)
    print(f"{time.monotonic() - start:7.3f} s  {' '.join(arguments)}, exit code {done.returncode}")
    return done


def expect(arguments, output, code=0, errors="", sheet=""):
    done = run(arguments, sheet)
    assert (done.returncode, done.stdout, done.stderr) == (code, output, errors), done.stderr[:200]
