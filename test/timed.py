"""Runs the built program, $PROGRAM, says how long it took, and compares its report with a saved one."""
import hashlib
import os
import subprocess
import time


def run(label, *arguments, timeout=None):
    """Returns the report, as bytes."""
    started = time.time()
    report = subprocess.check_output([os.environ["PROGRAM"], *arguments], timeout=timeout)
    print(f"{label}: {time.time() - started:.3f} s")
    return report


def check(label, expected, *arguments, timeout=None):
    """The same, where the report's SHA-256 has to start with `expected`."""
    report = run(label, *arguments, timeout=timeout)
    assert hashlib.sha256(report).hexdigest().startswith(expected), report.decode()
    return report
