#!/usr/bin/env python3
"""Times $PROGRAM --flexible 5 on a year of the suburban feeder, with 500 applications.

The report has to be the one that was printed when every size was solved for every sunny hour.
"""
import hashlib
import os
import subprocess
import sys
import time

sys.dont_write_bytecode = True
import feeder

feeder.write("feeder", 100, 500, False)
command = [os.environ["PROGRAM"], "feeder"]
started = time.time()
report = subprocess.check_output([*command, "--flexible", "5"], timeout=60)
print(f"{time.time() - started:.1f} s")
assert report.startswith(subprocess.check_output(command) + b"\nFlexible offer ")
assert hashlib.sha256(report).hexdigest().startswith("9eac209c27c73710"), report.decode()
