#!/usr/bin/env python3
"""Times $PROGRAM on the three studies of a suburban feeder that it's tuned on.

Each report has to be the one that was printed before tuning, when every size was solved for every
sunny hour. The first line didn't name the substation then.
"""
import hashlib
import os
import subprocess
import sys
import tempfile
import time

sys.dont_write_bytecode = True
import feeder

for name, queue, is_metered, expected in [
    ("150 applications", 150, False, "552570aafdf35177"),
    ("500 applications", 500, False, "991e433950a1fde5"),
    ("metered loads", 150, True, "141f9fc948790b49"),
]:
    with tempfile.TemporaryDirectory(dir=".") as folder:
        feeder.write(folder, 100, queue, is_metered)
        started = time.time()
        report = subprocess.check_output([os.environ["PROGRAM"], folder])
        print(f"{name}: {time.time() - started:.3f} s")
        before, named, after = report.partition(b" fed from sub")
        assert named and before == b"Modeled 8,760 hours at 2,201 nodes"
        assert hashlib.sha256(before + after).hexdigest().startswith(expected), report.decode()
