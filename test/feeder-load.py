#!/usr/bin/env python3
"""Times $PROGRAM on the three studies of a suburban feeder that it's tuned on.

Each report has to be the one that was printed when every size was solved for every sunny hour.
"""
import sys
import tempfile

sys.dont_write_bytecode = True
import feeder
import timed

for name, queue, is_metered, expected in [
    ("150 applications", 150, False, "b6b3a4369597f365"),
    ("500 applications", 500, False, "f062b5e9b9c0c68f"),
    ("metered loads", 150, True, "77b7aae415fff913"),
]:
    with tempfile.TemporaryDirectory(dir=".") as folder:
        feeder.write(folder, 100, queue, is_metered)
        timed.check(name, expected, folder)
