#!/usr/bin/env python3
"""Times $PROGRAM --flexible 5 on a year of the suburban feeder, with 500 applications.

The report has to be the one that was printed when every size was solved for every sunny hour.
"""
import sys

sys.dont_write_bytecode = True
import feeder
import timed

feeder.write("feeder", 100, 500, False)
report = timed.check("with offers", "9eac209c27c73710", "feeder", "--flexible", "5", timeout=60)
assert report.startswith(timed.run("without", "feeder") + b"\nFlexible offer ")
