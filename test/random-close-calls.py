#!/usr/bin/env python3
"""Times $PROGRAM on 60 random studies of 1,802 nodes, with farms, full transformers and named roads.

The reports have to be those that were printed when a close call was solved for every sunny hour.
"""
import hashlib
import os
import resource
import subprocess
import sys

sys.dont_write_bytecode = True
import radial


def cpu_seconds():
    return resource.getrusage(resource.RUSAGE_CHILDREN).ru_utime


reports = hashlib.sha256()
for seed in range(60):
    options = radial.write_any("study", seed, 150)
    started = cpu_seconds()
    reports.update(subprocess.check_output([os.environ["PROGRAM"], "study", *options]))

    # This counts all cores, and so hardly depends on what else is running.
    spent = cpu_seconds() - started
    assert spent < 15, f"study {seed} took {spent:.0f} s of processor time"

assert reports.hexdigest().startswith("631b2d3764a8ac8d")
