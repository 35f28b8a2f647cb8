#!/usr/bin/env python3
"""Runs $PROGRAM on the largest feeder, with a year that is one summer's day over and over.

The repeats add nothing, so the answers have to be those of the day alone, and come about as soon.
"""
import re
import sys
from pathlib import Path

sys.dont_write_bytecode = True
import feeder
import timed

feeder.write("feeder", 1000, 5000, False)
hours = Path("feeder/hours.csv")
header, *year = hours.read_text().splitlines()
day = [row.split(",", 1)[1] for row in year[170 * 24 : 171 * 24]]


def answers(days):
    hours.write_text("\n".join([header] + [f"h{n},{row}" for n, row in enumerate(day * days)]))

    # This takes under a second, or minutes if each repeat is solved for each cut.
    report = timed.run(f"{24 * days} hours", "feeder", timeout=30).decode()
    _, decisions, rooms, extremes = report.split("\n\n")
    assert decisions.count("high voltage") > 1000

    # Which of several equally weak nodes is named depends on the order of the search.
    return decisions, [re.split(" {2,}", room)[2] for room in rooms.splitlines()[:-1]], extremes


assert answers(365) == answers(1)
