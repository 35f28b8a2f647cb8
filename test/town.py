#!/usr/bin/env python3
"""Runs $PROGRAM on a made-up town for a whole year, in the current folder.

It checks the report at the hours that it names, with a solver of its own in volts and amps. An
argument sets the number of streets, each of which has a transformer and 19 houses.
"""
import csv
import os
import random
import re
import subprocess
import sys
from collections import Counter

sys.dont_write_bytecode = True
import study_files
import timed

STREETS = int(sys.argv[1]) if len(sys.argv) > 1 else 12
ROOT3 = 3**0.5
rng = random.Random(1)
nodes, lines, transformers, loads = [("sub", 20, "")], [], [], []
links = {}  # For each node, in order from the substation: its parent, turns ratio, ohms and amps.


def add_line(parent, node, kv, street, ohms, amps):
    nodes.append((node, kv, street))
    lines.append((node, parent, node, ohms.real, ohms.imag, amps))
    links[node] = (parent, 1, ohms, amps)


for s in range(STREETS):
    parent = f"pole{rng.randint(max(0, s - 6), s - 1)}" if s else "sub"
    add_line(parent, f"pole{s}", 20, "", (0.2 + 0.2j) * (20 / STREETS) ** 2, 5 * STREETS)
    kva = rng.choice([100, 160, 250])
    nodes.append((f"s{s}-0", 0.4, ""))
    transformers.append((f"T{s}", f"pole{s}", f"s{s}-0", kva, 1.2, 3.8, 1))
    links[f"s{s}-0"] = (f"pole{s}", 0.4 / 20, (0.012 + 0.038j) * 160 / kva, kva / ROOT3 / 0.4)
    for h in range(1, 20):
        parent, house = f"s{s}-{max(0, h - rng.randint(1, 3))}", f"s{s}-{h}"
        add_line(parent, house, 0.4, f"Street {s}", (0.004 + 0.001j) * rng.uniform(0.5, 1.5), 240)
        loads.append((house, rng.uniform(1, 4), 0.5, rng.choice(["homes"] * 9 + ["shops"])))
applications = [(f"A{a}", rng.choice(loads)[0], rng.randint(4, 30)) for a in range(5 * STREETS)]
applications[1] = ("Warehouse", "s0-0", 400)  # This is more than any of the transformers can take.

year = study_files.example_year()
study_files.write(
    "town", year, "\r\n", nodes=nodes, lines=lines, transformers=transformers, loads=loads, applications=applications
)
hours = {row[0]: dict(zip(year[0], row)) for row in year[1:]}

report = timed.run(f"{len(nodes)} nodes and {len(applications)} applications", "town").decode()


def excess(label, solar):
    """How far an hour is beyond its nearest limit. It's negative if the hour passes."""
    hour = hours[label]
    power = Counter({node: -1000 * kw * float(hour["sun"]) for node, kw in solar.items()})
    for node, kw, kvar, shape in loads:
        power[node] += 1000 * complex(kw, kvar) * float(hour[shape])
    nominal = {node: 1000 * kv / ROOT3 for node, kv, _ in nodes}
    volts = {node: v * float(hour["source_pu"]) for node, v in nominal.items()}
    for _ in range(10):
        amps = {node: (power[node] / 3 / v).conjugate() for node, v in volts.items()}
        for node, (parent, turns, _, _) in reversed(links.items()):
            amps[parent] += turns * amps[node]
        for node, (parent, turns, ohms, _) in links.items():
            volts[node] = turns * volts[parent] - ohms * amps[node]
    return max(
        max(abs(abs(volts[node]) / nominal[node] - 1) - 0.05, abs(amps[node]) / rating - 1)
        for node, (_, _, _, rating) in links.items()
    )


def check_limit(solar, node, kw, label):
    assert excess(label, solar + Counter({node: kw})) < 0, (node, kw, label)
    assert excess(label, solar + Counter({node: kw + 1})) > -1.1e-6, (node, kw, label)


def tables(text):
    return [[re.split(" {2,}", line) for line in section.splitlines()[1:]] for section in text.split("\n\n")]


_, decisions, rooms, extremes = tables(report)
assert [row[0] for row in decisions] == [name for name, _, _ in applications]
rooms.pop()  # The last line is a note.
assert len(rooms) == STREETS
solar, cut = Counter(), 0
for _, node, asked, approved, *limit in decisions:
    assert int(approved) <= int(asked) and (approved != asked) == bool(limit)
    if limit:
        cut += 1
        if cut <= 20:
            check_limit(solar, node, int(approved), limit[0])
    solar[node] += int(approved)
assert 0 < cut < len(decisions)
assert any(int(row[2]) > 0 for row in rooms[:20])
for _, weakest, room, label, _ in rooms[:20]:
    check_limit(solar, weakest, int(room), label)
for _, _, label, _ in extremes:
    assert excess(label, solar) < 0

# Every seventh application withdraws. The others keep their rows, and the rooms are what's left.
gone = decisions[1::7]
withdrawn = [os.environ["PROGRAM"], "town", *[f"--withdrawn={row[0]}" for row in gone]]
_, kept, freed, reached = tables(subprocess.check_output(withdrawn, text=True))
assert kept == [[*row[:3], "0", f"withdrawn, gave back {row[3]} kW"] if row in gone else row for row in decisions]
remaining = solar.copy()
for _, node, _, approved, *_ in gone:
    remaining[node] -= int(approved)
freed.pop()
assert len(freed) == STREETS and freed[:20] != rooms[:20]
for _, weakest, room, label, _ in freed[:20]:
    check_limit(remaining, weakest, int(room), label)
for _, _, label, _ in reached:
    assert excess(label, remaining) < 0

# In some of the hours that an offer is off, go down the queue. Each offer has to be on just if the
# hour passes with it.
flexible = [os.environ["PROGRAM"], "town", "--flexible", "5"]
table = subprocess.check_output(flexible, text=True).split("\n\n")[4]
offers = [line.split() for line in table.splitlines()[1:-1]]
_, *schedule = csv.reader(subprocess.check_output([*flexible, "--schedule"], text=True).splitlines())
assert len(offers) == cut
year_sun = sum(float(hour["sun"]) for hour in hours.values())
off = {row[0]: [label for name, label, _ in schedule if name == row[0]] for row in offers}
for name, _, _, count, _, lost, *_ in offers:
    loss = 100 * sum(float(hours[label]["sun"]) for label in off[name]) / year_sun
    assert len(off[name]) == int(count) and loss <= 5 and lost == f"{loss:.2f}%"
for _, label, _ in rng.sample(schedule, 3):
    running = solar.copy()
    for name, node, kw, *_ in [row for row in offers if row[2] != "0"][:20]:
        more = running + Counter({node: int(kw)})
        if label in off[name]:
            assert excess(label, more) > -1.1e-6, (name, label)
        else:
            assert excess(label, more) < 0, (name, label)
            running = more
