"""Writes a made-up suburban feeder, with a whole year of hours, as a study in FOLDER.

A branching 20 kV trunk feeds a transformer for each street of 20 houses. This is the load that the
program is tuned on. The same options always give the same files.
"""
import argparse
import datetime
import math
import random

import study_files

SHARED_SHAPES = 12


def network(rng, streets):
    nodes, lines, transformers, houses = [("sub", 20, "")], [], [], []
    parents = [rng.randrange(s // 2, s) if s else None for s in range(streets)]
    served = [1] * streets
    for s in reversed(range(1, streets)):
        served[parents[s]] += served[s]

    for s, parent in enumerate(parents):
        # A stretch of the trunk is built for the streets beyond it.
        ohms = rng.uniform(0.2, 0.5) * min(1, 20 / served[s])
        above = "sub" if parent is None else f"pole{parent}"
        nodes += [(f"pole{s}", 20, ""), (f"s{s}-0", 0.4, "")]
        lines.append((f"P{s}", above, f"pole{s}", f"{ohms:.5f}", f"{1.2 * ohms:.5f}", 100 + 4 * served[s]))
        transformers.append((f"T{s}", f"pole{s}", f"s{s}-0", rng.choice([160, 250, 400]), 1.1, 3.9, 1))
        for h in range(1, 21):
            house, ohms = f"s{s}-{h}", rng.uniform(0.004, 0.008)
            above = f"s{s}-{max(0, h - rng.randint(1, 3))}"
            nodes.append((house, 0.4, f"Street {s}"))
            lines.append((f"L{s}-{h}", above, house, f"{ohms:.5f}", f"{0.4 * ohms:.5f}", 275))
            houses.append(house)
    return nodes, lines, transformers, houses


def hours(rng, shapes, is_metered):
    yield "hour", "sun", "source_pu", *shapes
    columns = len(shapes)
    habits = [(rng.uniform(6, 9), rng.uniform(17, 21), rng.uniform(0.1, 0.3)) for _ in range(SHARED_SHAPES)]
    cloud = drift = 0
    for n in range(8760):
        when = datetime.datetime(2027, 1, 1) + datetime.timedelta(hours=n)
        summer = -math.cos(2 * math.pi * (n // 24 + 10) / 365)
        tilt, turn = 0.41 * summer, math.pi * (when.hour - 12) / 12
        height = 0.766 * math.sin(tilt) + 0.643 * math.cos(tilt) * math.cos(turn)
        cloud = 0.7 * cloud + rng.gauss(0, 0.3)
        sun = max(0, height) * min(1, max(0.1, 0.75 + cloud)) * rng.uniform(0.95, 1)
        drift = 0.8 * drift + rng.uniform(-0.002, 0.002)
        levels = [
            (base + 0.3 * math.exp(-((when.hour - am) ** 2) / 3) + 0.6 * math.exp(-((when.hour - pm) ** 2) / 6))
            * (1 - 0.25 * summer)
            for am, pm, base in habits
        ]
        noise = 0.7 if is_metered else 0.1
        cells = [levels[c % SHARED_SHAPES] * (1 + noise * (2 * rng.random() - 1)) for c in range(columns)]
        yield f"{when:%Y-%m-%d %H:%M}", f"{sun:.4f}", f"{1.015 + drift:.4f}", ",".join(["%.3f"] * columns) % tuple(cells)


def write(folder, streets, queue, is_metered, seed=1):
    rng = random.Random(seed)
    nodes, lines, transformers, houses = network(rng, streets)
    shapes = houses if is_metered else [f"shape{c}" for c in range(SHARED_SHAPES)]
    loads = []
    for i, house in enumerate(houses):
        kw = rng.uniform(1, 3)
        loads.append((house, f"{kw:.2f}", f"{0.3 * kw:.2f}", shapes[i % len(shapes)]))
        if rng.random() < 0.1:
            loads.append((house, -rng.randint(3, 8), 0, "sun"))
    applications = []
    for a in range(queue):
        if rng.random() < 0.04:  # A shop or a school, beside a transformer.
            applications.append((f"A{a}", f"s{rng.randrange(streets)}-1", rng.randint(30, 100)))
        else:
            applications.append((f"A{a}", rng.choice(houses), rng.randint(4, 15)))
    if queue > 2.5 * streets:  # A large roof at the far end of a street uses up the line's room.
        applications[int(2.5 * streets)] = ("Farm", houses[-1], 100)

    year = hours(random.Random(seed), shapes, is_metered)
    study_files.write(
        folder, year, nodes=nodes, lines=lines, transformers=transformers, loads=loads, applications=applications
    )


if __name__ == "__main__":
    parser = argparse.ArgumentParser(description=__doc__)
    parser.add_argument("folder", metavar="FOLDER")
    parser.add_argument("--streets", type=int, default=100)
    parser.add_argument("--applications", type=int, default=150)
    parser.add_argument("--metered", action="store_true", help="give each house its own column of hours.csv")
    parser.add_argument("--seed", type=int, default=1)
    options = parser.parse_args()
    write(options.folder, options.streets, options.applications, options.metered, options.seed)
