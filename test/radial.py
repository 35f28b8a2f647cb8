"""Writes a made-up substation with several feeders, and a whole year of hours, as a study.

Each pole of a feeder has a transformer and a street. By default there are 4,802 nodes, on
two feeders of 200 poles, and each street is a chain of ten houses.
"""
import random

import study_files


def write(
    folder,
    applications,
    feeders=2,
    streets=400,
    houses=10,
    kv=(110, 20),
    main="20000,0.5,10",
    trunk="0.01,0.01,400",
    transformer="250,1.2,3.5",
    service="0.005,0.002,275",
    load="1.5,0.5",
    is_chain=True,
    road_poles=None,
    year="plain",
):
    """Each piece of equipment, and the load, is given as the cells that follow its nodes in its file.

    With `road_poles`, the trunk is named as roads of that many poles. `year` is a kind for `hours`.
    """
    nodes, lines, loads = [("sub", kv[0], ""), ("p0", kv[1], "")], [], []
    transformers = [("Main", "sub", "p0", main, 1)]
    for s in range(1, streets + 1):
        road = f"Road {s // road_poles}" if road_poles else ""
        nodes += [(f"p{s}", kv[1], road), (f"h{s}-0", 0.4, f"St {s}")]
        lines.append((f"P{s}", f"p{max(s - feeders, 0)}", f"p{s}", trunk))
        transformers.append((f"T{s}", f"p{s}", f"h{s}-0", transformer, 1))
        for h in range(1, houses + 1):
            nodes.append((f"h{s}-{h}", 0.4, f"St {s}"))
            lines.append((f"L{s}-{h}", f"h{s}-{h - 1 if is_chain else 0}", f"h{s}-{h}", service))
            loads.append((f"h{s}-{h}", load, "homes"))

    study_files.write(
        folder, hours(year), nodes=nodes, lines=lines, transformers=transformers, loads=loads, applications=applications
    )


def write_any(folder, seed, streets):
    """Writes a study in which farms or full transformers use up a limit, and returns its options."""
    rng = random.Random(seed)
    kva, ohms = rng.choice([50, 100, 250]), rng.choice([2, 4, 8]) / streets
    farms = [(f"p{rng.randint(2 * streets // 3, streets)}", 20000) for _ in range(rng.randint(1, 5))]
    roofs = [
        (f"h{rng.randint(1, streets)}-{rng.randint(0, 10)}", rng.randint(4, rng.choice([30, 30, 400])))
        for _ in range(2 * streets)
    ]
    full = [(f"h{s}-0", 2 * kva) for s in range(4, streets + 1, 4)]
    queue = rng.choice([farms[:1], farms + roofs, rng.sample(farms + roofs, len(roofs)), full])
    write(
        folder,
        [(f"A{a}", node, kw) for a, (node, kw) in enumerate(queue)],
        feeders=rng.choice([1, 2, 2, 3, 5]),
        streets=streets,
        kv=(110, rng.choice([20, 20, 33])),
        main=f"{rng.choice([10000, 20000, 40000])},0.5,{rng.randint(8, 14)}",
        trunk=f"{ohms:.5f},{ohms * rng.choice([1, 1.5]):.5f},{rng.choice([400, 1200])}",
        transformer=f"{kva},1.2,3.5",
        load=f"{rng.uniform(0.8, 1.6):.2f},0.4",
        is_chain=rng.random() < 0.5,
        road_poles=rng.choice([None, 1, 10, 40]),
        year=rng.choice(["plain", "plain", "clipped", "typical"]),
    )

    return rng.choice([[], [], ["--min-voltage", "0.9", "--max-voltage", "1.1"]])


def hours(kind):
    """The example's year. If it's "clipped", hundreds of hours tie, and if "typical", each month repeats one day."""
    header, *rows = study_files.example_year()
    if kind == "clipped":
        rows = [[label, min(sun, "0.700"), *rest] for label, sun, *rest in rows]
    if kind == "typical":
        rows = [[row[0], *rows[n // 720 * 720 + n % 24][1:]] for n, row in enumerate(rows)]
    return [header, *rows]
