"""Writes a made-up substation with several feeders, and a whole year of hours, as a study.

Each pole of a feeder has a transformer and a street. The defaults are the second review's study.
"""
import random
import subprocess
from pathlib import Path

YEAR = Path(__file__).parent / "../example/year.awk"


def write(
    folder,
    applications,
    feeders=2,
    streets=400,
    houses=10,
    kv=(110, 20),
    main="20000,0.5,10",
    trunk="0.01,0.01,400",
    transformer="250,1.2,3.5",
    service="0.005,0.002,275",
    load="1.5,0.5",
    is_chain=True,
    road_poles=None,
):
    nodes, lines, loads = [f"sub,{kv[0]},", f"p0,{kv[1]},"], [], []
    transformers = [f"Main,sub,p0,{main},1"]
    for s in range(1, streets + 1):
        road = f"Road {s // road_poles}" if road_poles else ""
        nodes += [f"p{s},{kv[1]},{road}", f"h{s}-0,0.4,St {s}"]
        lines.append(f"P{s},p{max(s - feeders, 0)},p{s},{trunk}")
        transformers.append(f"T{s},p{s},h{s}-0,{transformer},1")
        for h in range(1, houses + 1):
            nodes.append(f"h{s}-{h},0.4,St {s}")
            lines.append(f"L{s}-{h},h{s}-{h - 1 if is_chain else 0},h{s}-{h},{service}")
            loads.append(f"h{s}-{h},{load},homes")

    Path(folder).mkdir(parents=True, exist_ok=True)
    Path(folder, "hours.csv").write_bytes(subprocess.check_output(["awk", "-f", YEAR]))
    for name, header, rows in [
        ("nodes", "node,kv,street", nodes),
        ("lines", "line,from,to,r_ohms,x_ohms,amps", lines),
        ("transformers", "transformer,from,to,kva,r_percent,x_percent,tap", transformers),
        ("loads", "node,kw,kvar,shape", loads),
        ("applications", "application,node,kw", applications),
    ]:
        Path(folder, f"{name}.csv").write_text("\n".join([header, *rows]) + "\n")


def write_any(folder, seed, streets):
    """Writes a study in which farms or full transformers use up a limit, and returns its options."""
    rng = random.Random(seed)
    kva, ohms = rng.choice([50, 100, 250]), rng.choice([2, 4, 8]) / streets
    farms = [(f"p{rng.randint(2 * streets // 3, streets)}", 20000) for _ in range(rng.randint(1, 5))]
    roofs = [
        (f"h{rng.randint(1, streets)}-{rng.randint(0, 10)}", rng.randint(4, rng.choice([30, 30, 400])))
        for _ in range(2 * streets)
    ]
    full = [(f"h{s}-0", 2 * kva) for s in range(4, streets + 1, 4)]
    queue = rng.choice([farms[:1], farms + roofs, rng.sample(farms + roofs, len(roofs)), full])
    write(
        folder,
        [f"A{a},{node},{kw}" for a, (node, kw) in enumerate(queue)],
        feeders=rng.choice([1, 2, 2, 3, 5]),
        streets=streets,
        kv=(110, rng.choice([20, 20, 33])),
        main=f"{rng.choice([10000, 20000, 40000])},0.5,{rng.randint(8, 14)}",
        trunk=f"{ohms:.5f},{ohms * rng.choice([1, 1.5]):.5f},{rng.choice([400, 1200])}",
        transformer=f"{kva},1.2,3.5",
        load=f"{rng.uniform(0.8, 1.6):.2f},0.4",
        is_chain=rng.random() < 0.5,
        road_poles=rng.choice([None, 1, 10, 40]),
    )

    edit_year(folder, rng.choice(["plain", "plain", "clipped", "typical"]))
    return rng.choice([[], [], ["--min-voltage", "0.9", "--max-voltage", "1.1"]])


def edit_year(folder, kind):
    """The inverters may clip, so that hundreds of hours tie, or each month may repeat one day."""
    hours = Path(folder, "hours.csv")
    header, *rows = [line.split(",") for line in hours.read_text().splitlines()]
    if kind == "clipped":
        rows = [[label, min(sun, "0.700"), *rest] for label, sun, *rest in rows]
    if kind == "typical":
        rows = [[row[0], *rows[n // 720 * 720 + n % 24][1:]] for n, row in enumerate(rows)]
    hours.write_text("".join(",".join(row) + "\n" for row in [header, *rows]))
