"""Writes a made-up substation with several feeders, and a whole year of hours, as a study.

Each pole of a feeder has a transformer and a street. The defaults are the second review's study.
"""
import subprocess
from pathlib import Path

YEAR = Path(__file__).parent / "../example/year.awk"


def write(
    folder,
    applications,
    feeders=2,
    streets=400,
    houses=10,
    kv=(110, 20),
    main="20000,0.5,10",
    trunk="0.01,0.01,400",
    transformer="250,1.2,3.5",
    service="0.005,0.002,275",
    load="1.5,0.5",
    is_chain=True,
    road_poles=None,
):
    nodes, lines, loads = [f"sub,{kv[0]},", f"p0,{kv[1]},"], [], []
    transformers = [f"Main,sub,p0,{main},1"]
    for s in range(1, streets + 1):
        road = f"Road {s // road_poles}" if road_poles else ""
        nodes += [f"p{s},{kv[1]},{road}", f"h{s}-0,0.4,St {s}"]
        lines.append(f"P{s},p{max(s - feeders, 0)},p{s},{trunk}")
        transformers.append(f"T{s},p{s},h{s}-0,{transformer},1")
        for h in range(1, houses + 1):
            nodes.append(f"h{s}-{h},0.4,St {s}")
            lines.append(f"L{s}-{h},h{s}-{h - 1 if is_chain else 0},h{s}-{h},{service}")
            loads.append(f"h{s}-{h},{load},homes")

    Path(folder).mkdir(parents=True, exist_ok=True)
    Path(folder, "hours.csv").write_bytes(subprocess.check_output(["awk", "-f", YEAR]))
    for name, header, rows in [
        ("nodes", "node,kv,street", nodes),
        ("lines", "line,from,to,r_ohms,x_ohms,amps", lines),
        ("transformers", "transformer,from,to,kva,r_percent,x_percent,tap", transformers),
        ("loads", "node,kw,kvar,shape", loads),
        ("applications", "application,node,kw", applications),
    ]:
        Path(folder, f"{name}.csv").write_text("\n".join([header, *rows]) + "\n")
