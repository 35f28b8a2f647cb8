"""Writes the six CSV files of a study, for the scripts that make one up."""
import subprocess
from pathlib import Path

HEADERS = {
    "nodes": "node,kv,street",
    "lines": "line,from,to,r_ohms,x_ohms,amps",
    "transformers": "transformer,from,to,kva,r_percent,x_percent,tap",
    "loads": "node,kw,kvar,shape",
    "applications": "application,node,kw",
}


def example_year():
    """Returns the rows of the example's hours.csv, starting with its header."""
    script = Path(__file__).parent / "../example/year.awk"
    return [line.split(",") for line in subprocess.check_output(["awk", "-f", script], text=True).splitlines()]


def write(folder, hours, line_ending="\n", **tables):
    """Takes rows for each file in HEADERS. Only `hours` starts with its header, which names the shapes."""
    Path(folder).mkdir(parents=True, exist_ok=True)
    write_rows(Path(folder, "hours.csv"), hours)
    for name, header in HEADERS.items():
        write_rows(Path(folder, f"{name}.csv"), [[header], *tables[name]], line_ending)


def write_rows(path, rows, line_ending="\n"):
    """Each row is a list of cells, which are written as they are, with no quotes."""
    with open(path, "w", newline=line_ending) as file:
        for row in rows:
            print(*row, sep=",", file=file)
