#!/usr/bin/env python3
"""Times $PROGRAM on three large studies whose sizes are too close to a limit for the bounds to call.

Each report has to be the one that was printed when such a size was solved for every sunny hour.
"""
import sys

sys.dont_write_bytecode = True
import radial
import timed

# Each takes a few seconds alone, or minutes if the whole year is solved for each street.
TIMEOUT = 60

radial.write("farm", [("Farm", "p397", 10000)])
timed.check("farm", "b42d4ab1e061d5a0", "farm", timeout=TIMEOUT)

full = [(f"A{s}", f"h{s}-0", 70) for s in range(4, 801, 4)]
rural = dict(
    feeders=5,
    streets=800,
    houses=8,
    kv=(66, 33),
    main="40000,0.5,12",
    trunk="0.005,0.0075,1200",
    transformer="50,1.5,3.5",
    service="0.01,0.003,200",
    load="1.32,0.45",
    is_chain=False,
)
radial.write("roads", full, road_poles=10, **rural)
timed.check("roads", "b3eb514fda857f1a", "roads", timeout=TIMEOUT)

# The whole trunk is one road.
radial.write("road", full, road_poles=1000, year="clipped", **rural)
timed.check("road", "f0aad8504d6dfebf", "road", timeout=TIMEOUT)
