#!/usr/bin/env python3
"""Asks for the longest trace when its air met a million reports, each with the longest note.

Set PROGRAM to the built program, PORT to a free port, and DATABASE_URL to an empty database.
"""

import json
import pathlib
import random
import sys

sys.path.insert(0, str(pathlib.Path(__file__).resolve().parent.parent / "test"))
from service import add_grid_and_monitor, add_reports, call, running, stamp, timed

SIDE, BACK, REPORTS = 120, 120, 1_000_000
rng = random.Random(1)


def noise():
    return [[rng.uniform(-30, 30) for _ in range(SIDE)] for _ in range(SIDE)]


with running() as server:
    add_grid_and_monitor(SIDE)
    fields = [json.dumps({"east": noise(), "north": noise()}) for _ in range(7)]
    for hour in range(-BACK, 1):
        call("PUT", f"/grids/1/winds/{stamp(hour)}", fields[hour % 7])

    # Each report is from an hour and a square that held some of the air.
    path = f"/trace?grid=1&monitor=1&at={stamp(0)}&hours_back={BACK}"
    visits = [
        (1, step["hour"], 13.6 + square["row"] / 4, 62.1 + square["column"] / 4)
        for step in call("GET", path)["steps"]
        for square in step["squares"]
    ]
    add_reports(rng.choices(visits, k=REPORTS), "🔥" * 500)

    with timed("the longest trace, with a million reports"):
        trace = call("GET", path)
    assert trace["smoke_count"] == REPORTS and len(trace["smoke"]) == 10_000

    print([line for line in open(f"/proc/{server.pid}/status") if "VmHWM" in line][0])
