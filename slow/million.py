#!/usr/bin/env python3
"""Asks for the longest trace when its air met a million reports, each with the longest note.
Then it compares that day by region, with a report in every square and hour as well.

Set PROGRAM to the built program, PORT to a free port, and DATABASE_URL to an empty database.
"""

import json
import pathlib
import random
import sys

sys.path.insert(0, str(pathlib.Path(__file__).resolve().parent.parent / "test"))
from service import add_grid_and_monitor, add_reports, block_region, call, running, stamp, timed

SIDE, BACK, REPORTS = 120, 120, 1_000_000
rng = random.Random(1)


def noise():
    return [[rng.uniform(-30, 30) for _ in range(SIDE)] for _ in range(SIDE)]


with running() as server:
    add_grid_and_monitor(SIDE)
    fields = [json.dumps({"east": noise(), "north": noise()}) for _ in range(7)]
    for hour in range(-BACK, 24):
        call("PUT", f"/grids/1/winds/{stamp(hour)}", fields[hour % 7])

    # Each report is from an hour and a square that held some of the air.
    path = f"/trace?grid=1&monitor=1&at={stamp(0)}&hours_back={BACK}"
    visits = [
        (1, step["hour"], 13.6 + square["row"] / 4, 62.1 + square["column"] / 4)
        for step in call("GET", path)["steps"]
        for square in step["squares"]
    ]
    add_reports(rng.choices(visits, k=REPORTS), "🔥" * 500)
    for number in range(100):
        call("POST", "/grids/1/regions", block_region(number))

    with timed("the longest trace, with a million reports and a hundred regions"):
        trace = call("GET", path)
    assert trace["smoke_count"] == REPORTS and len(trace["smoke"]) == 10_000 and len(trace["regions"]) == 100

    call("POST", "/monitors/1/readings", {"readings": [{"taken_at": stamp(0), "pm25": 99}]})
    for hour in range(-BACK, 24):
        add_reports([(1, stamp(hour), 13.6 + i // SIDE / 4, 62.1 + i % SIDE / 4) for i in range(SIDE * SIDE)], "")

    day = "first_day=2024-10-01&last_day=2024-10-01"
    with timed("comparing a day among three million reports"):
        found = call("GET", f"/comparison?grid=1&monitor=1&{day}&hours_back={BACK}&min_hours=1")

    # With a fire everywhere, each hour in a region meets at least one.
    assert all(each["bad_smoke"] >= each["bad_minutes"] * 1_000_000 // 60 for each in found["regions"])
    assert sum(each["bad_minutes"] for each in found["regions"]) > 60

    print([line for line in open(f"/proc/{server.pid}/status") if "VmHWM" in line][0])
