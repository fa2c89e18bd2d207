#!/usr/bin/env python3
"""Compares a whole year on the largest grid, as far back as is allowed, and then again with 100 regions
and a million reports. It takes a few minutes.

Set PROGRAM to the built program, PORT to a free port, and DATABASE_URL to an empty database.
"""

import json
import math
import pathlib
import random
import sys

sys.path.insert(0, str(pathlib.Path(__file__).resolve().parent.parent / "test"))
from service import add_grid_and_monitor, add_reports, block_region, call, running, send, stamp, timed

SIDE, DAYS, BACK, PHASES = 120, 366, 120, 211


def weather(phase):
    """Eddies some 1,000 km across that drift east, on a light wind from the northwest."""
    angle = 2 * math.pi * phase / PHASES
    squares = range(SIDE)
    east = [[round(1 + 4 * math.cos(r / 12 + angle) * math.sin(c / 12 - angle), 2) for c in squares] for r in squares]
    north = [[round(-1 - 4 * math.sin(r / 12 + angle) * math.cos(c / 12 - angle), 2) for c in squares] for r in squares]
    return json.dumps({"east": east, "north": north})


with running() as server:
    add_grid_and_monitor(SIDE)
    fields = [weather(phase) for phase in range(PHASES)]
    with timed("uploading a year of winds"):
        for hour in range(-BACK, DAYS * 24):
            call("PUT", f"/grids/1/winds/{stamp(hour)}", fields[hour % PHASES])

    # The most that a monitor can have.
    with timed("sending a million readings"):
        for start in range(0, 1_000_000, 20_000):
            hours = [i * DAYS * 24 / 1_000_000 for i in range(start, start + 20_000)]
            readings = [{"taken_at": stamp(h), "pm25": 40 + int(h) % PHASES // 3} for h in hours]
            call("POST", "/monitors/1/readings", {"readings": readings})

    # A new reading is refused now, but one that replaces another isn't.
    for hour, status in ((-1, 409), (0, 204)):
        batch = {"readings": [{"taken_at": stamp(hour), "pm25": 40}]}
        assert send("POST", "/monitors/1/readings", batch)[0] == status

    for back in (48, BACK):
        with timed(f"comparing the year, {back} hours back"):
            period = "first_day=2024-10-01&last_day=2025-10-01"
            found = call("GET", f"/comparison?grid=1&monitor=1&{period}&hours_back={back}")
        assert found["bad_days"] + found["clean_days"] == DAYS and found["dirty_squares"]

    rng = random.Random(1)
    for number in range(100):
        call("POST", "/grids/1/regions", block_region(number))
    add_reports(
        [(1, stamp(rng.uniform(-BACK, DAYS * 24)), rng.uniform(13.5, 43.5), rng.uniform(62, 92)) for _ in range(10**6)],
        "🔥" * 500,
    )
    with timed(f"comparing the year, {BACK} hours back, with 100 regions and a million reports"):
        with_regions = call("GET", f"/comparison?grid=1&monitor=1&{period}&hours_back={BACK}")
    assert with_regions["dirty_squares"] == found["dirty_squares"] and len(with_regions["regions"]) == 100
    assert with_regions["regions"][0]["bad_smoke"] and with_regions["regions"][0]["chance"] >= 1 / DAYS

    print([line for line in open(f"/proc/{server.pid}/status") if "VmHWM" in line][0])
