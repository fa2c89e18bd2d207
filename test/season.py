#!/usr/bin/env python3
"""Makes up a season with a source of smoke in Punjab, and checks that the service finds it.

The wind wanders around the compass. To make the readings, this follows each hour's air back as one
point, in kilometers, which has nothing in common with the service's squares and shares.
"""

import math
import random

from service import add_grid_and_monitor, call, check_adds_up, running, stamp, timed

SIDE, DAYS, BACK = 48, 90, 48
HOME, SOURCE = (28.625, 77.125), (30.2, 75.8)

rng = random.Random(7)
winds, heading = {}, 0.0
for hour in range(-BACK, DAYS * 24):
    heading += rng.gauss(0.02, 0.06)
    winds[hour] = (3 * math.cos(heading) + 1.2, 3 * math.sin(heading) - 1.4)


def kilometers(a, b):
    return 111.2 * math.hypot(a[0] - b[0], (a[1] - b[1]) * math.cos(math.radians(a[0])))


def nearest_pass(arrival, place):
    """Returns the hour when this arrival's air was nearest the place, and how near it came."""
    latitude, longitude = HOME
    passes = []
    for hour in range(arrival, arrival - BACK, -1):
        east, north = winds[hour]
        longitude -= east * 3.6 / (111.2 * math.cos(math.radians(latitude)))
        latitude -= north * 3.6 / 111.2
        passes.append((hour - 1, kilometers((latitude, longitude), place)))
    return min(passes, key=lambda each: each[1])


def days_near(place):
    """The days on which some air came within two squares of the place."""
    return {hour // 24 for hour in range(DAYS * 24) if nearest_pass(hour, place)[1] < 55}


def place_of(square):
    return square["center"]["latitude"], square["center"]["longitude"]


with running():
    add_grid_and_monitor(SIDE)
    for hour, (east, north) in winds.items():
        field = {"east": [[round(east, 2)] * SIDE] * SIDE, "north": [[round(north, 2)] * SIDE] * SIDE}
        call("PUT", f"/grids/1/winds/{stamp(hour)}", field)

    passes = {hour: nearest_pass(hour, SOURCE) for hour in range(DAYS * 24)}
    readings = [
        {"taken_at": stamp(hour), "pm25": 35 + 300 * math.exp(-((distance / 40) ** 2))}
        for hour, (_, distance) in passes.items()
    ]
    call("POST", "/monitors/1/readings", {"readings": readings})

    # One report is from when the air passed, and the other is from a day later.
    arrival = min(passes, key=lambda hour: passes[hour][1])
    place = {"latitude": SOURCE[0], "longitude": SOURCE[1]}
    for later in (0, 24):
        call("POST", "/smoke-reports", {"place": place, "seen_at": stamp(passes[arrival][0] + later)})

# Everything below is answered by a new process, from the database.
with running():
    with timed("comparing a season"):
        period = "first_day=2024-10-01&last_day=2024-12-29"
        found = call("GET", f"/comparison?grid=1&monitor=1&{period}&top={SIDE * SIDE}")
    bad = {day for day in range(DAYS) if sum(r["pm25"] for r in readings[day * 24:][:24]) / 24 > 60}
    assert (found["bad_days"], found["clean_days"]) == (len(bad), DAYS - len(bad))

    source = min(found["dirty_squares"], key=lambda each: kilometers(place_of(each["square"]), SOURCE))
    assert (source["square"]["row"], source["square"]["column"]) == (30, 19)
    assert source["bad_days"] == len(bad) and source["score"] > 0.8
    assert all(kilometers(place_of(each["square"]), SOURCE) > 100 for each in found["clean_squares"][:20])

    # Air that reaches the source has also crossed the squares behind it, so one of those may come
    # first. Whichever does has to tell the bad days from the clean ones, to within two days.
    assert len(days_near(place_of(found["dirty_squares"][0]["square"])) ^ bad) <= 2

    trace = call("GET", f"/trace?grid=1&monitor=1&at={stamp(arrival)}")
    check_adds_up(trace)
    assert [each["report"]["id"] for each in trace["smoke"]] == [1]
    main_path = trace["paths"][0]["waypoints"]
    assert min(kilometers(place_of(each["square"]), SOURCE) for each in main_path) < 30
