#!/usr/bin/env python3
"""Sends each route its largest input. slow/year.py has the longest comparison."""

import collections
import concurrent.futures
import json
import random

from service import add_grid_and_monitor, add_reports, block_region, call, check_adds_up, running, send, stamp, timed

SIDE, BACK = 120, 120
rng = random.Random(1)


def noise():
    """Winds that scatter the air over the whole map, which is far more work than any real weather."""
    return [[rng.uniform(-30, 30) for _ in range(SIDE)] for _ in range(SIDE)]


def check_percents(trace, regions):
    assert trace["regions"] == [{"id": region["id"], "name": region["name"]} for region in regions]
    owners = {(each["row"], each["column"]): region["id"] for region in regions for each in region["squares"]}
    for step in trace["steps"]:
        exact = collections.Counter(left_map=step["left_map"], missing_data=step["missing_data"])
        for each in step["squares"]:
            exact[owners.get((each["row"], each["column"]), "elsewhere")] += each["share"]

        found = step["percents"]
        assert [each["id"] for each in found["regions"]] == [region["id"] for region in regions]
        shown = {each["id"]: each["percent"] for each in found["regions"]}
        shown.update((name, found[name]) for name in ("elsewhere", "left_map", "missing_data"))
        assert sum(shown.values()) == 100
        assert all(type(percent) is int and abs(percent * 10_000 - exact[key]) < 10_000 for key, percent in shown.items())


def without_regions(trace):
    return {**trace, "regions": None, "steps": [{**step, "percents": None} for step in trace["steps"]]}


with running():
    add_grid_and_monitor(SIDE)
    fields = [json.dumps({"east": noise(), "north": noise()}) for _ in range(7)]
    with timed("uploading six days of winds"):
        for hour in range(-BACK, 24):
            call("PUT", f"/grids/1/winds/{stamp(hour)}", fields[hour % 7])

    readings = [{"taken_at": stamp(i / 860), "pm25": 99} for i in range(20_500)]
    assert 1_000_000 < len(json.dumps(readings)) < 1 << 20
    with timed("sending a megabyte of readings twice"):
        for _ in range(2):
            call("POST", "/monitors/1/readings", {"readings": readings})
    assert len(call("GET", "/monitors/1/readings")["items"]) == 1000

    def report(number):
        return {"place": {"latitude": 28.55, "longitude": 77.1 + number / 1e6}, "seen_at": stamp(23), "note": "ध" * 500}

    with timed("the same report 32 times at once"), concurrent.futures.ThreadPoolExecutor(32) as pool:
        statuses = sorted(pool.map(lambda _: send("POST", "/smoke-reports", report(0))[0], range(32)))
    assert statuses == [201] + [409] * 31
    for number in range(1, 1000):
        call("POST", "/smoke-reports", report(number))
    assert send("POST", "/smoke-reports", report(1000))[0] == 409

    with timed("the longest trace"):
        trace = call("GET", f"/trace?grid=1&monitor=1&at={stamp(23)}&hours_back={BACK}")
    check_adds_up(trace)
    assert len(trace["smoke"]) == 1000 and len(trace["paths"][0]["smoke_report_ids"]) == 1000
    assert max(len(step["squares"]) for step in trace["steps"]) > SIDE * SIDE / 2

    # JSON takes six bytes for each of these characters, so no listed report can be longer.
    add_reports([(1, stamp(23), 28.6, 77.1)] * 100_000, "\x01" * 500)
    with timed("the longest trace, with the most smoke that it can list"):
        trace = call("GET", f"/trace?grid=1&monitor=1&at={stamp(23)}&hours_back={BACK}")
    assert len(trace["smoke"]) == 10_000 and trace["smoke_count"] == 101_000

    path = f"/comparison?grid=1&monitor=1&first_day=2024-10-01&last_day=2024-10-01&hours_back={BACK}"
    with timed("four comparisons at once"), concurrent.futures.ThreadPoolExecutor() as pool:
        answers = list(pool.map(lambda _: call("GET", path), range(4)))
    assert answers == [answers[0]] * 4 and answers[0]["days"][0]["hours_measured"] == 24

    # Nearly every edge spans all of the rows, east of the grid, so each center's line crosses them all.
    teeth = [(10 + 40 * (i % 2) + rng.random(), 100 + i / 100 + rng.random() / 1000) for i in range(998)]
    outline = [{"latitude": y, "longitude": x} for y, x in [(50, 50), (10, 50)] + teeth]
    everything = json.dumps({"name": "ध" * 100, "outline": outline}, indent=2)
    assert len(everything) > 1 << 16
    with timed("ten of the largest regions at once"), concurrent.futures.ThreadPoolExecutor(10) as pool:
        replies = sorted(pool.map(lambda _: send("POST", "/grids/1/regions", everything), range(10)))
    assert [status for status, _ in replies] == [201] + [409] * 9
    region = json.loads(replies[0][1])
    assert region["squares"] == [{"row": row, "column": column} for row in range(SIDE) for column in range(SIDE)]
    assert call("GET", "/grids/1/regions")["items"] == [region]
    call("DELETE", f"/regions/{region['id']}")

    with timed("a hundred regions, ten at a time"), concurrent.futures.ThreadPoolExecutor(10) as pool:
        blocks = list(pool.map(lambda n: call("POST", "/grids/1/regions", block_region(n)), range(100)))
    assert call("GET", "/grids/1/regions")["items"] == sorted(blocks, key=lambda block: block["id"])

    with timed("the longest trace, with that smoke and a hundred regions"):
        by_region = call("GET", f"/trace?grid=1&monitor=1&at={stamp(23)}&hours_back={BACK}")
    check_percents(trace, [])
    check_percents(by_region, sorted(blocks, key=lambda block: block["id"]))
    assert without_regions(by_region) == without_regions(trace)

    # All of the last hour's air met the 101,000 reports at home, which is in block 55.
    with timed("a comparison of a hundred regions"):
        found = call("GET", path)
    smoky = [(each["name"], each["bad_smoke"]) for each in found["regions"] if each["bad_smoke"]]
    assert len(found["regions"]) == 100 and smoky == [("block 55", 101_000 * 1_000_000 // 24)]
