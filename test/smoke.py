#!/usr/bin/env python3
"""Traces air that met far more reports than a reply can list, each with the longest note."""

import random

from service import add_reports, call, running, timed

NOTE = "🔥" * 500
HOME = {"latitude": 28.875, "longitude": 76.875}
NOON = "2025-11-01T12:00:00Z"


def upload(hour, east, north):
    call("PUT", f"/grids/1/winds/{hour}", {"east": [[east] * 3] * 3, "north": [[north] * 3] * 3})


def trace(at):
    return call("GET", f"/trace?grid=1&monitor=1&at={at}&hours_back=2")


def check_reports_at_home():
    """In calm air, 45 volunteers each report smoke at the monitor 1,000 times."""
    for hour in (11, 12):
        upload(f"2025-11-01T{hour}:00:00Z", 0, 0)
    before = trace(NOON)

    volunteers = [call("POST", "/accounts", {"name": f"v{n}", "role": "volunteer"})["id"] for n in range(45)]
    add_reports([(who, NOON, *HOME.values()) for who in volunteers for _ in range(1000)], NOTE)
    with timed("a trace that met 45,000 reports"):
        found = trace(NOON)

    assert before["smoke_count"] == 0 and found["smoke_count"] == 45_000
    assert [each["report"]["id"] for each in found["smoke"]] == list(range(1, 10_001))
    assert all(each["report"]["note"] == NOTE for each in found["smoke"])
    assert [path["smoke_report_ids"] for path in found["paths"]] == [list(range(1, 45_001))]


def check_scattered_reports():
    """Reports are drawn from hours and squares that held much of the air, little of it, or none."""
    for hour, east, north in ((11, -1, 2.5), (12, 3.2, -0.3)):
        upload(f"2025-11-02T{hour}:00:00Z", east, north)

    # A row of -1 is off the map. With few minutes to choose from, many reports tie.
    rng = random.Random(1)
    drawn = {
        id: (f"2025-11-02T{rng.randint(9, 13):02}", rng.randrange(0, 60, 10), rng.randint(-1, 2), rng.randint(0, 2))
        for id in range(45_001, 245_001)
    }
    add_reports(
        [(1, f"{hour}:{minute:02}Z", 28.6 + row / 4, 76.6 + column / 4) for hour, minute, row, column in drawn.values()],
        NOTE,
    )
    with timed("a trace among 200,000 reports"):
        found = trace("2025-11-02T12:00:00Z")

    def at(hour, square):
        return hour[:13], square["row"], square["column"]

    shares = {at(step["hour"], each): each["share"] for step in found["steps"] for each in step["squares"]}
    where = {id: (hour, row, column) for id, (hour, _, row, column) in drawn.items()}
    met = sorted((id for id in drawn if where[id] in shares), key=lambda id: (-shares[where[id]], drawn[id][:2], id))
    assert found["smoke_count"] == len(met)
    assert [(each["report"]["id"], each["met"]["share"]) for each in found["smoke"]] == [
        (id, shares[where[id]]) for id in met[:10_000]
    ]

    for path in found["paths"]:
        along = {at(each["hour"], each["square"]) for each in path["waypoints"]}
        assert path["smoke_report_ids"] == [id for id in met if where[id] in along]

    # The draw has to put the cut among several shares, and leave a path with unlisted reports.
    assert len({each["met"]["share"] for each in found["smoke"]}) > 2
    assert set(found["paths"][0]["smoke_report_ids"]) & set(met[10_000:])


with running():
    layout = {"south": 28.5, "west": 76.5, "square_degrees": 0.25, "row_count": 3, "column_count": 3}
    call("POST", "/grids", {"name": "nine squares", "layout": layout})
    call("POST", "/monitors", {"name": "middle", "place": HOME})
    check_reports_at_home()
    check_scattered_reports()
