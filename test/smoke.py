#!/usr/bin/env python3
"""Traces air that met far more reports than a reply can list, each with the longest note."""

from service import add_reports, call, running, timed

NOTE = "🔥" * 500
HOME = {"latitude": 28.875, "longitude": 76.875}
NOON = "2025-11-01T12:00:00Z"


def upload(hour, east, north):
    call("PUT", f"/grids/1/winds/{hour}", {"east": [[east] * 3] * 3, "north": [[north] * 3] * 3})


def trace(at):
    return call("GET", f"/trace?grid=1&monitor=1&at={at}&hours_back=2")


def check_reports_at_home():
    """In calm air, 45 volunteers each report smoke at the monitor 1,000 times."""
    for hour in (11, 12):
        upload(f"2025-11-01T{hour}:00:00Z", 0, 0)
    before = trace(NOON)

    volunteers = [call("POST", "/accounts", {"name": f"v{n}", "role": "volunteer"})["id"] for n in range(45)]
    add_reports([(who, NOON, *HOME.values()) for who in volunteers for _ in range(1000)], NOTE)
    with timed("a trace that met 45,000 reports"):
        found = trace(NOON)

    assert before["smoke_count"] == 0 and found["smoke_count"] == 45_000
    assert [each["report"]["id"] for each in found["smoke"]] == list(range(1, 10_001))
    assert all(each["report"]["note"] == NOTE for each in found["smoke"])
    assert [path["smoke_report_ids"] for path in found["paths"]] == [list(range(1, 45_001))]


with running():
    layout = {"south": 28.5, "west": 76.5, "square_degrees": 0.25, "row_count": 3, "column_count": 3}
    call("POST", "/grids", {"name": "nine squares", "layout": layout})
    call("POST", "/monitors", {"name": "middle", "place": HOME})
    check_reports_at_home()
