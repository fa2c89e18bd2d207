"""Starts the built program for a script, and calls it."""

import contextlib
import csv
import datetime
import http.client
import io
import json
import os
import secrets
import subprocess
import time

TOKEN = secrets.token_hex(16)
WHOLE = 1_000_000


@contextlib.contextmanager
def running():
    with open("server.log", "a") as log:
        server = subprocess.Popen(
            [os.environ["PROGRAM"]], env={**os.environ, "ADMIN_TOKEN": TOKEN}, stderr=log
        )
    try:
        wait_until_up(server)
        yield server
    finally:
        server.terminate()
        server.wait()


def wait_until_up(server):
    for _ in range(600):
        assert server.poll() is None, open("server.log").read()
        with contextlib.suppress(ConnectionError):
            if send("GET", "/healthz")[0] == 200:
                return
        time.sleep(0.1)
    raise TimeoutError("the server didn't start")


def send(method, path, body=None):
    """The body is a value to send as JSON, or JSON that's already encoded."""
    if body is not None and not isinstance(body, str):
        body = json.dumps(body)
    headers = {"Authorization": f"Bearer {TOKEN}", "Content-Type": "application/json"}
    connection = http.client.HTTPConnection("127.0.0.1", int(os.environ["PORT"]), timeout=660)
    with contextlib.closing(connection):
        connection.request(method, path, body, headers)
        reply = connection.getresponse()
        return reply.status, reply.read()


def call(method, path, body=None):
    status, reply = send(method, path, body)
    assert status in (200, 201, 204), (method, path, status, reply[:500])
    return json.loads(reply) if reply else None


@contextlib.contextmanager
def timed(name):
    start = time.monotonic()
    yield
    print(f"{name}: {time.monotonic() - start:.1f} s", flush=True)


def stamp(hours):
    """So many hours after 19:00 UTC on 2024-09-30, the first hour of 2024-10-01 in Delhi."""
    moment = datetime.datetime(2024, 9, 30, 19) + datetime.timedelta(hours=hours)
    return moment.strftime("%Y-%m-%dT%H:%M:%SZ")


def add_grid_and_monitor(side):
    """Adds a grid of quarter degrees, with a Delhi monitor in its middle row and column."""
    corner = 0.25 * (side // 2)
    layout = {
        "south": 28.5 - corner,
        "west": 77 - corner,
        "square_degrees": 0.25,
        "row_count": side,
        "column_count": side,
    }
    call("POST", "/grids", {"name": "north India", "layout": layout})
    place = {"latitude": 28.674, "longitude": 77.131}
    call("POST", "/monitors", {"name": "Punjabi Bagh", "place": place})


def block_region(number):
    """One of the 100 blocks of 12 by 12 squares that cover the largest grid."""
    south, west = 13.5 + 3 * (number // 10), 62 + 3 * (number % 10)
    corners = [(south, west), (south, west + 3), (south + 3, west + 3), (south + 3, west)]
    return {"name": f"block {number}", "outline": [{"latitude": y, "longitude": x} for y, x in corners]}


def add_reports(reports, note):
    """Puts reports straight in the database, which is much quicker than a request for each.

    Each is (added_by, seen_at, latitude, longitude), and they get their ids in order. An account can't
    have the same report twice, so each is moved north and east by a different few thousandths of a degree.
    """
    rows = io.StringIO()
    csv.writer(rows, lineterminator="\n").writerows(reports)
    script = f"""
        create temp table sent (n serial, who bigint, seen timestamptz, lat numeric, long numeric);
        copy sent (who, seen, lat, long) from stdin csv;\n{rows.getvalue()}\\.
        insert into smoke_report (added_by, seen_at, latitude, longitude, note)
        select who, seen, lat + (n + saved) % 1000 * 1e-6, long + (n + saved) / 1000 * 1e-6, :'note'
        from sent, (select count(*) as saved from smoke_report) earlier order by n;
        """
    psql = ["psql", "-Xq", "-v", "ON_ERROR_STOP=1", "-v", f"note={note}", os.environ["DATABASE_URL"]]
    subprocess.run(psql, input=script.encode(), env={**os.environ, "PGCLIENTENCODING": "UTF8"}, check=True)


def check_adds_up(trace):
    for step in trace["steps"]:
        on_map = sum(square["share"] for square in step["squares"])
        assert on_map + step["left_map"] + step["missing_data"] == WHOLE, step["hour"]
