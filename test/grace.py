#!/usr/bin/env python3
# Runs the built server on the largest campaign with the longest grace, and on a million
# measurements that were all taken in a grace. It needs the same settings as largest.py.
from datetime import datetime, timedelta, timezone

from service import ADMIN, add_volunteer, call, start

START = datetime(2020, 1, 1, tzinfo=timezone.utc)


def closing(window):
    return START + timedelta(hours=2 * window - 1)


def add_campaign():
    schedule = {"starts_at": START.isoformat(), "interval_minutes": 120, "window_minutes": 60,
                "window_count": 10_000}
    request = {"schedule": schedule, "filters": ["B", "V"], "max_uncertainty": 0.02,
               "max_spread_seconds": 60, "grace_seconds": 3_600}
    body = {"title": "Largest", "star": "SS Cyg", "request": request}
    return f"/campaigns/{call(ADMIN, 'POST', '/campaigns', body, 201)['id']}"


def upload_all(token):
    """Uploads a hundred from the hour after each window closes."""
    for first in range(1, 10_001, 100):
        measurements = [
            {"star": "SS Cyg", "filter": "BV"[turn % 2], "magnitude": 12, "uncertainty": 0.01,
             "taken_at": (closing(window) + timedelta(seconds=36 * turn)).isoformat()}
            for window in range(first, first + 100) for turn in range(100)]
        call(token, "POST", "/batches", {"measurements": measurements}, 201, quiet=True)


server = start()
try:
    campaign = add_campaign()
    upload_all(add_volunteer("tardy"))
    assert call(ADMIN, "GET", f"{campaign}/report")["windows_filled"] == 10_000
    last_page = call(ADMIN, "GET", f"{campaign}/windows?after=9900")["items"]
    assert [window["state"] for window in last_page] == ["filled"] * 100
    assert call(ADMIN, "GET", f"{campaign}/unused") == {"items": []}

    file = call(ADMIN, "GET", f"{campaign}/light-curve.csv?from={closing(7_501):%Y-%m-%dT%H:%M:%SZ}")
    assert [int(line.split(",")[0]) for line in file.splitlines()[1:]] == [
        window for window in range(7_501, 10_001) for _ in range(100)]
finally:
    server.kill()
    server.wait()
