#!/usr/bin/env python3
# Runs the built server on the largest campaign with the longest grace, and on a million
# measurements that were all taken in a grace.
from datetime import datetime, timedelta, timezone

from service import (ADMIN, add_campaign, add_volunteer, alternating, call, server,
                     upload_in_batches, written)

START = datetime(2020, 1, 1, tzinfo=timezone.utc)


def closing(window):
    return START + timedelta(hours=2 * window - 1)


with server():
    campaign = add_campaign(START, interval_minutes=120, window_minutes=60, window_count=10_000,
                            grace_seconds=3_600)

    # A hundred from the hour after each window closes.
    times = [closing(window) + timedelta(seconds=36 * turn)
             for window in range(1, 10_001) for turn in range(100)]
    upload_in_batches(add_volunteer("tardy"), alternating(times))

    assert call(ADMIN, "GET", f"{campaign}/report")["windows_filled"] == 10_000
    last_page = call(ADMIN, "GET", f"{campaign}/windows?after=9900")["items"]
    assert [window["state"] for window in last_page] == ["filled"] * 100
    assert call(ADMIN, "GET", f"{campaign}/unused") == {"items": []}

    file = call(ADMIN, "GET", f"{campaign}/light-curve.csv?from={written(closing(7_501))}")
    assert [int(line.split(",")[0]) for line in file.splitlines()[1:]] == [
        window for window in range(7_501, 10_001) for _ in range(100)]
