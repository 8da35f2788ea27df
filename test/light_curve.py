#!/usr/bin/env python3
# Runs the built server's light curves on an observer who has a million measurements of one star,
# and the longest name. It needs the same settings as largest.py.
import time
from datetime import datetime, timedelta, timezone
from itertools import islice

from service import ADMIN, add_volunteer, call, start

START = datetime(2024, 1, 1, 18, tzinfo=timezone.utc)
NAME = "\N{GLOWING STAR}" * 100

# A thousand on each of a thousand nights, 20 seconds apart.
TIMES = [(START + timedelta(days=night, seconds=20 * turn)).isoformat()[:19] + ".000Z"
         for night in range(1_000) for turn in range(1_000)]


def add_campaign(filters="BV", spread=600, **changes):
    schedule = {"starts_at": START.isoformat(), "interval_minutes": 1_440, "window_minutes": 720,
                "window_count": 1_000, **changes}
    request = {"schedule": schedule, "filters": list(filters), "max_uncertainty": 0.02,
               "max_spread_seconds": spread}
    body = {"title": "Largest", "star": "SS Cyg", "request": request}
    return f"/campaigns/{call(ADMIN, 'POST', '/campaigns', body, 201)['id']}"


def upload_all(token):
    for first in range(0, len(TIMES), 10_000):
        measurements = [
            {"star": "SS Cyg", "filter": "BV"[at % 2], "taken_at": TIMES[at], "magnitude": 12,
             "uncertainty": 0.01}
            for at in range(first, first + 10_000)]
        call(token, "POST", "/batches", {"measurements": measurements}, 201, quiet=True)


def entries(path):
    after = ""
    while after is not None:
        page = call(ADMIN, "GET", f"{path}?after={after}", quiet=after != "")
        after = page.get("next")
        assert after is None or len(page["items"]) == 1_000
        yield from page["items"]


def page_through(nightly):
    """This comes right after the uploads, so Postgres's statistics are usually behind."""
    began = time.monotonic()
    for at, entry in enumerate(entries(f"{nightly}/light-curve")):
        assert (entry["window"], entry["taken_at"]) == (at // 1_000 + 1, TIMES[at]), entry
    seconds = time.monotonic() - began
    print(f"{seconds:6.2f} s  for all of the pages")
    assert at == 999_999 and seconds < 120
    assert list(entries(f"{nightly}/unused")) == []


def download_at_the_limit(campaign):
    path = f"{campaign}/light-curve.csv"
    lines = call(ADMIN, "GET", f"{path}?until=2024-09-07T18:00:00Z").split("\r\n")
    assert [line.split(",")[4] for line in lines[1:-1]] == TIMES[:250_000] and lines[-1] == ""
    for query in ["", "?until=2024-09-07T18:00:01Z"]:
        assert call(ADMIN, "GET", path + query, status=409)["code"] == "too_many_points"


def judge_all_at_once():
    """The million are in one window and within the spread, so each verdict needs all of them."""
    one_window = {"spread": 10**9, "interval_minutes": 10**7, "window_minutes": 10**7,
                  "window_count": 1}
    download_at_the_limit(add_campaign(**one_window))

    lacking = add_campaign("BVR", **one_window)
    assert list(entries(f"{lacking}/light-curve")) == []
    unused = islice(entries(f"{lacking}/unused"), 2_000)
    assert [(it["taken_at"], it["reason"]) for it in unused] == [
        (taken_at, "missing_filter") for taken_at in TIMES[:2_000]]


server = start()
try:
    nightly = add_campaign()
    upload_all(add_volunteer(NAME))
    page_through(nightly)
    download_at_the_limit(nightly)
    judge_all_at_once()
finally:
    server.kill()
    server.wait()
