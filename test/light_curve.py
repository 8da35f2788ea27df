#!/usr/bin/env python3
# Runs the built server's light curves on an observer who has a million measurements of one star,
# and the longest name.
import time
from datetime import datetime, timedelta, timezone
from itertools import islice

from service import (ADMIN, add_campaign, add_volunteer, alternating, call, server,
                     upload_in_batches, written)

START = datetime(2024, 1, 1, 18, tzinfo=timezone.utc)
NAME = "\N{GLOWING STAR}" * 100

# A thousand on each of a thousand nights, 20 seconds apart.
MOMENTS = [START + timedelta(days=night, seconds=20 * turn)
           for night in range(1_000) for turn in range(1_000)]
TIMES = [written(moment) for moment in MOMENTS]


def entries(path):
    after = ""
    while after is not None:
        page = call(ADMIN, "GET", f"{path}?after={after}", quiet=after != "")
        after = page.get("next")
        assert after is None or len(page["items"]) == 1_000
        yield from page["items"]


def page_through(nightly):
    """This comes right after the uploads, so Postgres's statistics are usually behind."""
    began = time.monotonic()
    for at, entry in enumerate(entries(f"{nightly}/light-curve")):
        assert (entry["window"], entry["taken_at"]) == (at // 1_000 + 1, TIMES[at]), entry
    seconds = time.monotonic() - began
    print(f"{seconds:6.2f} s  for all of the pages")
    assert at == 999_999 and seconds < 120
    assert list(entries(f"{nightly}/unused")) == []


def download_at_the_limit(campaign):
    path = f"{campaign}/light-curve.csv"
    lines = call(ADMIN, "GET", f"{path}?until=2024-09-07T18:00:00Z").split("\r\n")
    assert [line.split(",")[4] for line in lines[1:-1]] == TIMES[:250_000] and lines[-1] == ""
    for query in ["", "?until=2024-09-07T18:00:01Z"]:
        assert call(ADMIN, "GET", path + query, status=409)["code"] == "too_many_points"


def judge_all_at_once():
    """The million are in one window and within the spread, so each verdict needs all of them."""
    one_window = {"interval_minutes": 10**7, "window_count": 1, "max_spread_seconds": 10**9}
    download_at_the_limit(add_campaign(START, **one_window))

    lacking = add_campaign(START, filters="BVR", **one_window)
    assert list(entries(f"{lacking}/light-curve")) == []
    unused = islice(entries(f"{lacking}/unused"), 2_000)
    assert [(it["taken_at"], it["reason"]) for it in unused] == [
        (taken_at, "missing_filter") for taken_at in TIMES[:2_000]]


with server():
    nightly = add_campaign(START, interval_minutes=1_440, window_minutes=720, window_count=1_000,
                           max_spread_seconds=600)
    upload_in_batches(add_volunteer(NAME), alternating(MOMENTS))
    page_through(nightly)
    download_at_the_limit(nightly)
    judge_all_at_once()
