#!/usr/bin/env python3
# Pages through the same 300,000 points in two campaigns that want one filter, and differ only in
# their spreads.
import time
from datetime import datetime, timedelta, timezone

from service import ADMIN, add_campaign, add_volunteer, call, server, upload

START = datetime(2025, 1, 1, 18, tzinfo=timezone.utc)
LONG = 2_592_000


def page_through(campaigns):
    """They take turns, so that whatever else the machine is doing slows both alike."""
    seconds, after, count = {0: 0, LONG: 0}, "", 0
    while after is not None:
        pages = {}
        for spread, campaign in campaigns.items():
            began = time.monotonic()
            pages[spread] = call(ADMIN, "GET", f"{campaign}/light-curve?after={after}", quiet=True)
            seconds[spread] += time.monotonic() - began
        assert pages[LONG] == pages[0]
        after = pages[0].get("next")
        count += len(pages[0]["items"])
    print(f"{seconds[0]:.2f} s with no spread, and {seconds[LONG]:.2f} s with a long one")
    assert count == 300_000 and seconds[LONG] <= 2 * seconds[0]


with server():
    taken = [("V", START + timedelta(seconds=250 * turn)) for turn in range(10_000)]
    for number in range(30):
        upload(add_volunteer(f"observer {number}"), taken)

    page_through({
        spread: add_campaign(START, interval_minutes=43_200, window_count=1, filters="V",
                             max_spread_seconds=spread)
        for spread in [0, LONG]})
