#!/usr/bin/env python3
# Pages through the same 300,000 points in two campaigns that want one filter, and differ only in
# their spreads. It needs the same settings as largest.py.
import time
from datetime import datetime, timedelta, timezone

from service import ADMIN, add_volunteer, call, start

START = datetime(2025, 1, 1, 18, tzinfo=timezone.utc)
LONG = 2_592_000


def add_campaign(spread):
    schedule = {"starts_at": START.isoformat(), "interval_minutes": 43_200,
                "window_minutes": 43_200, "window_count": 1}
    request = {"schedule": schedule, "filters": ["V"], "max_uncertainty": 0.02,
               "max_spread_seconds": spread}
    body = {"title": "A month", "star": "SS Cyg", "request": request}
    return f"/campaigns/{call(ADMIN, 'POST', '/campaigns', body, 201)['id']}"


def upload_all():
    measurements = [
        {"star": "SS Cyg", "filter": "V", "magnitude": 12, "uncertainty": 0.01,
         "taken_at": (START + timedelta(seconds=250 * turn)).isoformat()}
        for turn in range(10_000)]
    for number in range(30):
        token = add_volunteer(f"observer {number}")
        call(token, "POST", "/batches", {"measurements": measurements}, 201, quiet=True)


def page_through(campaigns):
    """They take turns, so that whatever else the machine is doing slows both alike."""
    seconds, after, count = {0: 0, LONG: 0}, "", 0
    while after is not None:
        pages = {}
        for spread, campaign in campaigns.items():
            began = time.monotonic()
            pages[spread] = call(ADMIN, "GET", f"{campaign}/light-curve?after={after}", quiet=True)
            seconds[spread] += time.monotonic() - began
        assert pages[LONG] == pages[0]
        after = pages[0].get("next")
        count += len(pages[0]["items"])
    print(f"{seconds[0]:.2f} s with no spread, and {seconds[LONG]:.2f} s with a long one")
    assert count == 300_000 and seconds[LONG] <= 2 * seconds[0]


server = start()
try:
    upload_all()
    page_through({spread: add_campaign(spread) for spread in [0, LONG]})
finally:
    server.kill()
    server.wait()
