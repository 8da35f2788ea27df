#!/usr/bin/env python3
# Runs the built server on the largest campaign and the largest batches, sent by several observers
# at once, and then on all that one account may upload.
from concurrent.futures import ThreadPoolExecutor
from datetime import datetime, timedelta, timezone

from service import ADMIN, add_campaign, add_volunteer, call, server, upload

START = datetime(2020, 1, 1, tzinfo=timezone.utc)
STAR = "V" * 100
LARGEST = {"star": STAR, "window_count": 10_000}


def upload_sets(token, hours, second=0, status=201):
    """Uploads a B and a V from each of these hours."""
    taken = [(code, START + timedelta(hours=hour, seconds=second))
             for hour in hours for code in "BV"]
    return upload(token, taken, STAR, status, quiet=False)


def fill_from_several_observers(hourly, tokens):
    """The last of them completes every other window after 5,000, and the rest those up to it."""
    hours = [range(5_000)] * (len(tokens) - 1) + [range(5_000, 10_000, 2)]
    with ThreadPoolExecutor(len(tokens)) as pool:
        batches = list(pool.map(upload_sets, tokens, hours))
    upload_sets(tokens[0], range(5_001), status=400)

    report = call(ADMIN, "GET", f"{hourly}/report")
    assert (report["windows_filled"], report["windows_missed"]) == (7_500, 2_500), report
    assert [credit["sole_windows"] for credit in report["credits"]] == [0] * 7 + [2_500], report
    assert [gap["first"] for gap in report["longest_gaps"]] == list(range(5_002, 5_022, 2)), report
    assert len(call(tokens[0], "GET", f"{hourly}/windows")["items"][99]["sets"]) == 7
    call(tokens[-1], "DELETE", f"/batches/{batches[-1]['id']}", status=204)


def want_a_century(token):
    tomorrow = datetime.now(timezone.utc) + timedelta(days=1)
    century = add_campaign(tomorrow, interval_minutes=5_259, **LARGEST)
    call(token, "POST", f"{century}/pledges", {"first_window": 1, "last_window": 10_000}, 201)
    assert len(call(token, "GET", f"{century}/wanted")["nights"]) > 36_500

    for _ in range(50):
        add_campaign(tomorrow, interval_minutes=1, **LARGEST)
    night = call(token, "GET", f"/nights/{(tomorrow + timedelta(days=2)).date()}")
    assert [len(target["windows"]) for target in night["items"][1:]] == [1_441] * 49


def use_up_quota(hourly):
    token = add_volunteer("prolific")
    for batch in range(100):
        last = upload_sets(token, range(batch % 2, 10_000, 2), second=batch)
        if batch == 0:  # The rest are uploaded while this one is rejected.
            call(ADMIN, "DELETE", f"/batches/{last['id']}", status=204)
    assert upload_sets(token, [0], second=100, status=409)["code"] == "quota"
    assert call(ADMIN, "GET", f"{hourly}/report")["windows_filled"] == 10_000

    # Only the last batch is inside these windows, so all of the million have to be read.
    late = add_campaign(START + timedelta(seconds=99), interval_minutes=60, window_minutes=1,
                        **LARGEST)
    assert call(ADMIN, "GET", f"{late}/report")["windows_filled"] == 5_000
    call(ADMIN, "DELETE", f"/batches/{last['id']}", status=204)
    assert call(ADMIN, "GET", f"{late}/report")["windows_filled"] == 0
    call(ADMIN, "POST", f"/batches/{last['id']}/restore", status=204)
    assert call(ADMIN, "GET", f"{late}/report")["windows_filled"] == 5_000

    # Here nearly all of the measurements are behind one page of windows.
    long_windows = add_campaign(START, interval_minutes=5_259, **LARGEST)
    assert call(token, "GET", f"{long_windows}/windows")["items"][99]["state"] == "filled"


def want_a_crowded_night(token):
    """All of the star's measurements are in an open window of each of these campaigns."""
    for _ in range(48):
        add_campaign(START, interval_minutes=52_596_000, window_count=1, star=STAR)
    night = call(token, "GET", f"/nights/{datetime.now(timezone.utc).date() + timedelta(days=30)}")
    assert night["items"][0]["campaign"]["id"] == 2, night


with server():
    hourly = add_campaign(START, interval_minutes=60, **LARGEST)
    tokens = [add_volunteer(f"observer {number}") for number in range(8)]
    fill_from_several_observers(hourly, tokens)

# What was saved has outlasted a kill.
with server():
    assert call(ADMIN, "GET", f"{hourly}/report")["longest_gaps"][0]["windows"] == 5_000

    want_a_century(tokens[0])
    use_up_quota(hourly)
    want_a_crowded_night(tokens[0])
