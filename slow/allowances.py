#!/usr/bin/env python3
# Uses up both of one observer's allowances, and then reads the reports and lists. It takes minutes,
# so the gate doesn't run it. After `stet build`, run it on a new database:
#
#     DATA=$(mktemp -d) PORT=8099 PROGRAM=tmp/main kit/bin/with-database slow/allowances.py
import sys
from datetime import datetime, timedelta, timezone
from pathlib import Path

sys.path.append(str(Path(__file__).resolve().parent.parent / "test"))
from service import ADMIN, add_campaign, add_volunteer, call, server, upload, written

START = datetime(2024, 1, 1, tzinfo=timezone.utc)


def upload_minutes(token, minutes, status=201):
    """Uploads a B from each even one of these minutes, and a V from each odd one."""
    taken = [("BV"[minute % 2], START + timedelta(minutes=minute)) for minute in minutes]
    return upload(token, taken, status=status, quiet=status == 201)


def use_both(ann):
    for _ in range(101):
        upload_minutes(ann, range(10_000))
    assert upload_minutes(ann, [0, 10_000], 409)["code"] == "too_many_copies"
    call(ann, "DELETE", "/batches/1", status=204)
    assert upload_minutes(ann, [0, 10_000], 409)["code"] == "too_many_copies"

    for first in range(10_000, 1_000_000, 10_000):
        last = upload_minutes(ann, range(first, first + 10_000))
    assert last["id"] == 200
    for minutes in [[1_000_000], [0, 1_000_000]]:
        assert upload_minutes(ann, minutes, 409)["code"] == "quota"


def read_all(campaign, count, is_rejected):
    assert call(ADMIN, "GET", f"{campaign}/report")["windows_filled"] == (0 if is_rejected else count)
    windows = call(ADMIN, "GET", f"{campaign}/windows")["items"]
    assert [it["state"] for it in windows] == ["missed" if is_rejected else "filled"] * count
    sizes = [len(call(ADMIN, "GET", f"{campaign}/{name}")["items"])
             for name in ["light-curve", "unused"]]
    assert sizes == ([0, 1_000] if is_rejected else [1_000, 0])

    until = written(START + timedelta(minutes=250_000))
    file = call(ADMIN, "GET", f"{campaign}/light-curve.csv?until={until}")
    assert len(file.splitlines()) == (1 if is_rejected else 250_001)
    listed = call(ADMIN, "GET", "/measurements?limit=1000")["items"]
    assert [it["rejected_at"] is not None for it in listed] == [is_rejected] * 1_000


with server():
    # Each campaign's windows cover the million minutes, and a set may take a whole window.
    campaigns = [
        (add_campaign(START, interval_minutes=minutes, window_count=count,
                      max_spread_seconds=60 * minutes), count)
        for minutes, count in [(10_000, 100), (1_000_000, 1)]]
    use_both(add_volunteer("Ann"))
    for campaign, count in campaigns:
        read_all(campaign, count, is_rejected=False)

    for batch in range(1, 201):
        call(ADMIN, "DELETE", f"/batches/{batch}", status=204, quiet=batch < 200)
    call(ADMIN, "POST", "/batches/2/restore", status=204)  # A hundred others still cover it.
    for campaign, count in campaigns:
        read_all(campaign, count, is_rejected=True)
