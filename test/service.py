# Runs the built server and calls it, for the scripts here and in slow/. It needs the program's path
# in PROGRAM, a free port in PORT and an empty database in DATABASE_URL.
import http.client
import json
import os
import socket
import subprocess
import time
from contextlib import contextmanager

PORT = int(os.environ["PORT"])
ADMIN = "the-admin-token-for-tests"


@contextmanager
def server():
    """Runs the server for the length of a `with` block, and then kills it."""
    process = subprocess.Popen([os.environ["PROGRAM"]], env={**os.environ, "ADMIN_TOKEN": ADMIN})
    try:
        while not is_listening():
            assert process.poll() is None, "the server didn't start"
            time.sleep(0.05)
        yield
    finally:
        process.kill()
        process.wait()


def is_listening():
    try:
        socket.create_connection(("127.0.0.1", PORT)).close()
        return True
    except ConnectionRefusedError:
        return False


def call(token, method, path, body=None, status=200, quiet=False):
    headers = {"Content-Type": "application/json", "Authorization": f"Bearer {token}"}
    connection = http.client.HTTPConnection("127.0.0.1", PORT, timeout=60)
    sent = None if body is None else json.dumps(body)
    began = time.monotonic()
    connection.request(method, path, sent, headers)
    response = connection.getresponse()
    text = response.read()
    connection.close()
    if not quiet:
        print(f"{time.monotonic() - began:6.2f} s  {response.status} {method} {path}")
    assert response.status == status, text[:300]
    if response.getheader("Content-Type", "").startswith("text/csv"):
        return text.decode()
    return json.loads(text) if text else None


def add_volunteer(name):
    account = call(ADMIN, "POST", "/accounts", {"name": name, "role": "volunteer"}, 201)
    return call(ADMIN, "POST", f"/accounts/{account['id']}/token", status=201)["token"]


def add_campaign(starts_at, *, interval_minutes, window_count, window_minutes=None, star="SS Cyg",
                 filters="BV", max_spread_seconds=60, grace_seconds=0):
    """Returns its path. By default, each window lasts until the next one opens."""
    schedule = {"starts_at": starts_at.isoformat(), "interval_minutes": interval_minutes,
                "window_minutes": window_minutes or interval_minutes, "window_count": window_count}
    request = {"schedule": schedule, "filters": list(filters), "max_uncertainty": 0.02,
               "max_spread_seconds": max_spread_seconds, "grace_seconds": grace_seconds}
    body = {"title": "Largest", "star": star, "request": request}
    return f"/campaigns/{call(ADMIN, 'POST', '/campaigns', body, 201)['id']}"


def upload(token, taken, star="SS Cyg", status=201, quiet=True):
    """Sends one batch, with a measurement for each filter and time in `taken`."""
    measurements = [
        {"star": star, "filter": code, "taken_at": moment.isoformat(), "magnitude": 11.123456,
         "uncertainty": 0.012345}
        for code, moment in taken]
    return call(token, "POST", "/batches", {"measurements": measurements}, status, quiet)


def upload_in_batches(token, taken):
    for first in range(0, len(taken), 10_000):
        upload(token, taken[first:first + 10_000])


def alternating(times):
    """Pairs the times with B and V in turn, for `upload`."""
    return [("BV"[at % 2], moment) for at, moment in enumerate(times)]


def written(moment):
    """Returns a whole second in UTC as the server writes it, which also suits a query."""
    return moment.isoformat()[:19] + ".000Z"
