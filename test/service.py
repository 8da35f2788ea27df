# Starts the built server and calls it, for the scripts in this folder.
import http.client
import json
import os
import socket
import subprocess
import time

PORT = int(os.environ["PORT"])
ADMIN = "the-admin-token-for-tests"


def start():
    server = subprocess.Popen([os.environ["PROGRAM"]], env={**os.environ, "ADMIN_TOKEN": ADMIN})
    while server.poll() is None:
        try:
            socket.create_connection(("127.0.0.1", PORT)).close()
            return server
        except ConnectionRefusedError:
            time.sleep(0.05)
    raise AssertionError("the server didn't start")


def call(token, method, path, body=None, status=200, quiet=False):
    headers = {"Content-Type": "application/json", "Authorization": f"Bearer {token}"}
    connection = http.client.HTTPConnection("127.0.0.1", PORT, timeout=60)
    sent = None if body is None else json.dumps(body)
    began = time.monotonic()
    connection.request(method, path, sent, headers)
    response = connection.getresponse()
    text = response.read()
    connection.close()
    if not quiet:
        print(f"{time.monotonic() - began:6.2f} s  {response.status} {method} {path}")
    assert response.status == status, text[:300]
    if response.getheader("Content-Type", "").startswith("text/csv"):
        return text.decode()
    return json.loads(text) if text else None


def add_volunteer(name):
    account = call(ADMIN, "POST", "/accounts", {"name": name, "role": "volunteer"}, 201)
    return call(ADMIN, "POST", f"/accounts/{account['id']}/token", status=201)["token"]
