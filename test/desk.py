"""Starts the built server and calls it, for the scripts in this folder and in slow/."""
import http.client
import json
import os
import secrets
import subprocess
from contextlib import contextmanager
from datetime import datetime, timedelta, timezone

ADMIN = secrets.token_hex(16)
STARTED = datetime.now(timezone.utc)
HEAVIEST = 1_000_000_000
LIFT = {"radius_m": 0, "object_kg": 100, "rigging_kg": 0}


@contextmanager
def serving(**settings):
    """Starts the server, waits until it says that it's ready, and kills it as the block ends."""
    with open("server.log", "a") as log:
        server = subprocess.Popen(
            [os.environ["PROGRAM"]],
            env={**os.environ, "ADMIN_TOKEN": ADMIN, **settings},
            stdout=subprocess.PIPE,
            stderr=log,
        )
    try:
        assert server.stdout.readline(), "the server didn't start"
        yield server
    finally:
        server.kill()
        server.wait()


def send(token, method, path, body=None, key=None):
    connection = http.client.HTTPConnection("127.0.0.1", int(os.environ["PORT"]), timeout=60)
    headers = {"authorization": f"Bearer {token}", "content-type": "application/json"}
    if key is not None:
        headers["idempotency-key"] = key
    connection.request(method, path, None if body is None else json.dumps(body), headers)
    reply = connection.getresponse()
    answer = (reply.status, None if reply.status == 204 else json.load(reply))
    connection.close()
    return answer


def call(status, *request):
    got, body = send(*request)
    assert got == status, (request[1:3], got, body)
    return body


def enroll(name, role):
    return call(201, ADMIN, "POST", "/people", {"name": name, "roles": [role]})["token"]


def window(hour):
    """A window of one hour, which begins this many hours after the script did."""
    starts_at = STARTED + timedelta(hours=hour)
    ends_at = starts_at + timedelta(hours=1)
    return {"starts_at": starts_at.isoformat(), "ends_at": ends_at.isoformat()}


def table(radii=(0,), capacity_kg=HEAVIEST, percent=80):
    """A table with the same capacity at each radius. By default it has one row, which takes LIFT."""
    rows = [{"radius_m": radius, "capacity_kg": capacity_kg} for radius in radii]
    return {"rows": rows, "second_approver_percent": percent}


def send_until_full(requests):
    """Sends requests until one is refused, which has to be for lack of memory."""
    for request in requests:
        status, body = send(*request)
        if status >= 300:
            assert (status, body["error"]) == (507, "memory"), (status, body)
            return
    raise AssertionError("the memory never filled")


def fill_memory():
    """Has new owners enter cranes with the longest tables until there's no room for another."""
    owners = (enroll(f"filler-{i}", "owner") for i in range(10))
    send_until_full(
        (owner, "POST", "/cranes", {"name": str(name), "table": table(range(1000))})
        for owner in owners
        for name in range(1000)
    )
