"""Starts the built server and calls it, for the scripts in this folder."""
import http.client
import json
import os
import secrets
import subprocess
from datetime import datetime, timedelta, timezone

ADMIN = secrets.token_hex(16)
STARTED = datetime.now(timezone.utc)


def start(**settings):
    """Starts the server, and waits until it says that it's ready."""
    with open("server.log", "a") as log:
        server = subprocess.Popen(
            [os.environ["PROGRAM"]],
            env={**os.environ, "ADMIN_TOKEN": ADMIN, **settings},
            stdout=subprocess.PIPE,
            stderr=log,
        )
    assert server.stdout.readline(), "the server didn't start"
    return server


def send(token, method, path, body=None, key=None):
    connection = http.client.HTTPConnection("127.0.0.1", int(os.environ["PORT"]), timeout=60)
    headers = {"authorization": f"Bearer {token}", "content-type": "application/json"}
    if key is not None:
        headers["idempotency-key"] = key
    connection.request(method, path, None if body is None else json.dumps(body), headers)
    reply = connection.getresponse()
    answer = (reply.status, None if reply.status == 204 else json.load(reply))
    connection.close()
    return answer


def call(status, *request):
    got, body = send(*request)
    assert got == status, (request[1:3], got, body)
    return body


def enroll(name, role):
    return call(201, ADMIN, "POST", "/people", {"name": name, "roles": [role]})["token"]


def window(hour):
    """A window of one hour, which begins this many hours after the script did."""
    starts_at = STARTED + timedelta(hours=hour)
    ends_at = starts_at + timedelta(hours=1)
    return {"starts_at": starts_at.isoformat(), "ends_at": ends_at.isoformat()}
