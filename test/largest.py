#!/usr/bin/env python3
"""Runs the built server on real sockets and files, with the largest inputs that it allows."""
import http.client
import json
import os
import secrets
import subprocess
import time
from concurrent.futures import ThreadPoolExecutor

ADMIN = secrets.token_hex(16)
HEAVIEST = 1_000_000_000


def start():
    """Starts the server, and waits until it says that it's ready."""
    with open("server.log", "a") as log:
        server = subprocess.Popen(
            [os.environ["PROGRAM"]],
            env={**os.environ, "ADMIN_TOKEN": ADMIN},
            stdout=subprocess.PIPE,
            stderr=log,
        )
    assert server.stdout.readline(), "the server didn't start"
    return server


def send(token, method, path, body=None):
    connection = http.client.HTTPConnection("127.0.0.1", int(os.environ["PORT"]), timeout=60)
    headers = {"authorization": f"Bearer {token}", "content-type": "application/json"}
    connection.request(method, path, None if body is None else json.dumps(body), headers)
    reply = connection.getresponse()
    answer = (reply.status, json.load(reply))
    connection.close()
    return answer


def call(status, *request):
    got, body = send(*request)
    assert got == status, (request[1:3], got, body)
    return body


def enroll(name, role):
    return call(201, ADMIN, "POST", "/people", {"name": name, "roles": [role]})["token"]


def table(row_count, percent):
    rows = [{"radius_m": (10_000_000 - i) / 1000, "capacity_kg": HEAVIEST} for i in range(row_count)]
    return {"rows": rows, "second_approver_percent": percent}


def list_all(token, query):
    permits, cursor = [], ""
    while cursor is not None:
        page = call(200, token, "GET", f"/permits?limit=200&{query}&from={cursor}")
        permits += page["permits"]
        cursor = page.get("next")
    return permits


server = start()
try:
    owner, planner = enroll("o" * 64, "owner"), enroll("p" * 64, "planner")
    approvers = [enroll(letter * 64, "approver") for letter in "ab"]

    call(400, owner, "POST", "/cranes", {"name": "x", "table": table(1001, 100)})
    crane = call(201, owner, "POST", "/cranes", {"name": "x" * 200, "table": table(1000, 100)})
    path = f"/cranes/{crane['id']}"

    # A planner's whole quota for a day, which midnight in UTC would renew partway through.
    lift = {"radius_m": 10_000, "object_kg": HEAVIEST - 1, "rigging_kg": 1}
    ask = (planner, "POST", f"{path}/permits", lift)
    day = time.gmtime().tm_yday
    with ThreadPoolExecutor(16) as pool:
        ids = list(pool.map(lambda _: call(201, *ask)["id"], range(1000)))
        status, _ = send(*ask)
        assert status == 409 or time.gmtime().tm_yday != day, status

        approvals = [(token, "POST", f"/permits/{id}/approve") for id in ids for token in approvers]
        list(pool.map(lambda approval: call(200, *approval), approvals))

    # It's all really on the disk.
    server.kill()
    server.wait()
    server = start()
    assert call(200, planner, "GET", path) == crane
    approved = list_all(planner, "status=approved")
    assert sorted(permit["id"] for permit in approved) == sorted(ids)
    assert all(len(permit["approvals"]) == 2 for permit in approved)

    call(200, owner, "PUT", f"{path}/table", table(1000, 99))
    assert list_all(planner, f"crane_id={crane['id']}&status=approved") == []

    server.terminate()
    assert server.wait(30) == 0, "the server didn't stop cleanly"
finally:
    server.kill()
