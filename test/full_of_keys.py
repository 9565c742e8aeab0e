#!/usr/bin/env python3
"""Cancels a permit, with an Idempotency-Key, when the built server has no room for that key."""
from desk import call, enroll, send, start, window

LIFT = {"radius_m": 0, "object_kg": 100, "rigging_kg": 0}


def table(capacity_kg, row_count):
    rows = [{"radius_m": i, "capacity_kg": capacity_kg} for i in range(row_count)]
    return {"rows": rows, "second_approver_percent": 80}


def send_until_full(requests):
    for request in requests:
        status, body = send(*request)
        if status >= 300:
            assert (status, body["error"]) == (507, "memory"), (status, body)
            return
    raise AssertionError("the memory never filled")


# Under a much lower limit, the runtime stops a request now and then before the store is full.
server = start(STET_MEMORY="128M")
try:
    planner, approver = enroll("pat", "planner"), enroll("ann", "approver")
    owners = [enroll(f"owner-{i}", "owner") for i in range(10)]
    small = {"name": "x", "table": table(500, 1)}
    crane, other = ("/cranes/" + call(201, by, "POST", "/cranes", small)["id"] for by in owners[:2])

    # It's a day's quota, sent as README.md advises.
    asks = [(planner, "POST", f"{crane}/permits", LIFT | window(i), f"ask-{i}") for i in range(1000)]
    permit = "/permits/" + [call(201, *ask)["id"] for ask in asks][0]
    call(200, approver, "POST", f"{permit}/approve")

    # Cranes fill the memory, and then the keys of another owner's table changes take what's left.
    send_until_full(
        (owner, "POST", "/cranes", {"name": str(i), "table": table(1_000_000_000, 1000)})
        for owner in owners
        for i in range(999)
    )
    send_until_full(
        (owners[1], "PUT", f"{other}/table", table(50_000 - i, 1), f"set-{i}") for i in range(50_000)
    )

    call(200, planner, "POST", f"{permit}/cancel", None, "stop")
    assert call(200, planner, "GET", permit)["status"] == "canceled"
finally:
    server.kill()
