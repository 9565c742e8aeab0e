#!/usr/bin/env python3
"""Cancels a permit, with an Idempotency-Key, when the built server has no room for that key."""
from desk import LIFT, call, enroll, fill_memory, send_until_full, serving, table, window

# Under a much lower limit, the runtime stops a request now and then before the store is full.
with serving(STET_MEMORY="128M"):
    planner, approver = enroll("pat", "planner"), enroll("ann", "approver")
    owners = [enroll(f"owner-{i}", "owner") for i in range(2)]
    small = {"name": "x", "table": table(capacity_kg=500)}
    crane, other = ("/cranes/" + call(201, by, "POST", "/cranes", small)["id"] for by in owners)

    # It's a day's quota, sent as README.md advises.
    asks = [(planner, "POST", f"{crane}/permits", LIFT | window(i), f"ask-{i}") for i in range(1000)]
    permit = "/permits/" + [call(201, *ask)["id"] for ask in asks][0]
    call(200, approver, "POST", f"{permit}/approve")

    # Cranes fill the memory, and then the keys of another owner's table changes take what's left.
    fill_memory()
    send_until_full(
        (owners[1], "PUT", f"{other}/table", table(capacity_kg=50_000 - i), f"set-{i}")
        for i in range(50_000)
    )

    call(200, planner, "POST", f"{permit}/cancel", None, "stop")
    assert call(200, planner, "GET", permit)["status"] == "canceled"
