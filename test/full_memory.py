#!/usr/bin/env python3
"""Fills the built server's memory, which a scene can't do, and then stops lifts in every way."""
from desk import ADMIN, call, enroll, send, start, window

LIFT = {"radius_m": 10, "object_kg": 100, "rigging_kg": 0, **window(0)}


def table(capacity_kg):
    rows = [{"radius_m": i, "capacity_kg": capacity_kg} for i in range(1000)]
    return {"rows": rows, "second_approver_percent": 80}


def fill_memory():
    for i in range(5):
        owner = enroll(f"filler-{i}", "owner")
        for name in range(1000):
            crane = {"name": str(name), "table": table(1_000_000_000)}
            status, body = send(owner, "POST", "/cranes", crane)
            if status != 201:
                assert (status, body["error"]) == (507, "memory"), (status, body)
                return
    raise AssertionError("the memory never filled")


server = start(STET_MEMORY="32M")
try:
    owner, planner = enroll("olga", "owner"), enroll("pat", "planner")
    ann, bo, cy = (enroll(name, "approver") for name in ["ann", "bo", "cy"])
    cranes = [
        "/cranes/" + call(201, owner, "POST", "/cranes", {"name": name, "table": table(500)})["id"]
        for name in "xyz"
    ]
    first, second, third = (
        "/permits/" + call(201, planner, "POST", f"{crane}/permits", LIFT)["id"] for crane in cranes
    )
    for permit in [first, second, third]:
        call(200, ann, "POST", f"{permit}/approve")

    fill_memory()

    unmoved = call(200, planner, "GET", first)
    call(507, planner, "POST", f"{first}/move", window(1))
    assert call(200, planner, "POST", f"{first}/move", window(0)) == unmoved

    call(200, planner, "POST", f"{first}/cancel")
    call(200, owner, "PUT", f"{cranes[1]}/table", table(0))
    call(200, planner, "POST", f"{third}/complete", None, "done")
    call(204, ADMIN, "DELETE", "/people/ann/token")
    call(200, ADMIN, "POST", "/people/bo/token")
    call(200, ADMIN, "PUT", "/people/cy/roles", {"roles": []})

    assert call(200, planner, "GET", first)["status"] == "canceled"
    assert call(200, planner, "GET", second)["status"] == "superseded"
    assert call(200, planner, "GET", third)["status"] == "completed"
    call(401, ann, "GET", "/me")
    call(401, bo, "GET", "/me")
    assert call(200, cy, "GET", "/me")["roles"] == []
finally:
    server.kill()
