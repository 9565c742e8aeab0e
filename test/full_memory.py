#!/usr/bin/env python3
"""Fills the built server's memory, which a scene can't do, and then stops lifts in every way."""
from desk import ADMIN, LIFT, call, enroll, fill_memory, serving, table, window

with serving(STET_MEMORY="32M"):
    owner, planner = enroll("olga", "owner"), enroll("pat", "planner")
    ann, bo, cy = (enroll(name, "approver") for name in ["ann", "bo", "cy"])
    chart, lift = table(range(1000), 500), LIFT | {"radius_m": 10} | window(0)
    cranes = [
        "/cranes/" + call(201, owner, "POST", "/cranes", {"name": name, "table": chart})["id"]
        for name in "xyz"
    ]
    first, second, third = (
        "/permits/" + call(201, planner, "POST", f"{crane}/permits", lift)["id"] for crane in cranes
    )
    for permit in [first, second, third]:
        call(200, ann, "POST", f"{permit}/approve")

    fill_memory()

    unmoved = call(200, planner, "GET", first)
    call(507, planner, "POST", f"{first}/move", window(1))
    assert call(200, planner, "POST", f"{first}/move", window(0)) == unmoved

    call(200, planner, "POST", f"{first}/cancel")
    call(200, owner, "PUT", f"{cranes[1]}/table", table(range(1000), 0))
    call(200, planner, "POST", f"{third}/complete", None, "done")
    call(204, ADMIN, "DELETE", "/people/ann/token")
    call(200, ADMIN, "POST", "/people/bo/token")
    call(200, ADMIN, "PUT", "/people/cy/roles", {"roles": []})

    assert call(200, planner, "GET", first)["status"] == "canceled"
    assert call(200, planner, "GET", second)["status"] == "superseded"
    assert call(200, planner, "GET", third)["status"] == "completed"
    call(401, ann, "GET", "/me")
    call(401, bo, "GET", "/me")
    assert call(200, cy, "GET", "/me")["roles"] == []
