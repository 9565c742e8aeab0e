#!/usr/bin/env python3
"""Has more long permits expire at once than the built server has the memory to save in one change."""
import time
from concurrent.futures import ThreadPoolExecutor
from datetime import datetime, timedelta, timezone

from desk import call, enroll, send, start, window

LIFT = {"radius_m": 0, "object_kg": 100, "rigging_kg": 0}


def table(row_count):
    rows = [{"radius_m": i, "capacity_kg": 1_000_000_000} for i in range(row_count)]
    return {"rows": rows, "second_approver_percent": 80}


def book_and_slip(name):
    crane = call(201, owner, "POST", "/cranes", {"name": str(name), "table": table(1)})["id"]
    permit = "/permits/" + call(201, planner, "POST", f"/cranes/{crane}/permits", LIFT | window(0))["id"]
    for hour in range(1, 20):
        call(200, planner, "POST", f"{permit}/move", window(hour))
    return permit


def fill_memory():
    for i in range(5):
        filler = enroll(f"filler-{i}", "owner")
        for name in range(1000):
            if send(filler, "POST", "/cranes", {"name": str(name), "table": table(1000)})[0] == 507:
                return
    raise AssertionError("the memory never filled")


server = start(STET_MEMORY="32M")
try:
    owner, planner = enroll("olga", "owner"), enroll("pat", "planner")
    with ThreadPoolExecutor(8) as pool:
        began = time.monotonic()
        permits = list(pool.map(book_and_slip, range(400)))

        # A slower machine needs longer to fill the memory too.
        end = datetime.now(timezone.utc) + timedelta(seconds=5 + (time.monotonic() - began) / 2)
        last = window(-1) | {"ends_at": end.isoformat()}
        list(pool.map(lambda permit: call(200, planner, "POST", f"{permit}/move", last), permits))

    fill_memory()
    time.sleep(max((end - datetime.now(timezone.utc)).total_seconds(), 0) + 0.01)
    for permit in permits:
        assert call(200, planner, "GET", permit)["status"] == "expired"
    assert call(200, planner, "GET", "/permits?status=pending") == {"permits": []}
finally:
    server.kill()
