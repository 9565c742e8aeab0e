#!/usr/bin/env python3
"""Has more long permits expire at once than the built server has the memory to save in one change."""
import time
from concurrent.futures import ThreadPoolExecutor
from datetime import datetime, timedelta, timezone

from desk import LIFT, call, enroll, fill_memory, serving, table, window


def book_and_slip(name):
    crane = call(201, owner, "POST", "/cranes", {"name": str(name), "table": table()})["id"]
    permit = "/permits/" + call(201, planner, "POST", f"/cranes/{crane}/permits", LIFT | window(0))["id"]
    for hour in range(1, 20):
        call(200, planner, "POST", f"{permit}/move", window(hour))
    return permit


with serving(STET_MEMORY="32M"):
    owner, planner = enroll("olga", "owner"), enroll("pat", "planner")
    with ThreadPoolExecutor(8) as pool:
        began = time.monotonic()
        permits = list(pool.map(book_and_slip, range(400)))

        # A slower machine needs longer to fill the memory too.
        end = datetime.now(timezone.utc) + timedelta(seconds=5 + (time.monotonic() - began) / 2)
        last = window(-1) | {"ends_at": end.isoformat()}
        list(pool.map(lambda permit: call(200, planner, "POST", f"{permit}/move", last), permits))

    fill_memory()
    time.sleep(max((end - datetime.now(timezone.utc)).total_seconds(), 0) + 0.01)
    for permit in permits:
        assert call(200, planner, "GET", permit)["status"] == "expired"
    assert call(200, planner, "GET", "/permits?status=pending") == {"permits": []}
