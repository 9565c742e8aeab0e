#!/usr/bin/env python3
"""Times a request, a move and a schedule on a crane with 100,000 ended permits, and on a new one.

Run it in an empty folder, with the built server's path in PROGRAM and a free port in PORT.
"""
import statistics
import sys
import time
from concurrent.futures import ProcessPoolExecutor
from datetime import datetime, timedelta, timezone
from multiprocessing import get_context
from pathlib import Path

sys.path.insert(0, str(Path(__file__).resolve().parent.parent / "test"))
from desk import LIFT, call, enroll, serving, table, window


def use_quota(crane, number, ending):
    """Has a new planner make 1,000 requests, which end in this way."""
    planner = enroll(f"planner-{number}", "planner")
    for slot in range(number * 1000, (number + 1) * 1000):
        lift = LIFT | window(slot if ending == "superseded" else number)
        if ending == "refused":
            lift["object_kg"] = 501
        if ending == "expired":
            # Each has a microsecond of its own, a few seconds from now.
            second = datetime.now(timezone.utc).replace(microsecond=slot) + timedelta(seconds=5)
            lift["starts_at"] = second.isoformat()
            lift["ends_at"] = (second + timedelta(microseconds=1)).isoformat()
        permit = call(201, planner, "POST", f"{crane}/permits", lift)
        if ending == "canceled":
            call(200, planner, "POST", f"/permits/{permit['id']}/cancel")


def seconds_for(*request):
    began = time.perf_counter()
    call(*request)
    return time.perf_counter() - began


with serving():
    owner, planner = enroll("olga", "owner"), enroll("pat", "planner")
    chart = table(capacity_kg=500)
    busy, new = (
        "/cranes/" + call(201, owner, "POST", "/cranes", {"name": name, "table": chart})["id"]
        for name in "xy"
    )
    with ProcessPoolExecutor(8, get_context("fork")) as pool:
        for i, ending in enumerate(["superseded", "expired", "refused", "canceled"]):
            list(pool.map(use_quota, [busy] * 25, range(i * 25, i * 25 + 25), [ending] * 25))
            if ending == "superseded":
                call(200, owner, "PUT", f"{busy}/table", table(capacity_kg=500, percent=75))
            if ending == "expired":
                time.sleep(6)

    assert call(200, planner, "GET", f"{busy}/schedule") == {"permits": []}

    # The cranes take turns, so a busy machine slows both alike.
    routes = ["permits", "move", "schedule"]
    times = {(crane, route): [] for crane in [busy, new] for route in routes}
    for hour in range(200):
        lift = LIFT | window(hour)
        for crane in [busy, new]:
            times[crane, "permits"].append(seconds_for(201, planner, "POST", f"{crane}/permits", lift))
            times[crane, "schedule"].append(seconds_for(200, planner, "GET", f"{crane}/schedule"))

    # Each move reaches back over the time in which the ended permits expired.
    for crane in [busy, new]:
        first = call(200, planner, "GET", f"{crane}/schedule?limit=1")["permits"][0]["id"]
        for hours in range(1, 21):
            longer = window(0) | {"starts_at": window(-hours)["starts_at"]}
            times[crane, "move"].append(seconds_for(200, planner, "POST", f"/permits/{first}/move", longer))

    for route in routes:
        on_busy, on_new = (statistics.median(times[crane, route]) for crane in [busy, new])
        print(f"{route}: {on_busy * 1000:.2f} ms, and {on_new * 1000:.2f} ms on a new crane")
        assert on_busy < 2 * on_new, route
