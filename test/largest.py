#!/usr/bin/env python3
"""Runs the built server on real sockets and files, with the largest inputs that it allows."""
import time
from concurrent.futures import ThreadPoolExecutor

from desk import HEAVIEST, call, enroll, send, serving, table, window


def farthest(count):
    """The largest radii, which also take the most digits."""
    return [(10_000_000 - i) / 1000 for i in range(count)]


def list_all(token, query, path="/permits"):
    permits, cursor = [], ""
    while cursor is not None:
        page = call(200, token, "GET", f"{path}?limit=200&{query}&from={cursor}")
        permits += page["permits"]
        cursor = page.get("next")
    return permits


with serving():
    owner, planner = enroll("o" * 64, "owner"), enroll("p" * 64, "planner")
    approvers = [enroll(letter * 64, "approver") for letter in "ab"]

    shortest, longest, too_long = (table(farthest(count), percent=100) for count in [1, 1000, 1001])
    call(400, owner, "POST", "/cranes", {"name": "x", "table": too_long})
    crane = call(201, owner, "POST", "/cranes", {"name": "x" * 200, "table": longest})
    path = f"/cranes/{crane['id']}"
    call(201, owner, "POST", "/cranes", {"name": "İ" * 100, "table": shortest})
    call(409, owner, "POST", "/cranes", {"name": "ı" * 100, "table": shortest})

    # A planner's whole quota for a day, which midnight in UTC would renew partway through.
    lift = {"radius_m": 10_000, "object_kg": HEAVIEST - 1, "rigging_kg": 1}
    ask = (planner, "POST", f"{path}/permits")
    day = time.gmtime().tm_yday

    def book(hour):
        """Asks twice, since a request that finds the crane booked doesn't count."""
        id = call(201, *ask, lift | window(hour))["id"]
        assert id in call(409, *ask, lift | window(hour))["message"]
        return id

    with ThreadPoolExecutor(16) as pool:
        ids = list(pool.map(book, range(1000)))
        status, _ = send(*ask, lift | window(1000))
        assert status == 409 or time.gmtime().tm_yday != day, status

        longest_body = {"starts_at": "9" * 32_000, "ends_at": "9" * 33_000}
        call(400, approvers[0], "POST", f"/permits/{ids[0]}/approve", longest_body)
        approvals = [(token, "POST", f"/permits/{id}/approve") for id in ids for token in approvers]
        list(pool.map(lambda approval: call(200, *approval), approvals))

        # A whole page of permits with the longest record: 20 moves, each voiding two approvals.
        # The quota is used up, and moves don't count toward it.
        def slip(i):
            permit = f"/permits/{ids[i]}"
            for turn, hour in enumerate([1000 + i, i] * 10):
                call(200, planner, "POST", f"{permit}/move", window(hour), f"{i}-{turn}")
                for token in approvers:
                    call(200, token, "POST", f"{permit}/approve", window(hour))
            refusal = call(409, planner, "POST", f"{permit}/move", window(1000 + i))
            assert refusal["error"] == "too_many_moves", refusal

        list(pool.map(slip, range(200)))

# That server was killed, so this one shows that it's all really on the disk.
with serving() as server:
    assert call(200, planner, "GET", path) == crane
    for i in range(200):
        repeat = call(409, planner, "POST", f"/permits/{ids[i]}/move", window(1000 + i), f"{i}-0")
        assert repeat["error"] == "already_done", repeat
    approved, scheduled = list_all(planner, "status=approved"), list_all(planner, "status=scheduled")
    assert [permit["id"] for permit in approved] == ids[:1]
    assert sorted(permit["id"] for permit in scheduled) == sorted(ids[1:])
    assert all(len(permit["approvals"]) == 2 for permit in approved + scheduled)
    schedule = list_all(planner, "", f"{path}/schedule")
    assert [permit["id"] for permit in schedule] == ids
    assert all((len(it["moves"]), len(it["voided_approvals"])) == (20, 40) for it in schedule[:200])

    call(200, owner, "PUT", f"{path}/table", table(farthest(1000), percent=99))
    for status in ["approved", "scheduled"]:
        assert list_all(planner, f"crane_id={crane['id']}&status={status}") == []

    server.terminate()
    assert server.wait(30) == 0, "the server didn't stop cleanly"
