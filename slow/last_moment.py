#!/usr/bin/env python3
"""Reads permits as their windows end: 10,000 at once, and then on a disk that strace slows down.

Run it in an empty folder, with the built server's path in PROGRAM and a free port in PORT.
"""
import subprocess
import sys
import time
from concurrent.futures import ThreadPoolExecutor
from datetime import datetime, timezone
from pathlib import Path

sys.path.insert(0, str(Path(__file__).resolve().parent.parent / "test"))
from desk import ADMIN, LIFT, call, enroll, fill_memory, serving, table


def until(end):
    times = [datetime.fromtimestamp(it, timezone.utc).isoformat() for it in [end - 3600, end]]
    return {"starts_at": times[0], "ends_at": times[1]}


def sleep_until(moment):
    assert time.time() < moment, "the set-up was too slow"
    time.sleep(moment - time.time())


def book(token, name, end):
    crane = call(201, token, "POST", "/cranes", {"name": name, "table": table()})["id"]
    return "/permits/" + call(201, token, "POST", f"/cranes/{crane}/permits", LIFT | until(end))["id"]


def enroll_booker(name):
    token = enroll(name, "owner")
    call(200, ADMIN, "PUT", f"/people/{name}/roles", {"roles": ["owner", "planner"]})
    return token


def many_end_at_once():
    with serving(DATA="many"), ThreadPoolExecutor(10) as pool:
        bookers = [enroll_booker(f"booker-{i}") for i in range(10)]
        end = time.time() + 30
        list(pool.map(lambda token: [book(token, str(i), end) for i in range(1000)], bookers))
        sleep_until(end)
        page = call(200, bookers[0], "GET", "/permits?limit=200")["permits"]
        waited = time.time() - end
        print(f"a list waited {waited:.2f} s for 10,000 windows")
        assert all(permit["status"] == "expired" for permit in page) and waited < 2


def complete_on_slow_disk(is_full):
    with serving(DATA=f"slow-{is_full}", STET_MEMORY="32M") as server, ThreadPoolExecutor(20) as pool:
        pat, ann = enroll_booker("pat"), enroll("ann", "approver")
        end = time.time() + 10
        left, done = book(pat, "left", end), book(pat, "done", end)
        call(200, ann, "POST", f"{done}/approve")
        if is_full:
            fill_memory()

        delay = ["-e", "trace=fsync,fdatasync", "-e", "inject=fsync,fdatasync:delay_exit=3000000"]
        tracer = subprocess.Popen(["strace", "-qf", "-o/dev/null", "-p", str(server.pid), *delay])
        try:
            sleep_until(end - 0.2)
            completion = pool.submit(call, 200, pat, "POST", f"{done}/complete")
            sleep_until(end + 0.1)
            reads = pool.map(lambda path: call(200, ann, "GET", path), [done, left, "/permits"] * 6)
            seen = [[it["status"] for it in reply.get("permits", [reply])] for reply in reads]
            assert seen == [["completed"], ["expired"], ["completed", "expired"]] * 6, seen
            completion.result()
        finally:
            tracer.terminate()
            tracer.wait()


many_end_at_once()
for is_full in [False, True]:
    complete_on_slow_disk(is_full)
