#!/usr/bin/env python3
"""Adds probes up to the quota of devices. At each number, `/disagreements` has to answer just the
periods of up to 750,000 probe days, and to say how many days that is when it refuses one."""
import datetime as dt
import sys
from concurrent.futures import ThreadPoolExecutor

sys.dont_write_bytecode = True
from client import add_block, add_device, call, get, start


def add_probe(number):
    call("PUT", f"/devices/probe-{number}", {"kind": "probe", "block": "north"})


def check_limit(probes):
    most = max(days for days in range(1, 367) if probes * days <= 750_000)
    today = dt.date.fromisoformat(get("/targets")["to"])

    # Days after today don't count. The server may be a day on by now, so those tries leave room.
    for days, ahead in [(most, 0), (most + 1, 0), (366, 0), (9_000, 0), (most - 1, 400)]:
        first, last = today - dt.timedelta(days=days - 1), today + dt.timedelta(days=ahead)
        path = f"/disagreements?from={first}&to={last}"
        if days <= most:
            assert call("GET", path, status=200)["from"] == str(first)
        else:
            assert f" {most} days" in call("GET", path, status=400)["message"]
    get("/disagreements")
    get(f"/targets?from={today - dt.timedelta(days=365)}&to={today}")


server = start()
try:
    add_device("hill", kind="station")
    add_block("north", dt.date(2026, 1, 1))
    added = 0
    for probes in (0, 2_049, 2_050, 2_500, 2_501, 8_000, 16_000, 19_999):
        with ThreadPoolExecutor(16) as pool:
            list(pool.map(add_probe, range(added, probes)))
        added = probes
        check_limit(probes)
finally:
    server.kill()
