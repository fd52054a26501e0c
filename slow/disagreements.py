#!/usr/bin/env python3
"""Gives 2,000 blocks four probes each and a year of readings, half of which disagree. A year's report
is refused at once, and the longest that's allowed is whole. It takes about 5 minutes."""
import datetime as dt
import sys
import time

sys.dont_write_bytecode = True
from by_hand import send_millions
from client import AGRONOMIST, add_device, call, get, start

DAYS = [dt.date(2026, 1, 1) + dt.timedelta(days=i) for i in range(365)]
BLOCKS = [f"block-{i}".ljust(64, "x") for i in range(2_000)]
PROBES = [f"probe-{i}".ljust(64, "x") for i in range(8_000)]


def put_block(name, opening_percent, status):
    block = dict(name="Carmenere", area_m2=10_000, station="hill", crop_factor=0.5)
    block |= dict(first_day="2026-01-01", opening_percent=opening_percent)
    call("PUT", f"/blocks/{name}", block, status=status)


def send_year():
    add_device("hill", kind="station")
    for i, block in enumerate(BLOCKS):
        put_block(block, 100 if i % 2 else 45, status=201)
        call("PUT", f"/blocks/{block}/soils/2026-01-01", {"capacity_liters": 1_000_000}, AGRONOMIST)
    for i, probe in enumerate(PROBES):
        call("PUT", f"/devices/{probe}", {"kind": "probe", "block": BLOCKS[i // 4]})
    for day in DAYS:
        call("POST", "/devices/hill/events", {"type": "evaporation", "day": str(day), "mm": 4})
        call("POST", "/devices/hill/events", {"type": "rain", "at": f"{day}T15:00:00Z", "mm": 2})
    send_millions(
        (probe, {"type": "moisture", "at": f"{day}T12:00:00-03:00", "percent": 45})
        for day in DAYS
        for probe in PROBES
    )


def check_longest(count):
    report = get("/disagreements?from=2026-01-01&to=2026-04-03")
    assert report["unreviewed"] == len(report["disagreements"]) == count


server = start()
try:
    send_year()
    for last in ("2026-12-31", "2026-04-04"):
        began = time.monotonic()
        refusal = call("GET", f"/disagreements?from=2026-01-01&to={last}", status=400)
        assert " 93 days" in refusal["message"] and time.monotonic() - began < 1, refusal
    check_longest(372_000)
    for block in BLOCKS:
        put_block(block, 100, status=200)
    check_longest(744_000)
finally:
    server.kill()
