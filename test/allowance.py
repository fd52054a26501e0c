#!/usr/bin/env python3
"""Gives one meter the most days that it can have, with drippers 8% over their rating on each day
since 2000. An allowance then has to restate them all, even across a kill. VALVES sets how many
valves take turns, and test/estate.py sets an allowance on a meter that has the most."""
import datetime as dt
import os
import sys
import time

sys.dont_write_bytecode = True
from client import add_block, add_device, call, get, restart, send_all, start

VALVES = int(os.environ.get("VALVES", 5))
FIRST_DAY, LAST_DAY = dt.date(2000, 1, 1), dt.date.today() - dt.timedelta(days=2)
DAYS = [FIRST_DAY + dt.timedelta(days=i) for i in range((LAST_DAY - FIRST_DAY).days + 1)]


def send_years():
    add_device("hill", kind="station")
    pump = add_device("pump", kind="meter")
    add_block("north", FIRST_DAY)
    valves = [
        add_device(f"v{i}", kind="valve", block="north", meter="pump", liters_per_hour=6_000)
        for i in range(VALVES)
    ]
    events = []
    for i, day in enumerate(DAYS):
        hours = {"from": f"{day}T06:00:00Z", "to": f"{day}T23:00:00Z"}
        events += [
            (valves[i % VALVES], {"type": "opened", "at": f"{day}T10:00:00Z"}),
            (valves[i % VALVES], {"type": "closed", "at": f"{day}T12:00:00Z"}),
            (pump, {"type": "volume", "liters": 12_960} | hours),
        ]
    send_all(events)


def allow(liters):
    call("PUT", "/devices/pump", {"kind": "meter", "leak_allowance_liters": liters}, status=200)


def check_water(leak):
    for year in (DAYS[:366], DAYS[-366:]):
        period = f"from={year[0]}&to={year[-1]}"
        leaks = [it["liters"] for it in get(f"/leaks?{period}")["possible_leaks"]]
        assert leaks == ([leak] * 366 if leak else []), leaks
        account = get(f"/blocks/north/account?{period}")
        assert [day["irrigation_liters"] for day in account["days"]] == [12_960 - leak] * 366


server = start()
try:
    send_years()
    time.sleep(10)  # The divisions begin to be saved.
    check_water(leak=960)
    allow(1_000_000)
    check_water(leak=0)
    allow(959)
    server = restart(server)
    check_water(leak=960)
finally:
    server.kill()
