#!/usr/bin/env python3
"""Gives the built server the most measurements that one block can have, each with the longest note,
and reads them and the block's account back after a restart."""
import datetime as dt
import sys
from concurrent.futures import ThreadPoolExecutor

sys.dont_write_bytecode = True
from client import AGRONOMIST, add_block, add_device, call, get, restart, start

FIRST_DAY, LAST_DAY = dt.date(2000, 1, 1), dt.date.today() - dt.timedelta(days=2)
DAYS = [str(FIRST_DAY + dt.timedelta(days=i)) for i in range((LAST_DAY - FIRST_DAY).days + 1)]
TENTHS = {day: i % 1_001 for i, day in enumerate(DAYS)}
NOTE = "\x01" * 4_000  # JSON takes six bytes for each of these.


def measure(day):
    measurement = {"percent": TENTHS[day] / 10, "note": NOTE}
    call("PUT", f"/blocks/north/measurements/{day}", measurement, AGRONOMIST)


def check_block():
    listed = get("/blocks/north")["measurements"]
    assert listed == [dict(day=day, percent=TENTHS[day] / 10, note=NOTE, by="alonso") for day in DAYS]
    account = get(f"/blocks/north/account?from={DAYS[-366]}&to={LAST_DAY}")
    closings = [day["closing_liters"] for day in account["days"]]
    assert closings == [TENTHS[day] * 900 for day in DAYS[-366:]]
    total = account["total"]
    assert total["opening_liters"] + total["correction_liters"] == total["closing_liters"], total


server = start()
try:
    add_device("hill", kind="station")
    add_block("north", FIRST_DAY)
    with ThreadPoolExecutor(16) as pool:
        list(pool.map(measure, DAYS))
    server = restart(server)
    check_block()
finally:
    server.kill()
