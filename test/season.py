#!/usr/bin/env python3
"""Sends the built server a season of events from several devices at once, kills it, and checks the
accounts that it gives afterward. DAYS sets the season's length."""
import datetime as dt
import os
import sys

sys.dont_write_bytecode = True
from client import add_block, add_device, get, restart, send_all, start

DAYS = int(os.environ.get("DAYS", 120))
BLOCKS = [f"block-{i}" for i in range(10)]
FIRST_DAY = dt.date.today() - dt.timedelta(days=DAYS + 3)


def at(day, minutes):
    """A time from 04:00 UTC, which is midnight or 01:00 in Chile."""
    start = dt.datetime.combine(FIRST_DAY, dt.time(4), dt.timezone.utc)
    return (start + dt.timedelta(days=day, minutes=minutes)).isoformat()


def volume(day, start, end, liters):
    return {"type": "volume", "from": at(day, start), "to": at(day, end), "liters": liters}


def send_season():
    """Each block is watered for an hour a day, and the pipe drips 2 liters each quarter hour."""
    hill, pump = add_device("hill", kind="station"), add_device("pump", kind="meter")
    events, late = [], []
    for day in range(DAYS):
        date = str(FIRST_DAY + dt.timedelta(days=day))
        events.append((hill, {"type": "evaporation", "day": date, "mm": 5.5}))
        events.append((hill, {"type": "rain", "at": at(day, 600), "mm": 0.2}))
        for quarter in range(96):
            liters = 5_000 if quarter < 4 * len(BLOCKS) else 2
            events.append((pump, volume(day, quarter * 15, quarter * 15 + 15, liters)))
    for hour, block in enumerate(BLOCKS):
        add_block(block, FIRST_DAY)
        valve = add_device(
            f"{block}-valve", kind="valve", block=block, meter="pump", liters_per_hour=20_000
        )
        probe = add_device(f"{block}-probe", kind="probe", block=block)
        for day in range(DAYS):
            events.append((probe, {"type": "moisture", "at": at(day, 900), "percent": 250}))
            late.append((valve, {"type": "opened", "at": at(day, hour * 60)}))
            late.append((valve, {"type": "closed", "at": at(day, hour * 60 + 60)}))
    send_all(events)
    send_all(reversed(late))


def check_season():
    days = min(DAYS, 366)
    period = f"from={FIRST_DAY + dt.timedelta(DAYS - days)}&to={FIRST_DAY + dt.timedelta(DAYS - 1)}"
    account = get(f"/blocks/block-3/account?{period}")
    assert account["total"]["irrigation_liters"] == days * 20_000, account["total"]
    assert account["total"]["rain_liters"] == days * 2_000, account["total"]
    level = account["total"]["opening_liters"]
    for day in account["days"]:
        assert day["opening_liters"] == level
        level = max(level + 22_000 - 27_500, 0)
        assert day["closing_liters"] == level, day
    flow = get(f"/meters/pump/flow?{period}")
    assert flow["credited_liters"] == days * 20_000 * len(BLOCKS), flow["credited_liters"]
    leaks = get(f"/leaks?{period}")["possible_leaks"]
    assert sum(leak["liters"] for leak in leaks) == flow["possible_leak_liters"] >= days * 100
    assert len(get(f"/targets?{period}")["blocks"]) == len(BLOCKS)
    assert get(f"/disagreements?{period}")["unreviewed"] == days * len(BLOCKS)


server = start()
try:
    send_season()
    check_season()
    server = restart(server)
    check_season()
    server.terminate()
    assert server.wait(30) == 0
finally:
    server.kill()
