#!/usr/bin/env python3
"""Gives the built server the most valves on each meter that it allows, and three years of their
water. Each report on the whole vineyard then has to come within a request's time. METERS sets how
many meters there are, and slow/estate.sh runs this with the most blocks."""
import datetime as dt
import os
import sys
import time
from concurrent.futures import ThreadPoolExecutor
from pathlib import Path

sys.dont_write_bytecode = True
from client import AGRONOMIST, add_block, add_device, call, connections, get, send_all, start

METERS, VALVES, DAYS = int(os.environ.get("METERS", 2)), 100, 1_095
FIRST_DAY = dt.date.today() - dt.timedelta(days=DAYS + 2)
LAST_DAY = FIRST_DAY + dt.timedelta(days=DAYS - 1)
PLACES = [(meter, valve) for valve in range(VALVES) for meter in range(METERS)]


def block_at(meter, valve):
    """In order of their ids, the blocks go round all of the meters."""
    return f"block-{valve}-{meter}"


def rated_flow(meter, valve):
    return 1_000 + meter * VALVES + valve


def lay_out(place):
    """Adds a block whose valve is always open, and returns its devices' events."""
    block, meter = block_at(*place), f"pump-{place[0]}"
    add_block(block, FIRST_DAY)
    valve = add_device(
        f"{block}-valve", kind="valve", block=block, meter=meter, liters_per_hour=rated_flow(*place)
    )
    probe = add_device(f"{block}-probe", kind="probe", block=block)
    return [
        (valve, {"type": "opened", "at": f"{FIRST_DAY}T12:00:00Z"}),
        (probe, {"type": "moisture", "at": f"{LAST_DAY}T12:00:00Z", "percent": 250}),
    ]


def send_years():
    """Each pump runs for an hour a day, at its valves' rated flows. Its meter reports the other
    hours only around the last day, so all of the earlier days are unmetered."""
    hill = add_device("hill", kind="station")
    pumps = [add_device(f"pump-{meter}", kind="meter") for meter in range(METERS)]
    with ThreadPoolExecutor(16) as pool:
        events = [event for found in pool.map(lay_out, PLACES) for event in found]
    for day in (FIRST_DAY + dt.timedelta(days=number) for number in range(DAYS)):
        events.append((hill, {"type": "evaporation", "day": str(day), "mm": 5.5}))
        for meter, pump in enumerate(pumps):
            liters = sum(rated_flow(meter, valve) for valve in range(VALVES))
            hour = {"from": f"{day}T12:00:00Z", "to": f"{day}T13:00:00Z"}
            events.append((pump, {"type": "volume", "liters": liters} | hour))
    for day in (LAST_DAY - dt.timedelta(days=1), LAST_DAY):
        idle = {"from": f"{day}T13:00:00Z", "to": f"{day + dt.timedelta(days=1)}T12:00:00Z"}
        events += [(pump, {"type": "volume", "liters": 0} | idle) for pump in pumps]
    send_all(events)


def last_write():
    try:
        return max(path.stat().st_mtime_ns for path in Path("data").iterdir())
    except FileNotFoundError:  # The server has just replaced a file.
        return time.time_ns()


def wait_for_divisions():
    """With 20 meters, 21,900 batches are pending at once, and saving them takes about as long as a
    request may. The server begins within 10 seconds, and is done when it stops writing."""
    time.sleep(10)
    connections.__dict__.clear()  # An idle one may be closed meanwhile.
    for _ in range(60):
        written = last_write()
        time.sleep(3)
        if last_write() == written:
            return
    raise AssertionError("the server is still saving divisions")


def check_reports(liters_of_block):
    blocks = get(f"/targets?to={LAST_DAY}")["blocks"]
    watered = {it["block"]: it["last_complete_day"]["irrigation_liters"] for it in blocks}
    assert watered == liters_of_block
    unmetered = {it["block"]: it["days_without_metering"] for it in blocks}
    assert unmetered == {block: DAYS - 1 if liters else 0 for block, liters in watered.items()}
    assert get("/disagreements")["unreviewed"] == len(PLACES)
    assert get("/leaks")["possible_leaks"] == []


def calibrate(block):
    """Gives the soil a mark, and measures the last day but one."""
    soil = {"capacity_liters": 900_000, "stress_below_percent": 60}
    call("PUT", f"/blocks/{block}/soils/{FIRST_DAY}", soil, AGRONOMIST, status=200)
    day = LAST_DAY - dt.timedelta(days=1)
    call("PUT", f"/blocks/{block}/measurements/{day}", {"percent": 30}, AGRONOMIST)


def check_calibration(liters_of_block):
    """Every other block is calibrated. The rest stay in doubt, and their vines drink them dry."""
    calibrated = set(list(liters_of_block)[::2])
    with ThreadPoolExecutor(16) as pool:
        list(pool.map(calibrate, calibrated))
    for it in get(f"/targets?to={LAST_DAY}")["blocks"]:
        liters, is_calibrated = liters_of_block[it["block"]], it["block"] in calibrated
        used = 27_500 * (270_000 + liters) // 540_000 if is_calibrated else liters
        assert it["last_complete_day"]["use_liters"] == used, it
        assert it["doubtful_days"] == (0 if is_calibrated else 1), it


server = start()
try:
    send_years()
    if METERS > 2:
        wait_for_divisions()
    liters_of_block = {block_at(*place): rated_flow(*place) for place in PLACES}
    check_reports(liters_of_block)
    check_calibration(liters_of_block)

    # An allowance has all of its meter's batches divided again, and here it covers nothing.
    call("PUT", "/devices/pump-1", dict(kind="meter", leak_allowance_liters=1_000_000), status=200)
    check_reports(liters_of_block)

    # This correction leaves all of one meter's batches pending.
    wrong, right = block_at(0, 0), block_at(1, 0)
    valve = dict(kind="valve", block=right, meter="pump-0", liters_per_hour=rated_flow(0, 0))
    call("PUT", f"/devices/{wrong}-valve", valve, status=200)
    check_reports(liters_of_block | {wrong: 0, right: rated_flow(0, 0) + rated_flow(1, 0)})
finally:
    server.kill()
