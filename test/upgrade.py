#!/usr/bin/env python3
"""Starts the built server on data that an earlier build saved, and checks that it follows today's
rules. version-1.tar.gz has README.md's example, with 6.4 mm of evaporation on 4 and 5 January, v1
open from 06:00 to 08:00 on the 4th, no volumes, and the rain below. The station "river" serves the
block "south", which has 1 m² and begins with 2000. version-2.tar.gz has the example with no events
but 6.4 mm of evaporation on the 4th and 999.9 on the 5th."""
import shutil
import subprocess
import sys
from pathlib import Path

sys.dont_write_bytecode = True
from client import AGRONOMIST, call, get, kill, restart, start

# Each report's station, time in Chile and millimeters, and the day that it should count on.
RAIN = [
    ("hill", "2027-01-05T00:00:00", 12, "2027-01-04"),
    ("hill", "2027-01-05T00:00:01", 1, "2027-01-05"),
    ("river", "2000-01-01T00:00:00", 7, "2000-01-01"),  # There's no earlier day.
    ("river", "2000-01-03T00:00:00", 1_500, "2000-01-02"),
    ("river", "2000-01-04T12:00:00", 2_000, "2000-01-04"),
    ("river", "2000-01-05T00:00:00", 2_000, "2000-01-04"),  # That's over a day's quota.
    ("river", "2000-01-06T00:00:00", 2_000, "2000-01-05"),
    ("river", "2026-09-06T01:00:00", 2, "2026-09-05"),
]
PERIODS = [
    ("hill", "north", 10_000, "from=2027-01-04&to=2027-01-05"),
    ("river", "south", 1, "from=2000-01-01&to=2000-01-07"),
    ("river", "south", 1, "from=2026-09-05&to=2026-09-06"),
]


def check_rain(reports):
    for station, block, area, period in PERIODS:
        for day in get(f"/blocks/{block}/account?{period}")["days"]:
            expected = [mm for id, _, mm, on in reports if (id, on) == (station, day["day"])]
            assert day["rain_liters"] == sum(expected) * area, day
            events = call("GET", f"/devices/{station}/events?day={day['day']}", status=200)["events"]
            assert [event["mm"] for event in events if event["type"] == "rain"] == expected, events


def check_metering():
    account = get("/blocks/north/account?from=2027-01-04&to=2027-01-05")
    assert account["days_without_metering"] == ["2027-01-04"], account
    assert account["days"][0]["standing"] == "incomplete", account


def check_calibration():
    """A stored soil has no mark, so the vines use their full demand, until a measurement."""
    north = get("/blocks/north")
    assert north["soils"][0]["stress_below_percent"] == 0 and north["measurements"] == [], north
    path = "/blocks/north/account?from=2027-01-04&to=2027-01-05"
    assert [day["closing_liters"] for day in get(path)["days"]] == [538_000, 516_000]
    call("PUT", "/blocks/north/measurements/2027-01-04", {"percent": 10}, AGRONOMIST)
    assert [day["closing_liters"] for day in get(path)["days"]] == [100_000, 78_000]


def check_allowance():
    devices = {it["id"]: it["device"] for it in get("/devices")["devices"]}
    assert devices["pump"] == {"kind": "meter", "leak_allowance_liters": 0}, devices


def check_false_weather():
    path = "/blocks/north/account?from=2027-01-05&to=2027-01-05"
    event = {"type": "evaporation", "day": "2027-01-05", "mm": 999.9}
    call("POST", "/devices/hill/events", event, status=400)
    call("POST", "/devices/hill/events", event | {"mm": 6.4}, status=409)
    assert get("/devices/hill/events?day=2027-01-05")["events"] == [event]
    assert get(path)["total"]["closing_liters"] == 0
    call("POST", "/devices/hill/withdrawals", event, status=204)
    call("POST", "/devices/hill/events", event | {"mm": 6.4})
    assert get(path)["total"]["closing_liters"] == 386_000


def start_on(archive):
    shutil.rmtree("data", ignore_errors=True)
    subprocess.run(["tar", "-xzf", Path(__file__).with_name(archive)], check=True)
    return start()


server = start_on("version-1.tar.gz")
try:
    check_rain(RAIN)
    check_metering()
    check_calibration()
    check_allowance()
    server = restart(server)
    check_metering()
    for done, (station, at, mm, _) in enumerate(RAIN):
        check_rain(RAIN[done:])
        event = {"type": "rain", "at": f"{at}-03:00", "mm": mm}
        call("POST", f"/devices/{station}/withdrawals", event, status=204)
    check_rain([])
    kill(server)
    server = start_on("version-2.tar.gz")
    check_false_weather()
finally:
    server.kill()
