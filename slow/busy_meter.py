#!/usr/bin/env python3
"""Gives one meter 100 valves that turn every minute of a month, 2,460 short volumes on one date and
then a monthly one. A station's posts mustn't wait for its water to be divided, whether after a new
allowance or after one late report upon another. It takes about 10 minutes."""
import datetime as dt
import itertools
import sys
import time

sys.dont_write_bytecode = True
from by_hand import send_millions
from client import add_block, add_device, call, get, start

MIDNIGHT = dt.datetime(2026, 12, 1, tzinfo=dt.timezone.utc)
rains = itertools.count()


def at(seconds):
    return (MIDNIGHT + dt.timedelta(seconds=seconds)).isoformat()


def send_month():
    add_device("pump", kind="meter")
    for i in range(100):
        add_block(f"block-{i}", "2026-11-30")
        add_device(f"v{i}", kind="valve", block=f"block-{i}", meter="pump", liters_per_hour=6_000)
    turns = (
        {"type": "closed" if minute % 2 else "opened", "at": at((180 + minute) * 60)}
        for minute in range(31 * 1_440)
    )
    send_millions((f"v{i}", turn) for turn in turns for i in range(100))
    ends = [i * 7.5 for i in range(1_440)] + [minute * 60 for minute in range(180, 1_201)]
    volumes = [(*span, 100) for span in zip(ends, ends[1:])]
    volumes.append((ends[-1], ends[-1] + 31 * 86_400, 100_000_000))
    send_millions(
        ("pump", {"type": "volume", "from": at(begin), "to": at(end), "liters": liters})
        for begin, end, liters in volumes
    )


def seconds_for(action):
    began = time.monotonic()
    action()
    return time.monotonic() - began


def post_rain(key, seconds):
    """Posts five times a second, and returns the longest wait."""
    end, waits = time.monotonic() + seconds, []
    while time.monotonic() < end:
        rain = {"type": "rain", "at": at(next(rains) * 60), "mm": 0.1}
        waits.append(seconds_for(lambda: call("POST", "/devices/hill/events", rain, key)))
        time.sleep(0.2)
    print(f"{max(waits):.3f} s for the slowest of {len(waits)} posts")
    return max(waits)


server = start()
try:
    _, key = add_device("hill", kind="station")
    send_month()
    call("PUT", "/devices/pump", {"kind": "meter", "leak_allowance_liters": 1_000}, status=200)
    post_rain(key, 60)
    assert post_rain(key, 30) < 1
    assert seconds_for(lambda: get("/targets")) < 1
    assert get("/meters/pump/flow?from=2026-11-30&to=2027-01-02")["metered_liters"] == 100_246_000

    for valve in range(4):
        call("POST", f"/devices/v{valve}/events", {"type": "closed", "at": at(9 * 86_400 + 30)})
        assert post_rain(key, 15) < 1
    assert not any("stuck" in line for line in open("log.txt"))
finally:
    server.kill()
