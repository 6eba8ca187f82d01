#!/usr/bin/env python3
"""Runs the built server on the largest season there can be: a leap year of readings, a minute
apart, from a noisy sensor with spikes and one outage. It's killed before the report is read."""
import json
import os
import random
import subprocess
import time
import urllib.request
from datetime import datetime, timedelta, timezone

START = datetime(2023, 9, 1, tzinfo=timezone.utc)
WEEK = 7 * 24 * 60
MINUTES = 366 * 24 * 60
OUTAGE = range(10 * WEEK + 3_000, 10 * WEEK + 3_300)  # In the middle of the eleventh storm.
BATCH = 5_000

opener = urllib.request.build_opener(urllib.request.ProxyHandler({}))


def start_server():
    server = subprocess.Popen([os.environ["PROGRAM"]], stdout=subprocess.PIPE)
    assert server.stdout.readline(), "the server didn't start"
    return server


def call(method, path, token=None, body=None):
    headers = {"content-type": "application/json"}
    if token:
        headers["authorization"] = f"Bearer {token}"
    data = None if body is None else json.dumps(body).encode()
    request = urllib.request.Request(os.environ["URL"] + path, data, headers, method=method)
    with opener.open(request, timeout=60) as reply:
        return json.loads(reply.read() or "null")


def stamp(minute):
    return (START + timedelta(minutes=minute)).strftime("%Y-%m-%dT%H:%M:%SZ")


def true_depth(minute):
    """Each week, 300 mm falls in ten hours on the third day, and later settles by 200."""
    week, into = divmod(minute, WEEK)
    fallen = min(max(into - 2_880, 0), 600) // 2
    settled = min(max(into - 3_600, 0), 4_000) // 20
    return 500 + 100 * week + fallen - settled


def reading(minute):
    spike = 700 if minute % 997 == 500 else 0
    return {
        "at": stamp(minute),
        "depth_mm": true_depth(minute) + round(random.gauss(0, 5)) + spike,
        "temperature_c": -6.5,
        "wind": {"speed_kmh": 48.2 if minute // 60 % 2 else 9.0, "from_degrees": 225},
    }


random.seed(1)
server = start_server()
try:
    guide = call("POST", "/join", body={"name": "ann", "password": "a long password"})["token"]
    station = call("POST", "/stations", guide, {"name": "Ridge"})["id"]
    sensor = call("POST", "/keys", guide, {"label": "mast", "role": "station", "station": station})
    client = call("POST", "/keys", guide, {"label": "Bo", "role": "client"})
    for first in range(0, MINUTES, BATCH):
        minutes = range(first, min(first + BATCH, MINUTES))
        readings = [reading(minute) for minute in minutes if minute not in OUTAGE]
        receipt = call("POST", f"/stations/{station}/readings", sensor["key"], {"readings": readings})
        assert receipt["added"] == len(readings), receipt

    server.kill()
    server.wait()
    server = start_server()
    began = time.monotonic()
    report = call("GET", f"/stations/{station}/report?at={stamp(MINUTES - 1)}", client["key"])
    print(f"the report took {time.monotonic() - began:.2f} s")

    storms = report["storms"]
    assert len(storms) == 52, len(storms)
    assert all(abs(storm["snowfall"]["mm"] - 300) <= 10 for storm in storms), storms
    assert [storm["number"] for storm in storms if not storm["snowfall"]["complete"]] == [11]
    assert abs(report["depth_mm"] - true_depth(MINUTES - 1)) <= 10, report["depth_mm"]
    assert sum(layer["thickness_mm"] for layer in report["layers"]) == report["depth_mm"]
    assert len(report["surfaces"]) == 52
    assert report["last_24h"]["strong_wind"]["hours"]["sw"] == 12

    call("DELETE", f"/stations/{station}", guide)
    server.terminate()
    assert server.wait(timeout=30) == 0, "the server didn't stop cleanly"
finally:
    server.kill()
