#!/usr/bin/env python3
"""Runs the built server on the largest season there can be: a leap year of readings, a minute
apart, from a noisy sensor with spikes and one outage. It's killed before the report is read.
The station then gets as many boards as its owner may have, and its report is read in round figures
too."""
import http.client
import json
import os
import random
import subprocess
import time
import urllib.error
import urllib.request
from concurrent.futures import ThreadPoolExecutor
from datetime import datetime, timedelta, timezone

START = datetime(2023, 9, 1, tzinfo=timezone.utc)
WEEK = 7 * 24 * 60
MINUTES = 366 * 24 * 60
OUTAGE = range(10 * WEEK + 3_000, 10 * WEEK + 3_300)  # In the middle of the eleventh storm.
BATCH = 5_000
BOARDS = 50_000
SENDERS = 16

opener = urllib.request.build_opener(urllib.request.ProxyHandler({}))


def start_server():
    server = subprocess.Popen([os.environ["PROGRAM"]], stdout=subprocess.PIPE)
    assert server.stdout.readline(), "the server didn't start"
    return server


def call(method, path, token=None, body=None):
    headers = {"content-type": "application/json"}
    if token:
        headers["authorization"] = f"Bearer {token}"
    data = None if body is None else json.dumps(body).encode()
    request = urllib.request.Request(os.environ["URL"] + path, data, headers, method=method)
    with opener.open(request, timeout=60) as reply:
        return json.loads(reply.read() or "null")


def stamp(minute):
    return (START + timedelta(minutes=minute)).strftime("%Y-%m-%dT%H:%M:%SZ")


def true_depth(minute):
    """Each week, 300 mm falls in ten hours on the third day, and later settles by 200."""
    week, into = divmod(minute, WEEK)
    fallen = min(max(into - 2_880, 0), 600) // 2
    settled = min(max(into - 3_600, 0), 4_000) // 20
    return 500 + 100 * week + fallen - settled


def reading(minute):
    spike = 700 if minute % 997 == 500 else 0
    return {
        "at": stamp(minute),
        "depth_mm": true_depth(minute) + round(random.gauss(0, 5)) + spike,
        "temperature_c": -6.5,
        "wind": {"speed_kmh": 48.2 if minute // 60 % 2 else 9.0, "from_degrees": 225},
    }


def board(number):
    """One is read every ten minutes, with two weeks' storms on it and 100 mm more."""
    return {"cleared_at": stamp(number * 10), "at": stamp(number * 10 + 2 * WEEK), "snow_mm": 700}


def post_boards(path, token, first):
    """Sends one sender's share on one connection, which is much quicker than `call`."""
    connection = http.client.HTTPConnection(os.environ["URL"].removeprefix("http://"), timeout=60)
    headers = {"content-type": "application/json", "authorization": f"Bearer {token}"}
    for number in range(first, BOARDS, SENDERS):
        connection.request("POST", path, json.dumps(board(number)).encode(), headers)
        reply = connection.getresponse()
        body = reply.read()
        assert reply.status == 201, body
    connection.close()


def last_report(station, key, options=""):
    began = time.monotonic()
    report = call("GET", f"/stations/{station}/report?at={stamp(MINUTES - 1)}{options}", key)
    print(f"the report took {time.monotonic() - began:.2f} s")
    return report


random.seed(1)
server = start_server()
try:
    guide = call("POST", "/join", body={"name": "ann", "password": "a long password"})["token"]
    station = call("POST", "/stations", guide, {"name": "Ridge"})["id"]
    sensor = call("POST", "/keys", guide, {"label": "mast", "role": "station", "station": station})
    client = call("POST", "/keys", guide, {"label": "Bo", "role": "client"})
    for first in range(0, MINUTES, BATCH):
        minutes = range(first, min(first + BATCH, MINUTES))
        readings = [reading(minute) for minute in minutes if minute not in OUTAGE]
        receipt = call("POST", f"/stations/{station}/readings", sensor["key"], {"readings": readings})
        assert receipt["added"] == len(readings), receipt

    server.kill()
    server.wait()
    server = start_server()
    report = last_report(station, client["key"])

    storms = report["storms"]
    assert len(storms) == 52, len(storms)
    assert all(abs(storm["snowfall"]["mm"] - 300) <= 10 for storm in storms), storms
    assert [storm["number"] for storm in storms if not storm["snowfall"]["complete"]] == [11]
    assert abs(report["depth_mm"] - true_depth(MINUTES - 1)) <= 10, report["depth_mm"]
    assert sum(layer["thickness_mm"] for layer in report["layers"]) == report["depth_mm"]
    assert len(report["surfaces"]) == 52
    assert report["last_24h"]["strong_wind"]["hours"]["sw"] == 12

    boards = f"/stations/{station}/boards"
    with ThreadPoolExecutor(SENDERS) as pool:
        list(pool.map(lambda first: post_boards(boards, guide, first), range(SENDERS)))
    try:
        call("POST", boards, guide, board(0))
        raise AssertionError("a board was accepted past the quota")
    except urllib.error.HTTPError as refusal:
        assert b"too many hand measurements and boards" in refusal.read()

    assert call("GET", boards, client["key"])["boards"][0]["snow_mm"] == 700
    boarded = last_report(station, client["key"])
    snowfalls = [storm["snowfall"] for storm in boarded["storms"]]
    assert boarded["boards_waiting"] == 0

    # 25 boards lie end to end, and the season's storms fit on 26.
    assert 25 * 700 <= sum(it["mm"] for it in snowfalls) <= 26 * 700, snowfalls
    assert abs(boarded["depth_mm"] - true_depth(MINUTES - 1)) <= 10, boarded["depth_mm"]
    assert sum(layer["thickness_mm"] for layer in boarded["layers"]) == boarded["depth_mm"]

    for step in (7, 100):
        rounded = last_report(station, client["key"], f"&round_mm={step}")
        assert rounded["depth_mm"] == (2 * boarded["depth_mm"] + step) // (2 * step) * step
        thicknesses = [layer["thickness_mm"] for layer in rounded["layers"]]
        assert sum(thicknesses) == rounded["depth_mm"], thicknesses
        assert len(thicknesses) == len(boarded["layers"])
        for mm, exact in zip(thicknesses, boarded["layers"]):
            assert mm % step == 0 and abs(mm - exact["thickness_mm"]) < step, (mm, exact)

    call("DELETE", f"/stations/{station}", guide)
    server.terminate()
    assert server.wait(timeout=30) == 0, "the server didn't stop cleanly"
finally:
    server.kill()
