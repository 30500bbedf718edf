#!/usr/bin/env python3
"""Fills the built server with a year of weekly cleanings on 200 blocks, and checks its answers."""
import datetime
import http.cookiejar
import json
import os
import subprocess
import tempfile
import time
import urllib.request
import uuid
from concurrent.futures import ThreadPoolExecutor

BLOCKS, WEEKS = 200, 52
URL = os.environ["URL"].rstrip("/")
EMAIL, PASSWORD = "lea@example.com", "a-long-test-password"
browser = urllib.request.build_opener(
    urllib.request.ProxyHandler({}), urllib.request.HTTPCookieProcessor(http.cookiejar.CookieJar())
)


def call(export, **arguments):
    headers = {"content-type": "application/json", "origin": URL, "idempotency-key": uuid.uuid4().hex}
    request = urllib.request.Request(f"{URL}/_calls/{export}", json.dumps(arguments).encode(), headers)
    with browser.open(request, timeout=30) as reply:
        return json.load(reply)


def timed(export, **arguments):
    began = time.monotonic()
    answer = call(export, **arguments)
    print(f"{export} took {1000 * (time.monotonic() - began):.0f} ms")
    return answer


def wait_for_server():
    for _ in range(300):
        try:
            return browser.open(f"{URL}/healthz", timeout=5).close()
        except OSError:
            time.sleep(0.1)
    raise SystemExit("The server didn't start.")


def fill_neighborhood():
    """Block number n gathers n pieces a day."""
    place = call("neighborhoods/start", settings={"name": "Downtown", "zone": "UTC"})
    call("blocks/add", id=place, names="\n".join(f"Block {n}" for n in range(BLOCKS)))
    block_ids = [block["id"] for block in call("blocks/list", id=place)]
    today = datetime.date.fromisoformat(call("neighborhoods/today", id=place))

    def clean_weekly(n):
        for week in range(1, WEEKS + 1):
            date = str(today - datetime.timedelta(weeks=week))
            pickup = dict(block_id=block_ids[n], date=date, pieces=7 * n, outcome="full", note="")
            call("reports/add", id=place, pickup=pickup)

    with ThreadPoolExecutor(8) as pool:
        list(pool.map(clean_weekly, range(BLOCKS)))
    return place, block_ids


def check_answers(place, block_ids):
    readings = [block["reading"] for block in timed("litter/overview", id=place)["blocks"]]
    days = readings[0]["today"] - readings[0]["cleaned_on"]
    assert [reading["lying"] for reading in readings] == [n * days for n in range(BLOCKS)]
    assert len(timed("litter/record", id=place, block_id=block_ids[1])["stretches"]) == WEEKS - 1
    assert timed("crew/list", id=place)["total"]["pickups"] == BLOCKS * WEEKS
    found = timed("report_log/page", id=place, block_id=None, query={"search": "block 199"})
    assert found["total"] == WEEKS


with tempfile.TemporaryDirectory() as folder:
    settings = dict(os.environ, DATA=f"{folder}/data", ADMIN_EMAIL=EMAIL, ADMIN_PASSWORD=PASSWORD)
    server = subprocess.Popen([os.environ["PROGRAM"]], env=settings, stderr=subprocess.DEVNULL)
    try:
        wait_for_server()
        call("account/sign_in", email=EMAIL, password=PASSWORD)
        check_answers(*fill_neighborhood())
    finally:
        server.terminate()
        server.wait()
