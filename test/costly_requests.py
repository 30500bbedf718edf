#!/usr/bin/env python3
"""Checks that a request which is cheap to send can't keep the built server busy."""
import time
import urllib.error

from built_server import call, signed_in_to_new_server


def status_and_seconds(export, arguments):
    began, status = time.monotonic(), 200
    try:
        call(export, **arguments)
    except urllib.error.HTTPError as refusal:
        status = refusal.code
    return status, time.monotonic() - began


def new_block():
    place = call("neighborhoods/start", settings={"name": "Downtown", "zone": "UTC"})
    call("blocks/add", id=place, names="Oak St")
    return place, call("blocks/list", id=place)[0]["id"]


def check_long_search():
    place, _ = new_block()
    query = {"search": " ".join(f"w{n}" for n in range(100_000))}
    status, seconds = status_and_seconds("report_log/page", dict(id=place, block_id=None, query=query))
    assert status == 400 and seconds < 3, f"a long search got {status} after {seconds:.0f} s"


with signed_in_to_new_server():
    check_long_search()
