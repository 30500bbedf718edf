#!/usr/bin/env python3
"""Fills the built server with a year of weekly cleanings on 200 blocks, and checks its answers."""
import datetime
from concurrent.futures import ThreadPoolExecutor

from built_server import call, signed_in_to_new_server, timed

BLOCKS, WEEKS = 200, 52


def fill_neighborhood():
    """Block number n gathers n pieces a day."""
    place = call("neighborhoods/start", settings={"name": "Downtown", "zone": "UTC"})
    call("blocks/add", id=place, names="\n".join(f"Block {n}" for n in range(BLOCKS)))
    block_ids = [block["id"] for block in call("blocks/list", id=place)]
    today = datetime.date.fromisoformat(call("neighborhoods/today", id=place))

    def clean_weekly(n):
        for week in range(1, WEEKS + 1):
            date = str(today - datetime.timedelta(weeks=week))
            pickup = dict(block_id=block_ids[n], date=date, pieces=7 * n, outcome="full", note="")
            call("reports/add", id=place, pickup=pickup)

    with ThreadPoolExecutor(8) as pool:
        list(pool.map(clean_weekly, range(BLOCKS)))
    return place, block_ids


def check_answers(place, block_ids):
    readings = [block["reading"] for block in timed("litter/overview", id=place)["blocks"]]
    days = readings[0]["today"] - readings[0]["cleaned_on"]
    assert [reading["lying"] for reading in readings] == [n * days for n in range(BLOCKS)]
    assert len(timed("litter/record", id=place, block_id=block_ids[1])["stretches"]) == WEEKS - 1
    assert timed("crew/list", id=place)["total"]["pickups"] == BLOCKS * WEEKS
    found = timed("report_log/page", id=place, block_id=None, query={"search": "block 199"})
    assert found["total"] == WEEKS


with signed_in_to_new_server():
    check_answers(*fill_neighborhood())
