#!/usr/bin/env python3
"""Checks that a request which is cheap to send can't keep the built server busy."""
import datetime
import time
import urllib.error
from concurrent.futures import ThreadPoolExecutor

from built_server import call, signed_in_to_new_server

DAYS = 9_000


def status_and_seconds(export, arguments):
    began, status = time.monotonic(), 200
    try:
        call(export, **arguments)
    except urllib.error.HTTPError as refusal:
        status = refusal.code
    return status, time.monotonic() - began


def new_block():
    place = call("neighborhoods/start", settings={"name": "Downtown", "zone": "UTC"})
    call("blocks/add", id=place, names="Oak St")
    return place, call("blocks/list", id=place)[0]["id"]


def check_long_search():
    place, _ = new_block()
    query = {"search": " ".join(f"w{n}" for n in range(100_000))}
    status, seconds = status_and_seconds("report_log/page", dict(id=place, block_id=None, query=query))
    assert status == 400 and seconds < 3, f"a long search got {status} after {seconds:.0f} s"


def valid_calls():
    """One for each export that takes any text but an id."""
    place, block = new_block()
    settings, details = dict(name="Downtown", zone="UTC"), dict(name="Oak St", note="")
    pickup = dict(block_id=block, date="2020-01-01", pieces=1, outcome="full", note="")
    report = call("reports/add", id=place, pickup=pickup)
    new_bin = dict(label="New bin", date="2020-01-01")
    change = call("street_changes/add", id=place, block_id=block, details=new_bin)
    code = call("crew/list", id=place)["invitation_code"]
    call("blocks/add", id=place, names="Elm St\nElm Street")
    kept, double = call("blocks/list", id=place)[1:]
    return {
        "neighborhoods/start": dict(settings=settings),
        "neighborhoods/update": dict(id=place, change=dict(was=settings, now=settings)),
        "crew/welcome": dict(id=place, code=code),
        "crew/join": dict(id=place, code=code),
        "blocks/add": dict(id=place, names="Ash St"),
        "blocks/update": dict(id=place, block_id=block, change=dict(was=details, now=details)),
        "merging/merge": dict(id=place, double=double, kept=kept),
        "reports/add": dict(id=place, pickup=pickup, may_repeat=True),
        "reports/update": dict(id=place, report_id=report, change=dict(was=pickup, now=pickup)),
        "street_changes/add": dict(id=place, block_id=block, details=dict(new_bin, date="2020-01-02")),
        "street_changes/update": dict(id=place, block_id=block, change_id=change, change=dict(was=new_bin, now=new_bin)),
        "street_changes/delete": dict(id=place, block_id=block, change_id=change, seen=new_bin),
        "report_log/page": dict(id=place, block_id=block, query=dict(search="", filter="", sort="")),
    }


def with_each_text_as(text, arguments):
    for name, value in arguments.items():
        if isinstance(value, str):
            yield name, {**arguments, name: text}
        elif isinstance(value, dict):
            for path, changed in with_each_text_as(text, value):
                yield f"{name}.{path}", {**arguments, name: changed}


def check_every_long_text():
    # Its parts are all different, whether it's split at spaces, commas or line ends.
    long_text = "".join(f"w{n}:a, \n" for n in range(100_000))
    faults = []
    for export, valid in valid_calls().items():
        call(export, **valid)
        for path, arguments in with_each_text_as(long_text, valid):
            status, seconds = status_and_seconds(export, arguments)
            if status >= 500 or seconds >= 3:
                faults.append(f"{export} with a long {path} got {status} after {seconds:.0f} s")
    assert not faults, faults


def least_seconds(export, **arguments):
    tries = [status_and_seconds(export, arguments) for _ in range(5)]
    assert all(status == 200 for status, _ in tries)
    return min(seconds for _, seconds in tries)


def check_long_history():
    """A block's figures should cost about as much as adding up its reports does."""
    place, block = new_block()

    def report(day, outcome="partial"):
        date = str(datetime.date(2000, 1, 1) + datetime.timedelta(day))
        pickup = dict(block_id=block, date=date, pieces=1, outcome=outcome, note="")
        call("reports/add", id=place, pickup=pickup, may_repeat=True)

    with ThreadPoolExecutor(8) as pool:
        list(pool.map(report, range(DAYS)))
    for year in range(2001, 2021):
        call("street_changes/add", id=place, block_id=block, details=dict(label="New bin", date=f"{year}-01-01"))

    # The partial pickups come before any full cleaning, after one, after two, and then between two.
    # At last, a third of the days have a full cleaning.
    faults = []
    for cleanings in [[], [0], [1], [DAYS], range(3, DAYS, 3)]:
        with ThreadPoolExecutor(8) as pool:
            list(pool.map(lambda day: report(day, "full"), cleanings))
        for export, arguments in [("litter/overview", {}), ("litter/record", {"block_id": block})]:
            times = least_seconds(export, id=place, **arguments) / least_seconds("crew/list", id=place)
            print(f"{export} took {times:.0f} times as long, with full cleanings on {cleanings}")
            if times >= 20:
                faults.append((export, cleanings))
    assert not faults, faults


with signed_in_to_new_server():
    check_long_search()
    check_every_long_text()
    check_long_history()
