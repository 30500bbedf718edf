#!/usr/bin/env python3
"""Takes one account to its 20,000 reports on the built server."""
import itertools
from concurrent.futures import ThreadPoolExecutor

from built_server import call, new_account, refusal, signed_in_to_new_server

LIMIT = "20,000 reports"
pieces = itertools.count(1)


def new_neighborhood(volunteers):
    place = call("neighborhoods/start", settings={"name": "Downtown", "zone": "UTC"})
    call("blocks/add", id=place, names="Oak St")
    for person in volunteers:
        call("crew/join", by=person, id=place, code=call("crew/list", id=place)["invitation_code"])
    return place, call("blocks/list", id=place)[0]["id"]


def pickup(block):
    return dict(block_id=block, date="2020-01-01", pieces=next(pieces), outcome="full", note="")


def report_at_once(person, neighborhoods):
    """Returns how many of the reports were saved. The rest have to be refused for the limit."""
    def report(where):
        return refusal("reports/add", by=person, id=where[0], pickup=pickup(where[1]))

    with ThreadPoolExecutor(8) as pool:
        refusals = list(pool.map(report, neighborhoods))
    assert all(LIMIT in it for it in refusals if it), set(refusals)
    return refusals.count("")


with signed_in_to_new_server():
    ann, bo = new_account("Ann"), new_account("Bo")
    here, there = new_neighborhood([ann, bo]), new_neighborhood([ann, bo])
    place, block = here
    first, corrected = pickup(block), pickup(block)
    first_id = call("reports/add", by=ann, id=place, pickup=first)
    assert report_at_once(ann, [here] * 14_999 + [there] * 5_000) == 19_999

    assert report_at_once(ann, [here, there]) == 0, "an account went past its limit"
    assert report_at_once(bo, [here, there]) == 2
    call("reports/update", by=ann, id=place, report_id=first_id, change=dict(was=first, now=corrected))
    call("reports/delete", by=ann, id=place, report_id=first_id, seen=corrected)
    assert report_at_once(ann, [here, there] * 4) == 1
