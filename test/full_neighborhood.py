#!/usr/bin/env python3
"""Fills a neighborhood to its limits with the longest texts, and checks that its screens work."""
import csv
import datetime
import io
import multiprocessing

from built_server import URL, browser, call, new_account, refusal, signed_in_to_new_server, timed

BLOCKS, REPORTS, CHANGES = 500, 50_000, 20
DOUBLED = 20_000  # of the reports are made under the block's other name
CUP = "\N{CUP WITH STRAW}"  # No character takes more bytes.
NOTE, LABEL = CUP * 300, CUP * 80


def volunteer(name):
    person = new_account(name.rjust(100, CUP))
    call("crew/join", by=person, id=place, code=call("crew/list", id=place)["invitation_code"])
    return person


def pickup(n):
    """One block ends up with all of the reports, which is the most that its screen can have to read."""
    date = datetime.date(2000, 1, 1) + datetime.timedelta(n % 9_000)
    return dict(block_id=double if n < DOUBLED else block, date=str(date), pieces=n + 1, outcome="full", note=NOTE)


def report(n):
    return refusal("reports/add", by=crew[n % 3], id=place, pickup=pickup(n))


def fill_with_reports():
    # Several arrive at once for the last places.
    with multiprocessing.get_context("fork").Pool(8) as pool:
        refusals = [it for it in pool.map(report, range(REPORTS + 8), chunksize=1) if it]
    assert len(refusals) == 8 and all("50,000 reports" in it for it in refusals), refusals[:9]


def merge(double_id, kept_id, moving):
    listed = {it["id"]: it for it in call("blocks/list", id=place)}
    crew_before = call("crew/list", id=place)
    assert timed("merging/preview", id=place, double_id=double_id, kept_id=kept_id)["reports"] == moving
    timed("merging/merge", id=place, double=listed[double_id], kept=listed[kept_id])
    assert call("crew/list", id=place) == crew_before
    assert call("report_log/page", id=place, block_id=kept_id, query={})["total"] == REPORTS


def check_merge_makes_room():
    merge(double, block, DOUBLED)
    call("blocks/add", id=place, names="1".rjust(80, CUP))
    assert "500 blocks" in refusal("blocks/add", id=place, names="One too many")


def record_change(block_id, n):
    details = dict(label=LABEL, date=f"{2001 + n}-01-01")
    return refusal("street_changes/add", id=place, block_id=block_id, details=details)


def fill_with_street_changes():
    # Two arrive at once for each block's last place.
    wanted = [(it["id"], n) for it in call("blocks/list", id=place) for n in range(CHANGES + 1)]
    with multiprocessing.get_context("fork").Pool(8) as pool:
        refusals = [it for it in pool.starmap(record_change, wanted, chunksize=1) if it]
    assert len(refusals) == BLOCKS and all("20 street changes" in it for it in refusals), refusals[:9]


def spreadsheet(name):
    with browser.open(f"{URL}/downloads/{place}/{name}.csv", timeout=30) as sheet:
        yield from csv.reader(io.TextIOWrapper(sheet, "utf-8-sig"))


def check_street_changes():
    last_page = timed("change_log/page", id=place, number=100, size=100)
    assert (last_page["total"], len(last_page["rows"])) == (BLOCKS * CHANGES, 100)
    results = [row[10] for row in spreadsheet("street-changes") if row[3] == LABEL]
    assert len(results) == BLOCKS * CHANGES
    assert results.count("Not enough cleanings") == (BLOCKS - 1) * CHANGES


def check_screens():
    overview = timed("litter/overview", id=place)
    assert [len(it["reading"]["changes"]) for it in overview["blocks"]] == [CHANGES] * BLOCKS
    record = timed("litter/record", id=place, block_id=block)
    assert (len(record["stretches"]), len(record["changes"])) == (8_999, CHANGES)
    assert timed("crew/list", id=place)["total"]["pickups"] == REPORTS
    for block_id in [None, block]:
        for query in [{}, {"sort": "block"}, {"sort": "author"}, {"sort": "pieces"}, {"search": NOTE}]:
            assert timed("report_log/page", id=place, block_id=block_id, query=query)["total"] == REPORTS

    assert sum(row[5] == NOTE for row in spreadsheet("reports")) == REPORTS


def check_limit():
    newcomer = volunteer("Di")
    assert "50,000 reports" in refusal("reports/add", by=newcomer, id=place, pickup=pickup(60_000))

    entry = call("report_log/page", id=place, block_id=None, query={})["rows"][0]
    corrected = pickup(60_001)
    call("reports/update", id=place, report_id=entry["id"], change=dict(was=entry["pickup"], now=corrected))
    call("reports/delete", id=place, report_id=entry["id"], seen=corrected)
    call("reports/add", by=newcomer, id=place, pickup=pickup(60_000))
    assert "50,000 reports" in refusal("reports/add", by=newcomer, id=place, pickup=pickup(60_002))


def check_largest_merge():
    """It moves every report, and as many street changes as a block can have."""
    kept = call("blocks/list", id=place)[-1]["id"]
    for it in call("litter/record", id=place, block_id=kept)["changes"]:
        call("street_changes/delete", id=place, block_id=kept, change_id=it["id"], seen=it["details"])
    merge(block, kept, REPORTS)
    assert len(call("litter/record", id=place, block_id=kept)["changes"]) == CHANGES

    # This fills the neighborhood again.
    call("blocks/add", id=place, names="0".rjust(80, CUP))
    added = call("blocks/list", id=place)[-1]["id"]
    assert not any(record_change(added, n) for n in range(CHANGES))


def check_clearing_out():
    for person in call("crew/list", id=place)["people"]:
        timed("reports/delete_all_by", id=place, person_id=person["id"], shown_count=person["tally"]["pickups"])
    assert call("crew/list", id=place)["total"]["pickups"] == 0
    assert call("change_log/page", id=place, number=1, size=25)["total"] == BLOCKS * CHANGES


with signed_in_to_new_server():
    place = call("neighborhoods/start", settings={"name": "Downtown", "zone": "UTC"})
    for first in range(0, BLOCKS, 100):
        call("blocks/add", id=place, names="\n".join(str(first + n).rjust(80, CUP) for n in range(100)))
    block, double = (it["id"] for it in call("blocks/list", id=place)[:2])
    crew = [volunteer(name) for name in ["Ann", "Bo", "Cy"]]
    fill_with_reports()
    check_merge_makes_room()
    fill_with_street_changes()
    check_screens()
    check_street_changes()
    check_limit()
    check_largest_merge()
    check_clearing_out()
