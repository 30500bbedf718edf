import calls { Edit, Seen }
import test_tabs { BrowserTab, css }
import server/scenarios { TestClient, kill, start, wait }
import ./blocks
import ./browsing { Connection, column, fill_in_report, notices, rate_shown, refused_with }
import ./fixtures { Elmwood, Oak, ago, cleaned_today, dated, elmwood, oak_street, pickup }
import ./main { play }
import ./reports

with scenarios, test_tabs

test "a volunteer reports a pickup, the leader corrects it, and its author deletes it" {
  play(() => {
    Elmwood { id, lea, ann, bo, .. } = elmwood()
    tab = ann.open_tab("/n/{id}/reports")
    fill_in_report(tab, "Mill Lane", "1200")
    tab.click("Save report")
    expect tab.texts(css("tbody td"))[..5]
      == ["Mar 1, 2027", "Mill Lane", "1,200", "Fully clean", "ann"]
    expect bo.open_tab("/n/{id}/reports").count(css("tbody button")) == 0

    leaders_tab = lea.open_tab("/n/{id}/reports")
    leaders_tab.click(css("tbody button"))
    leaders_tab.click("Correct")
    leaders_tab.type("Pieces collected", "12")
    leaders_tab.click("No, only part")
    leaders_tab.click("Save changes")
    wait(15s)
    expect tab.texts(css("tbody td"))[2..5] == ["12", "Partial", "ann (corrected by lea)"]

    // Ann may not have noticed the correction, so her first try is stopped.
    deleting = ["Options for 12 pieces from Mill Lane", "Delete", "Delete"]
    for step in deleting { tab.click(step) }
    expect tab.has_text(css("body"), "this has changed since you opened it")
    for step in deleting { tab.click(step) }
    expect tab.is_visible("No pickups have been reported yet.")
  })
}

test "saving a report as it was isn't a correction" {
  play(() => {
    Elmwood { id, lea, ann, mill, .. } = elmwood()
    made = pickup(mill, dated("2027-02-01"), 9)
    report_id = ann.send(Server.reports.add(id, made))
    _ = lea.send(Server.reports.update(id, report_id, Edit.of(made, made)))
    expect ann.send(Server.report_log.page(id, none, Query {})).rows[0].corrected_by is none
  })
}

test "each mistake in a report is explained" {
  play(() => {
    Elmwood { id, ann, .. } = elmwood()
    tab = ann.open_tab("/n/{id}/reports")
    fill_in_report(tab, "Mill Lane", "5", outcome: :partial)
    mistakes = [
      ("2027-03-02", "5", "That day hasn't come yet in this neighborhood."),
      ("1027-03-01", "5", "Check the year, which has to be 2000 or later."),
      ("2027-03-01", "-5", "Enter a number from 0 to 100,000."),
      ("2027-03-01", "0", "Enter at least 1, or say that the block was fully clean."),
    ]
    for (day, pieces, message) in mistakes {
      tab.type("Day", day)
      tab.type("Pieces collected", pieces)
      tab.click("Save report")
      expect tab.is_visible(message)
    }
  })
}

test "the form doesn't guess whether the block was left clean" {
  play(() => {
    Elmwood { id, ann, .. } = elmwood()
    tab = ann.open_tab("/n/{id}/reports")
    fill_in_report(tab, "Mill Lane", "5", outcome: none)
    tab.click("Save report")
    expect not tab.is_checked("Yes, fully clean") and not tab.is_checked("No, only part")
    expect ann.send(Server.report_log.page(id, none, Query {})).total == 0
  })
}

test "a report is saved once whatever the network does, and outlasts a restart" {
  play(() => {
    Elmwood { id, ann, .. } = elmwood()
    tab = ann.open_tab("/n/{id}/reports")
    fill_in_report(tab, "Mill Lane", "0")
    tab.set_network(each(:lost_request(1), :lost_reply(1), :repeat(5s)))
    tab.click("Save report")
    wait(45s)
    kill()
    start([])
    expect ann.send(Server.report_log.page(id, none, Query {})).total == 1
    expect not tab.is_visible("Save report")
  })
}

test "once a correction has been saved, the page never says that it may not be" {
  play(() => {
    Oak { id, oak, lea, .. } = oak_street(cleaned_today)
    tab = lea.open_tab("/n/{id}/blocks/{oak}")
    tab.resize(390, 800)
    for step in ["Options for 40 pieces from Oak St", "Correct"] { tab.click(step) }
    tab.type("Pieces collected", "30")
    refused_with(tab, "Day", "2027-03-02")
    tab.set_network(each(Connection.all).mode)
    tab.click("Save changes")
    wait(30s)
    expect notices(tab, lea).is_empty() and rate_shown(tab) == "3"
  })
}

test "a correction doesn't overwrite one that was made while its form was open" {
  play(() => {
    Elmwood { id, lea, ann, mill, .. } = elmwood()
    first = pickup(mill, dated("2027-02-01"), 9)
    report_id = ann.send(Server.reports.add(id, first))
    tab = ann.open_tab("/n/{id}/reports")
    for step in ["Options for 9 pieces from Mill Lane", "Correct"] { tab.click(step) }
    tab.type("Pieces collected", "19")
    _ = lea.send(Server.reports.update(id, report_id, Edit.of(first, Pickup {
      ..first,
      pieces: 90,
    })))

    tab.click("Save changes")
    expect tab.has_text(css("dialog"), "while you were editing")
    expect ann.send(Server.report_log.page(id, none, Query {})).rows[0].pickup.pieces == 90
  })
}

test "the newest day comes first, and the list can be sorted, searched and narrowed" {
  play(() => {
    Elmwood { id, ann, bo, market, mill, .. } = elmwood()
    _ = ann.send(Server.reports.add(id, pickup(market, dated("2027-02-10"), 100)))
    _ = bo.send(Server.reports.add(id, pickup(mill, dated("2027-02-20"), 30)))
    _ = ann.send(Server.reports.add(id, pickup(mill, dated("2027-02-01"), 7)))
    tab = ann.open_tab("/n/{id}/reports")
    expect column(tab, 3) == ["30", "100", "7"]
    tab.click("Pieces")
    expect column(tab, 3) == ["7", "30", "100"]
    tab.click("Only mine")
    expect column(tab, 3) == ["7", "100"]
    tab.type("Search reports", "mill")
    wait(1s)
    expect column(tab, 3) == ["7"]
  })
}

test "the tick, the order and the page outlast a reload, on a block's screen and on Reports" {
  play(() => {
    Oak { id, oak, lea, ann } = oak_street()
    for pieces in 1..=12 {
      _ = ann.send(Server.reports.add(id, pickup(oak, ago(13 - pieces), pieces)))
    }

    _ = lea.send(Server.reports.add(id, pickup(oak, ago(0), 50)))

    // A block's own screen has no column for the block, and has a table of stretches too.
    next_page = css(".reports [aria-label='Next page']")
    tab = ann.open_tab("/n/{id}/blocks/{oak}")
    expect column(tab, 2) == ["50", "12", "11", "10", "9", "8", "7", "6", "5", "4"]
    for step in ["Only mine", css(".reports th button", text: "Pieces"), next_page] {
      tab.click(step)
    }

    expect column(tab, 2) == ["11", "12"]
    tab.reload()
    expect column(tab, 2) == ["11", "12"] and tab.is_checked("Only mine")

    tab.click("Reports")
    for step in ["Only mine", "Pieces"] { tab.click(step) }
    all_hers = List.filled_by(12, n => "{n + 1}")
    expect column(tab, 3) == all_hers
    tab.reload()
    expect column(tab, 3) == all_hers and tab.is_checked("Only mine")
  })
}

test "the list sorts blocks and volunteers by name, as people would" {
  play(() => {
    Elmwood { id, lea, ann, bo, market, mill } = elmwood()
    lea.send(Server.blocks.add(id, "mews 10\nMews 9"))
    listed = lea.send(Server.blocks.list(id))
    for i, (author, block_id) in [
      (bo, mill),
      (lea, listed[2].id),
      (ann, market),
      (bo, listed[3].id),
    ] {
      _ = author.send(Server.reports.add(id, pickup(block_id, dated("2027-02-01"), i + 1)))
    }

    expect column(ann.open_tab("/n/{id}/reports?sort=block"), 3) == ["3", "4", "2", "1"]
    expect column(ann.open_tab("/n/{id}/reports?sort=author"), 3) == ["3", "1", "4", "2"]
  })
}

test "a search ignores capitals and accents, and can be as long as a note" {
  play(() => {
    Elmwood { id, ann, mill, .. } = elmwood()
    for note in ["Café cups ".repeat(30), "cups"] {
      _ = ann.send(
        Server.reports.add(
          id,
          Pickup { ..pickup(mill, dated("2027-02-01"), 9), note },
          may_repeat: true,
        )
      )
    }

    longest = "CAFE CÜPS ".repeat(30)
    for (search, total) in [(longest[..], 1), ("ANN cup mill", 2), ("cups bo", 0)] {
      expect ann.send(Server.report_log.page(id, none, Query { search })).total == total
    }

    expect ann.send(Server.report_log.page(id, none, Query { search: "{longest}c" })) fails e
      and e.message == "Keep a search to 300 characters."
    expect ann.open_tab("/n/{id}/reports").attribute("Search reports", "maxlength") == "300"
  })
}

test "a correction can be finished after newer reports have pushed its row to the next page" {
  play(() => {
    Elmwood { id, ann, bo, mill, .. } = elmwood()
    _ = ann.send(Server.reports.add(id, pickup(mill, dated("2027-02-01"), 9)))
    tab = ann.open_tab("/n/{id}/reports")
    for step in ["Options for 9 pieces from Mill Lane", "Correct"] { tab.click(step) }
    tab.type("Pieces collected", "19")
    for _ in 0..25 {
      _ = bo.send(Server.reports.add(id, pickup(mill, dated("2027-02-02"), 1), may_repeat: true))
    }

    wait(15s)
    tab.click("Save changes")
    tab.click("Next page")
    expect column(tab, 3) == ["19"]
  })
}

// Ann has typed a note, and Lea has meanwhile changed the pieces to 90.
fn expect_both_corrections_kept(tab: BrowserTab, ann: TestClient, id: Str) {
  tab.click("Save changes")
  expect tab.value("Pieces collected") == "90"
  tab.click("Save changes")
  saved = ann.send(Server.report_log.page(id, none, Query { search: "cups" })).rows
  expect saved.map(it => it.pickup.pieces) == [90] and not tab.is_visible("Save changes")
}

test "a correction can be finished after the leader has moved its report to another block" {
  play(() => {
    Elmwood { id, lea, ann, market, mill, .. } = elmwood()
    first = pickup(mill, dated("2027-02-01"), 9)
    report_id = ann.send(Server.reports.add(id, first))
    tab = ann.open_tab("/n/{id}/blocks/{mill}")
    for step in ["Options for 9 pieces from Mill Lane", "Correct"] { tab.click(step) }
    tab.type("Note (optional)", "cups")
    moved = pickup(market, dated("2027-02-01"), 90)
    _ = lea.send(Server.reports.update(id, report_id, Edit.of(first, moved)))
    wait(15s)
    expect_both_corrections_kept(tab, ann, id)
  })
}

test "a correction follows its report, wherever the report's row has gone" {
  play(() => {
    Elmwood { id, lea, ann, bo, market, mill, .. } = elmwood()
    first = pickup(mill, dated("2027-02-10"), 9)
    _ = bo.send(Server.reports.add(id, pickup(mill, dated("2027-02-05"), 50)))
    report_id = ann.send(Server.reports.add(id, first))

    // The row stays in the first of these. It leaves the rest by its date, pieces and block.
    shown = each("", "page_size=1", "page_size=1&sort=pieces", "search=mill")
    tab = ann.open_tab("/n/{id}/reports?" + shown)
    for step in ["Options for 9 pieces from Mill Lane", "Correct"] { tab.click(step) }
    tab.type("Note (optional)", "cups")
    changed = pickup(market, dated("2027-02-01"), 90)
    _ = lea.send(Server.reports.update(id, report_id, Edit.of(first, changed)))
    wait(each(0s, 15s))
    expect_both_corrections_kept(tab, ann, id)
  })
}

test "a correction of a report that has been deleted says so, and keeps what was typed" {
  play(() => {
    Elmwood { id, lea, ann, mill, .. } = elmwood()
    first = pickup(mill, dated("2027-02-01"), 9)
    report_id = ann.send(Server.reports.add(id, first))
    tab = ann.open_tab("/n/{id}/reports")
    for step in ["Options for 9 pieces from Mill Lane", "Correct"] { tab.click(step) }
    tab.type("Note (optional)", "cups")
    lea.send(Server.reports.delete(id, report_id, Seen.of(first)))
    wait(15s)
    tab.click("Save changes")
    expect tab.is_visible("That report has been deleted.")
      and tab.value("Note (optional)") == "cups"
  })
}

test "a retired block's report can still be corrected" {
  play(() => {
    Elmwood { id, lea, ann, mill, .. } = elmwood()
    _ = ann.send(Server.reports.add(id, pickup(mill, dated("2027-02-01"), 9)))
    lea.send(Server.blocks.set_retired(id, mill, true))
    tab = ann.open_tab("/n/{id}/reports")
    for step in ["Options for 9 pieces from Mill Lane", "Correct"] { tab.click(step) }
    expect tab.texts(css("dialog option")) == ["Choose a block", "Market St", "Mill Lane"]
    tab.type("Pieces collected", "19")
    tab.click("Save changes")
    expect column(tab, 3) == ["19"]

    tab.click("Report a pickup")
    expect tab.texts(css("dialog option")) == ["Choose a block", "Market St"]
  })
}
