import calls { Edit, Seen }
import test_tabs { BrowserTab, css }
import server/scenarios { wait }
import ./account { joined }
import ./blocks
import ./browsing { figures, fill_in_report }
import ./fixtures {
  Elmwood, Oak, ago, dated, elmwood, littered_elmwood, move_to_honolulu, new_block, oak_street,
  pickup, start_elmwood, two_cleanings,
}
import ./main { play }
import ./neighborhoods
import ./reports

with scenarios

test "the estimates grow by each block's rate as the days pass" {
  play(() => {
    Elmwood { id, ann, .. } = littered_elmwood()
    expect ann.send(Server.litter.overview(id)).blocks.map(it => it.reading.lying) == [80, 150]
    wait(48h)
    expect ann.send(Server.litter.overview(id)).blocks.map(it => it.reading.lying) == [104, 153]
  })
}

test "today is the date in the neighborhood's own time zone" {
  play(() => {
    Elmwood { id, ann, market, .. } = littered_elmwood(zone: "Pacific/Honolulu")
    expect "{ann.send(Server.neighborhoods.today(id))}" == "2027-02-28"
    expect ann.send(Server.litter.overview(id)).blocks[0].reading.lying == 68
    expect ann.send(Server.litter.record(id, market)).reading.lying == 68
  })
}

// ## The overview

test "a fast block stands apart from a neglected one" with test_tabs {
  play(() => {
    Elmwood { id, ann, .. } = littered_elmwood()
    tab = ann.open_tab("/n/{id}")
    expect tab.texts(css("h1")) == ["About 230 pieces are lying out there"]
    expect tab.texts(css("hgroup p")) == ["Monday, March 1, 2027 · 13.5 more land each day"]
    expect tab.texts(css(".block h2")) == ["Mill Lane", "Market St"]
    expect tab.texts(css(".block .badge")) == ["Long neglected", "Litters fast"]
    expect tab.texts(css(".block dd")) == ["150", "1.5", "100", "80", "12", "8"]

    tab.click("Fastest")
    expect tab.texts(css(".block h2")) == ["Market St", "Mill Lane"]
    tab.click("Longest wait")
    expect tab.texts(css(".block h2")) == ["Mill Lane", "Market St"]
    tab.click("Name")
    expect tab.texts(css(".block h2")) == ["Market St", "Mill Lane"]
  })
}

test "a block at exactly one and a half times the median litters fast" with test_tabs {
  play(() => {
    // The median of 3.3 and 1.1 a day is 2.2.
    Elmwood { id, ann, market, mill, .. } = elmwood()
    for (block_id, pieces) in [(market, 33), (mill, 11)] {
      _ = ann.send(Server.reports.add(id, pickup(block_id, dated("2027-02-01"), 5)))
      _ = ann.send(Server.reports.add(id, pickup(block_id, dated("2027-02-11"), pieces)))
    }

    tab = ann.open_tab("/n/{id}")
    expect tab.texts(css(".block .badge")) == ["Litters fast"]
    tab.click("Market St")
    expect tab.is_visible("Litters fast") and tab.has_text(css(".working"), "gets 2.2 a day")
  })
}

test "one day is enough for a rate, and a block that was never fully cleaned has no label"
    with test_tabs {
  play(() => {
    Oak { id, lea, ann, .. } = oak_street([(70, 100), (60, 20)])
    ash = new_block(lea, id, "Ash St")
    _ = ann.send(Server.reports.add(id, pickup(ash, ago(200), 300, :partial)))
    _ = new_block(lea, id, "Elm St", [(31, 100), (30, 20)])
    tab = ann.open_tab("/n/{id}")
    expect tab.texts(css("h1")) == ["About 720 pieces are lying out there"]
    expect tab.texts(css(".block h2, .block .badge"))
      == ["Elm St", "Litters fast", "Oak St", "Long neglected", "Ash St"]
    expect tab.texts(css(".block dd")) == ["600", "20", "30", "120", "2", "60", "–", "–", "–"]

    tab.click("Longest wait")
    expect tab.texts(css(".block h2")) == ["Oak St", "Elm St", "Ash St"]
  })
}

test "a fast block soon overtakes one that has waited longer" with test_tabs {
  play(() => {
    Elmwood { id, ann, mill, .. } = littered_elmwood()
    _ = ann.send(Server.reports.add(id, pickup(mill, dated("2027-03-01"), 65, :partial)))
    wait(24h)
    tab = ann.open_tab("/n/{id}")
    expect tab.texts(css(".block h2")) == ["Market St", "Mill Lane"]
    tab.click("Longest wait")
    expect tab.texts(css(".block h2")) == ["Mill Lane", "Market St"]
  })
}

test "the small charts share one scale, which leaves out the first hauls" with test_tabs {
  play(() => {
    Elmwood { id, ann, .. } = littered_elmwood()
    tab = ann.open_tab("/n/{id}")
    expect tab.texts(css(".levels span")) == ["0", "100", "200", "0", "100", "200"]

    // A point is the days from the left edge, which is 150 days ago, and the pieces below the top.
    expect tab.attribute(css(".block:first-child .measured polyline"), "points")
      == "30,200 50,170 50,200"
    expect tab.attribute(css(".block:first-child .estimated polyline"), "points") == "50,200 150,50"
  })
}

test "a block whose last pickups are older than its small chart still has a line" with test_tabs {
  play(() => {
    Elmwood { id, ann, mill, .. } = elmwood()
    _ = ann.send(Server.reports.add(id, pickup(mill, dated("2026-06-01"), 400)))
    _ = ann.send(Server.reports.add(id, pickup(mill, dated("2026-06-21"), 30)))
    _ = ann.send(Server.reports.add(id, pickup(mill, dated("2026-07-21"), 10, :partial)))

    // 35 pieces were left 73 days before the left edge, and there are 370 today. The top is 400.
    tab = ann.open_tab("/n/{id}")
    expect tab.count(css(".plot polyline")) == 1
    expect tab.attribute(css(".estimated polyline"), "points") == "-73,365 150,30"
  })
}

// The corners of the part of a chart that's in view, each as its days ago and its pieces.
fn corners_in_view(tab: BrowserTab, chart: Str, part: Str) -> List<(Int, Int)> {
  line = css("{chart} .{part} polyline")
  if tab.count(line) == 0 { return [] }
  [_, _, days, top] = numbers_in(tab.attribute(css("{chart} .plot svg"), "viewBox"))
    else panic("a viewBox has four numbers")
  corners =
    numbers_in(tab.attribute(line, "points")).chunks(2).map(it => (days - it[0], top - it[1]))
  first = corners.find_where(it => it.0 <= 150) else return []
  corners[max(0, first - 1)..]
}

fn numbers_in(attribute: Text?) -> List<Int> {
  (attribute else "").replace(",", " ").split(' ').list().filter_map(it => it.to_int())
}

test "a small chart is the last 150 days of the block's whole chart" with test_tabs {
  set_time_limit(120s)
  play(() => {
    // There's a block for each mix of nothing, a full cleaning and a partial pickup on these days,
    // the last of which is at the small chart's left edge.
    Elmwood { id, lea, .. } = elmwood()
    dates = ["2026-07-01", "2026-10-01", "2026-10-02"]
    lea.send(Server.blocks.add(id, List.filled_by(27, mix => "Mix {mix}").join("\n")))
    listed = lea.send(Server.blocks.list(id))
    for mix, block in listed[2..] {
      _ = lea.send(Server.reports.add(id, pickup(block.id, dated("2026-06-01"), 400)))
      for i, date in dates {
        choice = mix / 3.pow(i) % 3
        if choice == 0 { continue }
        made =
          pickup(block.id, dated(date), 40 + i, outcome: if choice == 1 { :full } else { :partial })
        _ = lea.send(Server.reports.add(id, made))
      }
    }

    (small, whole) = (lea.open_tab("/n/{id}"), lea.open_tab("/"))
    for block in listed[2..] {
      whole.visit("/n/{id}/blocks/{block.id}?period=everything")
      for part in ["measured", "estimated"] {
        expect corners_in_view(small, ".block:has([href$='{block.id}'])", part)
          == corners_in_view(whole, ".chart", part)
      }
    }
  })
}

test "an open overview follows others' reports, the date, and a block's retirement" with test_tabs {
  play(() => {
    Elmwood { id, lea, ann, bo, mill, .. } = littered_elmwood()
    wait(14h)
    tab = ann.open_tab("/n/{id}")
    _ = bo.send(Server.reports.add(id, pickup(mill, dated("2027-03-01"), 210)))
    wait(15s)
    expect tab.texts(css(".block dd")) == ["80", "12", "8", "0", "2", "0"]
    wait(75m)
    expect tab.texts(css(".block dd")) == ["92", "12", "9", "2", "2", "1"]

    lea.send(Server.blocks.set_retired(id, mill, true))
    wait(15s)
    expect tab.texts(css("h1")) == ["About 92 pieces are lying out there"]
    expect tab.texts(css(".block h2")) == ["Market St"] and not tab.is_visible("Litters fast")
  })
}

test "a block that has no rate says what it needs, and isn't in the total" with test_tabs {
  play(() => {
    Elmwood { id, lea, .. } = littered_elmwood()
    lea.send(Server.blocks.add(id, "Ash St\nBay St"))
    bay = copy lea.send(Server.blocks.list(id))[3].id
    _ = lea.send(Server.reports.add(id, pickup(bay, dated("2027-02-26"), 999)))
    tab = lea.open_tab("/n/{id}")
    expect tab.texts(css("h1")) == ["About 230 pieces are lying out there"]
    expect tab.has_text(css("hgroup p"), "Not counting 2 blocks with no rate yet")
    expect tab.texts(css(".block dd"))[6..] == ["–", "–", "–", "–", "–", "3"]
    expect tab.texts(css(".block .waiting")) == [
      "A first full cleaning will start the clock.",
      "The clock is running. The next full cleaning gives a rate.",
    ]
  })
}

test "a new neighborhood asks its leader for blocks" with test_tabs {
  play(() => {
    lea = joined("lea")
    tab = lea.open_tab("/n/{start_elmwood(lea)}")
    expect not tab.is_visible("Report a pickup")
    tab.click("List the blocks")
    expect tab.is_visible("Add blocks")
  })
}

// ## One block

test "a block's screen shows how its rate and its estimate are worked out" with test_tabs {
  play(() => {
    Elmwood { id, ann, market, .. } = littered_elmwood()
    tab = ann.open_tab("/n/{id}")
    tab.click("Market St")
    expect tab.texts(css(".figures dd")) == ["80", "12", "8"] and tab.is_visible("Litters fast")
    expect tab.texts(css(".working strong"))
      == ["240 pieces ÷ 20 days = 12 a day", "12 a day × 8 days ≈ 96 pieces"]
    expect tab.has_text(
      css(".working"),
      "Partial pickups have taken 16 since, which leaves about 80.",
    )
    expect tab.texts(css(".stretches td")) == [
      "Feb 11 – Feb 21, 2027", "150", "10", "15",
      "Feb 1 – Feb 11, 2027", "90", "10", "9",
    ]
    expect tab.count(css(".reports tbody tr")) == 7

    tab.click("Report a pickup")
    expect tab.value("Which block?") == market
  })
}

test "the sums add up for a block that gets a piece or two a year" with test_tabs {
  play(() => {
    Elmwood { id, ann, mill, .. } = elmwood()
    _ = ann.send(Server.reports.add(id, pickup(mill, dated("2026-01-01"), 9)))
    _ = ann.send(Server.reports.add(id, pickup(mill, dated("2026-09-01"), 1)))
    expect ann.open_tab("/n/{id}/blocks/{mill}").texts(css(".working strong"))
      == ["1 piece ÷ 243 days = 0.0041 a day", "0.0041 a day × 181 days ≈ 1 piece"]
  })
}

test "a block's chart drops by each haul, and ends at today's estimate" with test_tabs {
  play(() => {
    Elmwood { id, ann, market, .. } = littered_elmwood()
    tab = ann.open_tab("/n/{id}/blocks/{market}")
    tab.click("30 days")
    expect tab.texts(css(".days span")) == ["Feb 1", "Feb 15", "Today"]
    expect tab.texts(css(".off-scale")) == ["↑ 700"]

    // The left edge is January 30, and the top is 200 pieces.
    expect tab.attribute(css(".measured polyline"), "points")
      == "2,200 6,164 6,184 12,130 12,200 22,50 22,200"
    expect tab.attribute(css(".estimated polyline"), "points") == "22,200 26,152 26,168 30,120"
    expect tab.attribute(css(".plot .uncounted:not(.partial)"), "data-tip")
      == "Feb 1, 2027: 700 pieces, started the clock"
  })
}

test "a partial pickup's dot is at the top of its tooth" with test_tabs {
  play(() => {
    Elmwood { id, ann, market, .. } = littered_elmwood()
    tab = ann.open_tab("/n/{id}/blocks/{market}?period=month")

    // It was 6 days into the chart's 30, when 36 of the chart's 200 pieces had gathered.
    style = tab.attribute(css(`[data-tip^="Feb 5"]`), "style") else ""
    expect style.contains("left: 20%") and style.contains("bottom: 18%")
  })
}

test "a partial pickup that finds more than the estimate is explained" with test_tabs {
  play(() => {
    Elmwood { id, ann, market, .. } = littered_elmwood()
    tab = ann.open_tab("/n/{id}/blocks/{market}")
    expect not tab.has_text(css(".working"), "more than expected")
    _ = ann.send(Server.reports.add(id, pickup(market, dated("2027-02-27"), 300, :partial)))
    tab.reload()
    expect tab.has_text(css(".working"), "which leaves at least 24. One found more than expected")
  })
}

test "the sums and the chart agree when a new time zone puts reports ahead of today"
    with test_tabs {
  play(() => {
    Elmwood { id, lea, market, mill, .. } = littered_elmwood()
    _ = lea.send(Server.reports.add(id, pickup(mill, dated("2027-03-01"), 210)))
    _ = lea.send(Server.reports.add(id, pickup(market, dated("2027-03-01"), 30, :partial)))
    move_to_honolulu(lea, id)

    tab = lea.open_tab("/n/{id}/blocks/{market}?period=month")
    expect tab.has_text(css(".working"), "have taken 16 since, which leaves about 68.")
    expect not tab.has_text(css(".working"), "more than expected")
    expect tab.attribute(css(".estimated polyline"), "points") == "23,200 27,152 27,168 30,132"

    tab.visit("/n/{id}/blocks/{mill}?period=month")
    expect tab.texts(css(".figures dd")) == ["0", "2", "0"]
    expect tab.attribute(css(".measured polyline"), "points")
      == "-89,300 -69,270 -69,300 30,90 30,300 30,300"
  })
}

test "deleting the first full cleaning makes the next one start the clock" with test_tabs {
  play(() => {
    Elmwood { id, lea, market, .. } = littered_elmwood()
    tab = lea.open_tab("/n/{id}/blocks/{market}")
    for step in ["Options for 700 pieces from Market St", "Delete", "Delete"] { tab.click(step) }
    expect tab.texts(css(".figures dd")) == ["104", "15", "8"]
  })
}

test "a report with the wrong year is saved with no question, and counts until it's corrected"
    with test_tabs {
  play(() => {
    street = oak_street([(28, 70), (21, 70), (14, 70), (7, 70)])
    expect figures(street) == ["70", "10"]
    tab = street.ann.open_tab("/n/{street.id}/blocks/{street.oak}")
    fill_in_report(tab, "Oak St", "70", day: "{ago(365)}")
    tab.click("Save report")
    expect tab.count(css("dialog")) == 0 and figures(street) == ["5", "0.78"]

    for step in ["Options for 70 pieces from Oak St", "Correct"] { tab.click(step) }
    tab.type("Day", "{ago(0)}")
    tab.click("Save changes")
    expect figures(street) == ["0", "10"]
  })
}

test "a block's screen works before it has any reports" with test_tabs {
  play(() => {
    Elmwood { id, ann, market, .. } = elmwood()
    tab = ann.open_tab("/n/{id}/blocks/{market}?period=everything")
    expect tab.is_visible("A first full cleaning will start the clock.")
    expect tab.is_visible("No pickups have been reported yet.")
  })
}

// ## Estimates that are floors

test "a partial pickup that takes the whole estimate leaves 0+, until it's deleted" with test_tabs {
  play(() => {
    street = oak_street(two_cleanings)
    Oak { id, oak, ann, .. } = street
    var saved = pickup(oak, dated("2027-03-01"), 13, :partial)
    report_id = ann.send(Server.reports.add(id, saved))
    expect figures(street) == ["1", "2"]
    for pieces in [14, 70] {
      corrected = pickup(oak, dated("2027-03-01"), pieces, :partial)
      saved = ann.send(Server.reports.update(id, report_id, Edit.of(saved, corrected)))
      expect figures(street) == ["0+", "2", "Likely more"]
    }

    ann.send(Server.reports.delete(id, report_id, Seen.of(saved)))
    expect figures(street) == ["14", "2"]
  })
}

test "a floor grows, is explained and makes the total a floor, until a full cleaning"
    with test_tabs {
  play(() => {
    street = oak_street(two_cleanings)
    Oak { id, oak, ann, .. } = street
    _ = ann.send(Server.reports.add(id, pickup(oak, dated("2027-02-26"), 70, :partial)))
    expect figures(street) == ["6+", "2", "Likely more"]
    tab = ann.open_tab("/n/{id}")
    expect tab.texts(css("h1")) == ["At least 6 pieces are lying out there"]

    tab.click("Oak St")
    for words in [
      "leaves at least 6.",
      "some litter was left",
      "full cleaning will bring the rate up to date.",
    ] {
      expect tab.has_text(css(".working"), words)
    }

    expect tab.attribute(css(".dot.today"), "data-tip") == "Today: at least 6 pieces"
    expect tab.attribute(css(".chart"), "aria-label")
      == "Litter climbs by 2 a day, to at least 6 pieces today."

    _ = ann.send(Server.reports.add(id, pickup(oak, dated("2027-03-01"), 10)))
    expect figures(street) == ["0", "5.9"]
    tab.reload()
    expect tab.is_visible("100 pieces ÷ 17 days = 5.9 a day")
      and not tab.has_text(css(".working"), "up to date")
    tab.visit("/n/{id}")
    expect tab.texts(css("h1")) == ["About 0 pieces are lying out there"]
  })
}

test "a floor keeps its place in the order, and a retired one isn't in the total" with test_tabs {
  play(() => {
    Elmwood { id, lea, market, .. } = littered_elmwood()
    _ = lea.send(Server.reports.add(id, pickup(market, dated("2027-02-27"), 300, :partial)))
    tab = lea.open_tab("/n/{id}")
    expect tab.texts(css("h1")) == ["At least 174 pieces are lying out there"]
    expect tab.texts(css(".block dd")) == ["150", "1.5", "100", "24+", "12", "8"]

    lea.send(Server.blocks.set_retired(id, market, true))
    tab.reload()
    expect tab.texts(css("h1")) == ["About 150 pieces are lying out there"]
    tab.click("Market St")
    expect tab.is_visible("24+") and tab.is_visible("Likely more")
  })
}

test "a pickup that's too old for the small chart still makes a floor" with test_tabs {
  play(() => {
    Elmwood { id, ann, mill, .. } = elmwood()
    _ = ann.send(Server.reports.add(id, pickup(mill, dated("2026-06-01"), 400)))
    _ = ann.send(Server.reports.add(id, pickup(mill, dated("2026-06-21"), 20)))
    _ = ann.send(Server.reports.add(id, pickup(mill, dated("2026-07-01"), 50, :partial)))
    _ = ann.send(Server.reports.add(id, pickup(mill, dated("2026-08-01"), 3, :partial)))
    expect ann.open_tab("/n/{id}").texts(css(".block dd"))[0] == "240+"
  })
}
