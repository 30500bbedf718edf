// The figures and results that the page shows for a block that has street changes.
import calls { Edit, Seen }
import test_tabs { BrowserTab, css }
import extra/data_table { Query }
import server/scenarios
import ./browsing { figures, results }
import ./fixtures { Oak, ago, bin, four_cleanings, new_block, oak_street, pickup }
import ./main { play }
import ./report_log
import ./reports
import ./street_changes { ChangeDetails }
import ./blocks
import ./state

with scenarios, test_tabs

fn screen_of(street: Oak) -> BrowserTab {
  street.ann.open_tab("/n/{street.id}/blocks/{street.oak}")
}

test "a block's figures follow the period after a street change, until that's deleted" {
  play(() => {
    street = oak_street(four_cleanings)
    Oak { id, oak, lea, .. } = street
    expect figures(street) == ["98", "14"]
    bin_id = street.add(bin(28))
    expect figures(street) == ["28", "4"]

    tab = screen_of(street)
    expect tab.texts(css(".working strong"))
      == ["56 pieces ÷ 14 days = 4 a day", "4 a day × 7 days ≈ 28 pieces"]
    expect tab.has_text(
      css(".working"),
      "after the full cleaning on Feb 8, 2027, through the full cleaning on Feb 22, 2027.",
    )
    expect tab.texts(css(".stretches td")) == [
      "Feb 8 – Feb 22, 2027",
      "56",
      "14",
      "4",
      "Jan 25 – Feb 8, 2027 In no period: a street change falls inside it",
      "168",
      "14",
      "12",
      "Dec 28, 2026 – Jan 25, 2027",
      "560",
      "28",
      "20",
    ]
    expect tab.attribute(css(".plot .uncounted"), "data-tip")
      == "Dec 28, 2026: 500 pieces, started the clock"

    lea.send(Server.street_changes.delete(id, oak, bin_id, Seen.of(bin(28))))
    expect figures(street) == ["98", "14"]
  })
}

test "correcting a street change's date moves the periods" {
  play(() => {
    street = oak_street(four_cleanings)
    Oak { id, oak, lea, ann } = street
    bin_id = street.add(bin(28))
    var saved = bin(28)
    cases: List<(Int, List<Text>, Text, List<Text>)> = [
      (35, ["20 a day", "8 a day"], "Down 60%", ["56", "8"]),
      (21, ["17.3 a day", "4 a day"], "Down 77%", ["28", "4"]),
      (20, ["17.3 a day"], "Not enough cleanings", ["121", "17.3", "Still measuring"]),
      (70, ["14 a day"], "Not enough cleanings", ["98", "14"]),
    ]
    for (days, compared, result, shown) in cases {
      saved = lea.send(Server.street_changes.update(id, oak, bin_id, Edit.of(saved, bin(days))))
      expect figures(street) == shown and results(ann, id, oak) == [result]
      expect screen_of(street).texts(css(".period b")) == compared
    }
  })
}

test "a last period of 13 days is still being measured, until another full cleaning" {
  play(() => {
    street = oak_street(four_cleanings)
    Oak { id, oak, lea, ann } = street
    last_report = copy lea.send(Server.report_log.page(id, oak, Query {})).rows[0].id
    _ = street.add(bin(28))
    _ = lea.send(
      Server.reports.update(
        id,
        last_report,
        Edit.of(pickup(oak, ago(7), 56), pickup(oak, ago(8), 56)),
      )
    )
    expect figures(street) == ["160", "20", "Still measuring"]

    // The pickups of the later stretches aren't taken off the estimate.
    tab = screen_of(street)
    expect tab.texts(css(".working strong"))[..2]
      == ["560 pieces ÷ 28 days = 20 a day", "20 a day × 8 days ≈ 160 pieces"]
    expect not tab.has_text(css(".working"), "Partial pickups")
    expect tab.texts(css(".period"))[1] == "Not measured 56 pieces in 13 days"
    expect tab.has_text(css(".working"), "It needs a full cleaning on or after Feb 22, 2027,")

    _ = ann.send(Server.reports.add(id, pickup(oak, ago(0), 28)))
    expect figures(street) == ["0", "4"] and results(ann, id, oak) == ["Down 80%"]
    tab.reload()
    expect tab.is_visible("84 pieces ÷ 21 days = 4 a day")
      and not tab.has_text(css(".working"), "needs")
  })
}

test "floors, totals, the order and the median all follow the new rate" {
  play(() => {
    street = oak_street(four_cleanings)
    Oak { id, oak, lea, ann } = street
    _ = new_block(lea, id, "Ash St", [(20, 9), (10, 40)])
    _ = ann.send(Server.reports.add(id, pickup(oak, ago(2), 30, :partial)))
    tab = ann.open_tab("/n/{id}")
    expect figures(street) == ["68", "14", "Litters fast"]
    expect tab.texts(css(".block h2")) == ["Oak St", "Ash St"]

    _ = street.add(bin(28))
    tab.reload()
    expect figures(street) == ["8+", "4", "Likely more"]
    expect tab.texts(css(".block h2")) == ["Ash St", "Oak St"]
    expect tab.texts(css("h1")) == ["At least 48 pieces are lying out there"]
    expect tab.has_text(css("hgroup p"), " 8 more land each day")
    tab.click("Oak St")
    expect tab.has_text(css(".working"), "A typical block here gets 4 a day.")

    // The next full cleaning can't be promised to move the rate of a block that's still measuring.
    _ = street.add(bin(1))
    tab.reload()
    expect tab.has_text(css(".working"), "A full cleaning will start the count afresh.")
  })
}

test "with several street changes, the rate is the latest measured period's" {
  play(() => {
    street = oak_street(four_cleanings)
    for days in [35, 21, 3] { _ = street.add(bin(days)) }
    expect figures(street) == ["28", "4", "Still measuring"]
    expect results(street.ann, street.id, street.oak)
      == ["Not enough cleanings", "Down 67%", "Down 40%"]
    tab = screen_of(street)
    expect tab.has_text(
      css(".working"),
      "two full cleanings on or after that day, at least 14 days apart.",
    )
    expect not tab.has_text(css(".stretches"), "In no period")

    street.lea.send(Server.blocks.set_retired(street.id, street.oak, true))
    tab.reload()
    expect tab.is_visible("Still measuring") and tab.has_text(css(".working"), "while it's retired")
  })
}

test "if no stretch is in a period, they all count" {
  play(() => {
    street = oak_street(four_cleanings)
    for days in [50, 28, 10] { _ = street.add(bin(days)) }
    expect figures(street) == ["98", "14", "Still measuring"]
    expect results(street.ann, street.id, street.oak) == List.filled(3, "Not enough cleanings")
    tab = screen_of(street)
    expect tab.count(css(".stretches td small")) == 3
    expect tab.has_text(css(".working"), "so every stretch counts.")
  })
}

test "each kind of result is shown" {
  play(() => {
    Oak { id, lea, ann, .. } = oak_street(four_cleanings)
    cases: List<(state.Pieces, state.Pieces, Text)> = [
      (200, 201, "Up 1%"),
      (200, 199, "Down 1%"),
      (14, 0, "Down 100%"),
      (1000, 1004, "About the same"),
      (0, 0, "About the same"),
      (0, 14, "Up from 0"),
    ]
    tab = ann.open_tab("/")
    for n, (before, after, result) in cases {
      block_id = new_block(lea, id, "Block {n}", [(28, 9), (14, before), (0, after)])
      _ = lea.send(Server.street_changes.add(id, block_id, bin(14)))
      tab.visit("/n/{id}/blocks/{block_id}")
      expect tab.texts(css(".changes .result")) == [result]
    }
  })
}

// ## The charts

fn style_of(tab: BrowserTab, selector: Str) -> Text {
  tab.attribute(css(selector), "style") else ""
}

test "the charts mark each street change that's in view, and the large one gives its label" {
  play(() => {
    street = oak_street(four_cleanings)
    Oak { id, oak, ann, .. } = street
    tab = ann.open_tab("/n/{id}/blocks/{oak}?period=month")
    finished = tab.attribute(css(".measured polyline"), "points")
    expect tab.count(css(".change")) == 0
    for days in [151, 150, 31, 30, 6] {
      _ = street.add(ChangeDetails { ..bin(days), label: "Bin {days}" })
    }

    tab.reload()
    expect tab.texts(css(".flags p")) == ["Bin 30", "Bin 6"]
      and tab.count(css(".plot .change")) == 2
    expect style_of(tab, ".plot .change + .change").contains("left: 80%")
    expect style_of(tab, ".flags .flipped").contains("margin-right: 20%")
    expect tab.attribute(css(".measured polyline"), "points") == finished

    tab.visit("/n/{id}")
    expect tab.count(css(".plot .change")) == 4 and tab.count(css(".flags")) == 0
    expect style_of(tab, ".plot svg + .change").contains("left: 0%")
  })
}
