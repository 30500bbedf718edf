// A new report that has the same block, date and pieces as a saved one.
import test_tabs { BrowserTab, css }
import server/scenarios
import ./litter { OakStreet, oak_street }
import ./main { play }

// This repeats the block, the date and the pieces of Ann's last cleaning in `oak_street`.
fn report_again(tab: BrowserTab, pieces: Str = "20") {
  tab.click("Report a pickup")
  tab.type("Which block?", "Oak St")
  tab.type("Day", "2027-02-22")
  tab.type("Pieces collected", pieces)
  tab.type("Note (optional)", "With Ann")
  for step in ["No, only part", "Save report"] { tab.click(step) }
}

fn rate_shown(tab: BrowserTab) -> Text { tab.texts(css(".figures dd"))[1] }

test "a haul that someone has already reported only counts once it's confirmed"
    with scenarios, test_tabs {
  play(() => {
    OakStreet { id, bo, .. } = oak_street()
    tab = bo.open_tab("/n/{id}")
    report_again(tab)
    expect rate_shown(tab) == "2"
    expect tab.has_text(css("body"), "already been reported by ann.")

    tab.click("Go back")
    expect rate_shown(tab) == "2" and tab.is_checked("No, only part")
    expect ["Day", "Pieces collected", "Note (optional)"].map(it => tab.value(it))
      == ["2027-02-22", "20", "With Ann"]

    for step in ["Save report", "Count both"] { tab.click(step) }
    expect rate_shown(tab) == "4" and not tab.is_visible("Save report")
  })
}
