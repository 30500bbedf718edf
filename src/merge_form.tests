// Merging blocks from the Manage screen, and what the page shows afterward.
import calls { Edit }
import test_tabs { BrowserTab, css, role }
import server/scenarios { kill, start, wait }
import ./browsing { column, fill_in_report, results }
import ./crew
import ./fixtures { ago, bin, id_in_crew, new_block, pickup }
import ./main { play }
import ./merging { Doubled, doubled_oak }
import ./street_changes { ChangeDetails }
import ./reports
import ./blocks

with scenarios, test_tabs

fn picking(oak: Doubled, double: Str) -> BrowserTab {
  tab = oak.lea.open_tab("/n/{oak.id}/manage")
  for step in ["Options for {double}", "Merge into…"] { tab.click(step) }
  tab
}

// Lea's tab, with the confirmation open.
fn confirming(oak: Doubled, double: Str = "Oak Street", kept: Str = "Oak St") -> BrowserTab {
  tab = picking(oak, double)
  tab.type("Block to keep", kept)
  tab.click(css("[role=option]", text: kept))
  tab.click("Continue")
  tab
}

// Each active block's name, rate and estimate.
fn cards(oak: Doubled) -> List<Text> {
  tab = oak.lea.open_tab("/n/{oak.id}")
  (names, figures) = (tab.texts(css(".block h2")), tab.texts(css(".block dd")))
  tab.close()
  List.filled_by(names.size, n => "{names[n]}: {figures[3 * n + 1]} and {figures[3 * n]}")
}

const unmerged: List<Text> = ["Oak St: 4 and 84", "Oak Street: 2 and 14"]

test "the leader backs out of a merge, and then confirms it" {
  play(() => {
    oak = doubled_oak()
    tab = confirming(oak)
    expect tab.is_visible("Merge Oak Street into Oak St?")
    expect tab.is_visible(
      "2 reports and no street changes will move to Oak St, and Oak Street will be deleted. This can't be undone."
    )
    tab.click("Go back")
    expect cards(oak) == unmerged

    for step in ["Continue", "Merge"] { tab.click(step) }
    expect tab.is_visible("Merged Oak Street into Oak St.") and not tab.is_visible("Continue")
    expect tab.texts(css("main li > div")) == ["Oak St North side"]
    kill()
    start([])
    expect cards(oak) == ["Oak St: 14 and 98"]

    anns = oak.ann.open_tab("/n/{oak.id}/reports")
    expect column(anns, 2) == List.filled(4, "Oak St")
    expect column(anns, 5) == ["ann (corrected by lea)", "lea", "ann (corrected by lea)", "lea"]
    expect anns.count(css("tbody button")) == 2
    anns.click("Crew")
    expect anns.is_visible("616 pieces in 2 pickups")
  })
}

test "the leader picks the block to keep from the others" {
  play(() => {
    oak = doubled_oak()
    _ = new_block(oak.lea, oak.id, "Ash St")
    tab = picking(oak, "Oak St")
    tab.type("Block to keep", "Oak St")
    expect tab.texts(css("[role=option]")) == ["Oak Street"]
    tab.press("enter")
    expect tab.is_visible("Choose one of the neighborhood's other blocks.")

    tab.type("Block to keep", "s")
    expect tab.texts(css("[role=option]")) == ["Oak Street", "Ash St"]
    tab.click(css("[role=option]", text: "Oak Street"))
    for step in ["Continue", "Merge"] { tab.click(step) }
    expect cards(oak)[0] == "Oak Street: 14 and 98"
  })
}

test "an empty block can be merged, and names that differ by an accent aren't confused" {
  play(() => {
    oak = doubled_oak()
    oak.lea.send(Server.blocks.add(oak.id, "Pena St\nPeña St\nPena Street"))
    kept = each("Pena St", "Peña St")
    expect confirming(oak, "Pena Street", kept)
      .has_text(css("body"), "No reports and no street changes will move to {kept},")
  })
}

test "street changes move too, and their results follow the merged cleanings" {
  play(() => {
    oak = doubled_oak()
    _ = oak.record(oak.street, bin(28))
    _ = oak.record(oak.st, ChangeDetails { ..bin(70), label: "Sign" })
    for block in [oak.st, oak.street] {
      expect results(oak.ann, oak.id, block.id) == ["Not enough cleanings"]
    }

    tab = confirming(oak)
    expect tab.has_text(css("body"), "2 reports and 1 street change will move")
    tab.click("Merge")
    expect results(oak.ann, oak.id, oak.st.id) == ["Down 80%", "Not enough cleanings"]
    expect cards(oak) == ["Oak St: 4 and 28"]
    expect oak.ann.get("/downloads/{oak.id}/street-changes.csv")
      .contains("2027-02-01,Oak St,no,New bin")
  })
}

test "a retired double can be merged, with the reports of someone who has left" {
  play(() => {
    oak = doubled_oak()
    _ = oak.retired(oak.street)
    oak.ann.send(Server.crew.leave(oak.id))
    tab = confirming(oak)
    tab.click("Merge")
    expect cards(oak) == ["Oak St: 14 and 98"] and not tab.is_visible("Retired")
    expect oak.entries().map(it => it.author) == ["ann", "lea", "ann", "lea"]
  })
}

test "a merge asks nothing about a haul that both blocks have, and both count" {
  play(() => {
    oak = doubled_oak()
    for block in [oak.st, oak.street] {
      _ = oak.ann.send(Server.reports.add(oak.id, pickup(block.id, ago(2), 30, :partial)))
    }

    confirming(oak).click("Merge")
    expect cards(oak) == ["Oak St: 14 and 38"]
  })
}

test "a report that arrives during the confirmation moves, and a later one is refused" {
  play(() => {
    oak = doubled_oak()
    (tab, anns) = (confirming(oak), oak.ann.open_tab("/n/{oak.id}"))
    late = Server.reports.add(oak.id, pickup(oak.street.id, ago(1), 10, :partial))
    _ = oak.ann.send(late)
    fill_in_report(anns, "Oak Street", "5")
    wait(15s)
    tab.click("Merge")
    expect cards(oak) == ["Oak St: 14 and 88"]

    expect oak.ann.send(late) fails e and e.kind is :not_found
    wait(each(0s, 15s))
    anns.click("Save report")
    expect anns.is_visible("Save report") and oak.entries().size == 5
  })
}

test "the leader is told why a merge can't happen, without being asked to confirm it" {
  play(() => {
    oak = doubled_oak()
    _ = oak.retired(oak.st)
    tab = confirming(oak)
    expect tab.has_text(css("dialog"), "Oak St is retired")
      and not tab.is_visible(role(:button, "Merge"))
  })
}

test "the leader is told if a block has gone or changed, or the lead has, during the confirmation" {
  play(() => {
    oak = doubled_oak()
    Doubled { id, lea, ann, st, street } = oak
    tab = confirming(oak)
    why = match each(0..4) {
      0 => {
        oak.merge(st, street)
        "That block isn't in this neighborhood's list."
      }
      1 => {
        oak.merge(street, st)
        "That block isn't in this neighborhood's list."
      }
      2 => {
        renamed = blocks.Details { ..street.details, name: "Elm St" }
        _ = lea.send(Server.blocks.update(id, street.id, Edit.of(street.details, renamed)))
        "has changed"
      }
      else => {
        lea.send(Server.crew.hand_over(id, id_in_crew(ann, id)))
        "Only the neighborhood's leader can do that."
      }
    }

    wait(15s)
    before = oak.everything()
    tab.click("Merge")
    expect tab.has_text(css("dialog"), why) and oak.everything() == before
  })
}

test "a merge is reported as done whatever the network does" {
  play(() => {
    oak = doubled_oak()
    tab = confirming(oak)
    tab.set_network(each(:lost_request(1), :lost_reply(1), :repeat(5s)))
    tab.click("Merge")
    wait(45s)
    expect cards(oak) == ["Oak St: 14 and 98"] and not tab.is_visible("Continue")
  })
}
