import calls { Seen }
import test_tabs { css }
import server/scenarios { TestClient, anonymous, kill, start }
import ./account { signed_in }
import ./blocks
import ./crew
import ./fixtures { Oak, bin, four_cleanings, id_in_crew, new_block, oak_street }
import ./main { play }
import ./street_changes { ChangeDetails }

with scenarios, test_tabs

fn sheet(person: TestClient, id: Str) -> List<Text> {
  body = person.get("/downloads/{id}/street-changes.csv").body.replace("\"", "")
  body.lines().map(line => Text(line))
}

test "a volunteer sees one result on the block's screen, in the list and in the spreadsheet" {
  play(() => {
    street = oak_street(four_cleanings)
    Oak { id, oak, ann, .. } = street
    tab = ann.open_tab("/n/{id}")
    tab.click("Changes")
    expect tab.is_visible("None yet. The leader records them on each block's screen.")

    _ = street.add(bin(28))
    if each(false, true) {
      kill()
      start([])
    }

    compared: List<Text> = [
      "New bin",
      "20 a day 560 pieces in 28 days",
      "4 a day 56 pieces in 14 days",
      "Down 80%",
    ]
    tab.reload()
    expect tab.texts(css("td")) == ["Feb 1, 2027", "Oak St"] + compared
    tab.click("Oak St")
    expect tab.address() == "/n/{id}/blocks/{oak}"
      and tab.texts(css(".changes td"))[1..5] == compared
    expect sheet(ann, id) == [
      "Date,Block,Retired,Street change,Pieces before,Days before,Pieces a day before,Pieces after,Days after,Pieces a day after,Result",
      "2027-02-01,Oak St,no,New bin,560,28,20,56,14,4,Down 80%",
    ]
  })
}

test "the list is newest first, then by block name, and has retired blocks but not deleted ones" {
  play(() => {
    street = oak_street(four_cleanings)
    Oak { id, lea, ann, .. } = street
    for days in [20, 70] { _ = street.add(bin(days)) }
    (pine, ash) =
      (new_block(lea, id, "Pine St"), new_block(lea, id, "ash St", [(40, 9), (20, 23), (0, 345)]))
    for block_id in [copy pine, copy ash] {
      _ = lea.send(Server.street_changes.add(id, block_id, ChangeDetails {
        ..bin(20),
        label: "=1+1",
      }))
    }

    _ = lea.send(Server.street_changes.add(id, pine, bin(1)))
    lea.send(Server.blocks.set_retired(id, ash, true))
    tab = ann.open_tab("/n/{id}/changes")
    expect tab.texts(css(".place")) == ["Pine St", "ash St Retired", "Oak St", "Pine St", "Oak St"]
    expect tab.texts(css(".period b")) == ["1.2 a day", "17.3 a day", "17.3 a day", "17.3 a day"]
    expect sheet(ann, id)[1..] == [
      "2027-02-28,Pine St,no,New bin,0,0,,0,0,,Not enough cleanings",
      "2027-02-09,ash St,yes,'=1+1,23,20,1.2,345,20,17.3,Up 1,400%",
      "2027-02-09,Oak St,no,New bin,728,42,17.3,0,0,,Not enough cleanings",
      "2027-02-09,Pine St,no,'=1+1,0,0,,0,0,,Not enough cleanings",
      "2026-12-21,Oak St,no,New bin,0,0,,728,42,17.3,Not enough cleanings",
    ]

    lea.send(Server.blocks.delete(id, Seen.of(copy lea.send(Server.blocks.list(id))[1])))
    tab.reload()
    expect tab.texts(css(".place")) == ["ash St Retired", "Oak St", "Oak St"]
  })
}

test "a long list comes a page at a time, and the spreadsheet has all of it" {
  play(() => {
    Oak { id, oak, lea, ann } = oak_street(four_cleanings)
    for block_id in [oak, new_block(lea, id, "Ash St")] {
      for days in 0..14 {
        _ = lea.send(Server.street_changes.add(id, block_id, bin(days)))
      }
    }

    tab = ann.open_tab("/n/{id}/changes")
    expect tab.count(css(".place")) == 25
    tab.click("Next page")
    expect tab.texts(css(".place")) == ["Oak St", "Ash St", "Oak St"]
    expect tab.texts(css("td:first-child")) == ["Feb 17, 2027", "Feb 16, 2027", "Feb 16, 2027"]
    expect sheet(ann, id).size == 29
  })
}

test "nobody outside the crew gets the list or its spreadsheet" {
  play(() => {
    street = oak_street(four_cleanings)
    Oak { id, lea, ann, .. } = street
    _ = street.add(bin(28))
    lea.send(Server.crew.remove(id, id_in_crew(ann, id)))
    for (outsider, status) in [(ann, 404), (signed_in("admin"), 404), (anonymous(), 401)] {
      expect outsider.post_call(Server.change_log.page(id, 1, 25)).status() == status
      expect outsider.get("/downloads/{id}/street-changes.csv").status() == status
    }
  })
}
