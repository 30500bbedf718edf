// The questions that the page asks before something that's hard to undo.
import test_tabs { css }
import extra/data_table { Query }
import server/scenarios { TestClient, wait }
import ./crew { Crew }
import ./fixtures { Oak, bin, new_block, oak_street, two_cleanings }
import ./litter { Overview }
import ./main { play }
import ./report_log { Entry }

with scenarios, test_tabs

test "Cancel closes each question, and changes nothing" {
  play(() => {
    street = oak_street(two_cleanings)
    Oak { id, oak, lea, ann } = street
    _ = street.add(bin(28))
    _ = new_block(lea, id, "Ash St")  // It has no reports, so it could be deleted.
    before = saved(street)

    cases: List<(TestClient, Text, List<Text>, Text)> = [
      (lea, "blocks/{oak}", ["Options for 20 pieces from Oak St", "Delete"], "Delete this report?"),
      (
        lea,
        "blocks/{oak}",
        ["Options for New bin on Feb 1, 2027", "Delete"],
        "Delete this street change?",
      ),
      (lea, "manage", ["Options for Ash St", "Delete"], "Delete Ash St?"),
      (lea, "crew", ["Replace link"], "Replace the invitation link?"),
      (lea, "crew", ["Options for ann", "Remove from the crew"], "Remove ann?"),
      (lea, "crew", ["Options for ann", "Hand over the lead"], "Make ann the leader?"),
      (ann, "crew", ["Leave the crew"], "Leave this crew?"),
    ]
    for (person, screen, steps, question) in cases {
      tab = person.open_tab("/n/{id}/{screen}")
      for step in steps { tab.click(step) }
      expect tab.is_visible(question)
      tab.click("Cancel")
      wait(1s)
      expect tab.count(css("dialog")) == 0 and tab.address() == "/n/{id}/{screen}"
      expect saved(street) == before
      tab.close()
    }
  })
}

// The crew and its link, the blocks with their street changes, and the reports.
fn saved(street: Oak) -> (Crew, Overview, List<Entry>) {
  Oak { id, lea, .. } = street
  (
    lea.send(Server.crew.list(id)),
    lea.send(Server.litter.overview(id)),
    lea.send(Server.report_log.page(id, none, Query {})).rows,
  )
}
