// A new report that has the same block, date and pieces as a saved one.
import calls { Edit, Seen }
import tasks
import test_tabs { css }
import server/scenarios { wait }
import ../share/repeats
import ./browsing { fill_in_report, rate_shown }
import ./crew
import ./fixtures { Elmwood, Oak, ago, dated, elmwood, oak_street, pickup, two_cleanings }
import ./main { play }
import ./reports

with scenarios, test_tabs

test "a haul that someone has already reported only counts once it's confirmed" {
  play(() => {
    Oak { id, ann, .. } = oak_street(two_cleanings)
    tab = ann.open_tab("/n/{id}")
    fill_in_report(tab, "Oak St", "20", outcome: :partial, day: "{ago(7)}", note: "With Lea")
    tab.click("Save report")
    expect rate_shown(tab) == "2"
    expect tab.has_text(css("body"), "already been reported by lea.")

    tab.click("Go back")
    expect rate_shown(tab) == "2" and tab.is_checked("No, only part")
    expect ["Day", "Pieces collected", "Note (optional)"].map(it => tab.value(it))
      == ["2027-02-22", "20", "With Lea"]

    for step in ["Save report", "Count both"] { tab.click(step) }
    expect rate_shown(tab) == "4" and not tab.is_visible("Save report")
  })
}

test "after backing out, a different count is saved with no question" {
  play(() => {
    Oak { id, ann, .. } = oak_street(two_cleanings)
    tab = ann.open_tab("/n/{id}")
    fill_in_report(tab, "Oak St", "20", outcome: :partial, day: "{ago(7)}", note: "With Lea")
    tab.click("Save report")
    tab.press("escape")
    tab.type("Pieces collected", "21")
    tab.click("Save report")
    expect rate_shown(tab) == "4.1" and not tab.is_visible("Save report")
  })
}

test "a stray Enter doesn't confirm a repeat" {
  play(() => {
    Oak { id, ann, .. } = oak_street(two_cleanings)
    tab = ann.open_tab("/n/{id}")
    fill_in_report(tab, "Oak St", "20", outcome: :partial, day: "{ago(7)}", note: "With Lea")
    tab.click("Save report")
    tab.press("enter")
    expect rate_shown(tab) == "2"
  })
}

test "a confirmed repeat is saved once whatever the network does, and the next form is blank" {
  play(() => {
    Oak { id, ann, .. } = oak_street(two_cleanings)
    tab = ann.open_tab("/n/{id}")
    fill_in_report(tab, "Oak St", "20", outcome: :partial, day: "{ago(7)}", note: "With Lea")
    tab.click("Save report")
    tab.set_network(each(:lost_request(1), :lost_reply(1), :repeat(5s)))
    tab.click("Count both")
    wait(45s)
    expect rate_shown(tab) == "4"
    tab.click("Report a pickup")
    expect tab.value("Pieces collected") == ""
  })
}

test "only a saved report with the same block, day and pieces is asked about" {
  play(() => {
    Elmwood { id, lea, ann, bo, market, mill } = elmwood()
    first = pickup(market, dated("2027-02-01"), 20)
    (other, spotless) =
      (pickup(market, dated("2027-02-01"), 21), pickup(market, dated("2027-02-01"), 0))
    _ = ann.send(Server.reports.add(id, first))
    for made in [
      pickup(mill, dated("2027-02-01"), 20),
      pickup(market, dated("2027-02-02"), 20),
      spotless,
      spotless,
    ] {
      _ = bo.send(Server.reports.add(id, made))
    }

    // A correction isn't asked about, and it changes what a new report repeats.
    bos_id = bo.send(Server.reports.add(id, other))
    _ = lea.send(Server.reports.update(id, bos_id, Edit.of(other, first)))
    _ = bo.send(Server.reports.add(id, other))
    _ = ann.send(Server.reports.add(id, first, may_repeat: true))
    expect bo.send(Server.reports.add(id, first)) fails e
      and e.message.ends_with("by ann and bo (you).")

    bo.send(Server.reports.delete(id, bos_id, Seen.of(first)))
    ann.send(Server.crew.leave(id))
    expect bo.send(Server.reports.add(id, first)) fails e and e.message.ends_with("by ann.")
  })
}

test "if two people report one haul at once, the second is asked" {
  play(() => {
    Elmwood { id, ann, bo, market, .. } = elmwood()
    (reporting, people) =
      (Server.reports.add(id, pickup(market, dated("2027-02-01"), 20)), [ann, bo])
    simulate(only: [], () => {
      replies = tasks.map_index(2, i => people[i].post_call(reporting))
      expect replies.count(it => it.status() == 200) == 1
      expect replies.count(it => it.contains(repeats.refusal_code)) == 1
    })
  })
}
