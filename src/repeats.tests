// A new report that has the same block, date and pieces as a saved one, and the question that
// the page asks about it.
import calls { Edit, Seen }
import tasks
import test_tabs { BrowserTab, css }
import server/scenarios { becomes_true, wait }
import ../share/repeats
import ./browsing { Connection, fill_in_report, notices, phone, rate_shown, refused_with }
import ./crew
import ./fixtures {
  Elmwood, Oak, ago, cleaned_today, dated, elmwood, oak_street, pickup, two_cleanings,
}
import ./main { play }
import ./reports

with scenarios, test_tabs

// ## The question

// Ann's tab, once she has sent the day and the pieces of Lea's last cleaning again.
fn being_asked() -> BrowserTab {
  Oak { id, ann, .. } = oak_street(two_cleanings)
  tab = ann.open_tab("/n/{id}")
  fill_in_report(tab, "Oak St", "20", outcome: :partial, day: "{ago(7)}", note: "With Lea")
  tab.click("Save report")
  tab
}

test "a haul that someone has already reported only counts once it's confirmed" {
  play(() => {
    tab = being_asked()
    expect rate_shown(tab) == "2"
    expect tab.has_text(css("body"), "already been reported by lea.")

    tab.click("Go back")
    expect rate_shown(tab) == "2" and tab.is_checked("No, only part")
    expect ["Day", "Pieces collected", "Note (optional)"].map(it => tab.value(it))
      == ["2027-02-22", "20", "With Lea"]

    for step in ["Save report", "Count both"] { tab.click(step) }
    expect rate_shown(tab) == "4" and not tab.is_visible("Save report")
  })
}

test "after backing out, a different count is saved with no question" {
  play(() => {
    tab = being_asked()
    tab.press("escape")
    tab.type("Pieces collected", "21")
    tab.click("Save report")
    expect rate_shown(tab) == "4.1" and not tab.is_visible("Save report")
  })
}

test "a stray Enter doesn't confirm a repeat" {
  play(() => {
    tab = being_asked()
    tab.press("enter")
    expect rate_shown(tab) == "2"
  })
}

test "a confirmed repeat is saved once whatever the network does, and the next form is blank" {
  play(() => {
    tab = being_asked()
    tab.set_network(each(:lost_request(1), :lost_reply(1), :repeat(5s)))
    tab.click("Count both")
    wait(45s)
    expect rate_shown(tab) == "4"
    tab.click("Report a pickup")
    expect tab.value("Pieces collected") == ""
  })
}

// ## Which reports are repeats

test "only a saved report with the same block, day and pieces is asked about" {
  play(() => {
    Elmwood { id, lea, ann, bo, market, mill } = elmwood()
    first = pickup(market, dated("2027-02-01"), 20)
    (other, spotless) =
      (pickup(market, dated("2027-02-01"), 21), pickup(market, dated("2027-02-01"), 0))
    _ = ann.send(Server.reports.add(id, first))
    for made in [
      pickup(mill, dated("2027-02-01"), 20),
      pickup(market, dated("2027-02-02"), 20),
      spotless,
      spotless,
    ] {
      _ = bo.send(Server.reports.add(id, made))
    }

    // A correction isn't asked about, and it changes what a new report repeats.
    bos_id = bo.send(Server.reports.add(id, other))
    _ = lea.send(Server.reports.update(id, bos_id, Edit.of(other, first)))
    _ = bo.send(Server.reports.add(id, other))
    _ = ann.send(Server.reports.add(id, first, may_repeat: true))
    expect bo.send(Server.reports.add(id, first)) fails e
      and e.message.ends_with("by ann and bo (you).")

    bo.send(Server.reports.delete(id, bos_id, Seen.of(first)))
    ann.send(Server.crew.leave(id))
    expect bo.send(Server.reports.add(id, first)) fails e and e.message.ends_with("by ann.")
  })
}

test "if two people report one haul at once, the second is asked" {
  play(() => {
    Elmwood { id, ann, bo, market, .. } = elmwood()
    (reporting, people) =
      (Server.reports.add(id, pickup(market, dated("2027-02-01"), 20)), [ann, bo])
    simulate(only: [], () => {
      replies = tasks.map_index(2, i => people[i].post_call(reporting))
      expect replies.count(it => it.status() == 200) == 1
      expect replies.count(it => it.contains(repeats.refusal_code)) == 1
    })
  })
}

// ## The notices after a report is saved, with or without the question

const thanks = "Thank you! Your pickup is saved. [Dismiss: ×]"

test "after Count both, the thanks is the only notice, and the next form is blank" {
  set_time_limit(120s)
  play(() => {
    Oak { id, oak, ann, .. } = oak_street(cleaned_today)
    tab = phone(ann, each("/n/{id}", "/n/{id}/blocks/{oak}"))
    expect rate_shown(tab) == "4"
    fill_in_report(tab, "Oak St", "40", note: each(none, some("Cups")))
    for step in ["Save report", "Count both"] { tab.click(step) }
    expect notices(tab, ann) == [thanks]
    wait(1m)
    expect notices(tab, ann).is_empty() and rate_shown(tab) == "8"
    tab.click("Report a pickup")
    expect tab.value("Pieces collected") == "" and tab.value("Note (optional)") == ""
  })
}

test "after Go back, another count is saved with no question and no warning" {
  play(() => {
    Oak { id, ann, .. } = oak_street(cleaned_today)
    tab = phone(ann, "/n/{id}")
    fill_in_report(tab, "Oak St", "40")
    for step in ["Save report", "Go back"] { tab.click(step) }
    expect tab.value("Pieces collected") == "40"
    tab.type("Pieces collected", "30")
    tab.click("Save report")
    expect notices(tab, ann) == [thanks] and rate_shown(tab) == "7"
  })
}

// What may come between a first press of "Save report" and the one that saves it.
type Detour = goes_back | escapes_question | mistypes_count | picks_tomorrow | cancels_and_reopens
type Detours = List<Detour> where it.size <= 3

fn take_detour(tab: BrowserTab, detour: Detour) {
  match detour {
    :goes_back => for step in ["Save report", "Go back"] { tab.click(step) }
    :escapes_question => {
      tab.click("Save report")
      tab.press("escape")
    }
    :mistypes_count => refused_with(tab, "Pieces collected", "4o")
    :picks_tomorrow => refused_with(tab, "Day", "2027-03-02")
    :cancels_and_reopens => {
      for step in ["Save report", "Go back", "Cancel"] { tab.click(step) }
      fill_in_report(tab, "Oak St", "40")
    }
  }
}

type Afterward = stays | reloads | leaves_and_returns

test "however a report came to be saved, the page never says that it may not be" (
  detours: Detours,
  is_repeat: Bool,
  connection: Connection,
  afterward: Afterward,
) {
  play(() => {
    Oak { id, ann, .. } = oak_street(cleaned_today)
    tab = ann.open_tab("/n/{id}")
    tab.resize(390, 800)
    fill_in_report(tab, "Oak St", "40", note: "Cups")
    for detour in detours { take_detour(tab, detour) }
    if is_repeat { tab.click("Save report") } else { tab.type("Pieces collected", "30") }
    tab.set_network(connection.mode)
    tab.click(if is_repeat { "Count both" } else { "Save report" })
    expect becomes_true(30s, () => tab.has_text(css("body"), "Your pickup is saved."))
    expect notices(tab, ann) == [thanks]

    match afterward {
      :stays => {}
      :reloads => tab.reload()
      :leaves_and_returns => {
        tab.click("Crew")
        tab.back()
      }
    }

    wait(1m)
    expect notices(tab, ann).is_empty() and rate_shown(tab) == if is_repeat { "8" } else { "7" }
  })
}
