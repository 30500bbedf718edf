import tasks
import test_tabs { css }
import server/scenarios { TestClient, anonymous, wait }
import ./account { signed_in }
import ./blocks
import ./crew
import ./fixtures { Elmwood, dated, elmwood, id_in_crew, pickup, start_elmwood }
import ./main { play }

with scenarios

test "only its author or the leader can change a report" {
  play(() => {
    Elmwood { id, lea, ann, bo, market, .. } = elmwood()
    (first, second) =
      (pickup(market, dated("2027-02-01"), 9), pickup(market, dated("2027-02-02"), 90))
    report_id = ann.send(Server.reports.add(id, first))
    correction = Server.reports.update(id, report_id, Edit.of(first, second))
    deletion = Server.reports.delete(id, report_id, Seen.of(first))

    for other in [(bo, 403), (signed_in("admin"), 404), (anonymous(), 401)] {
      (person, status) = other
      expect person.post_call(correction).status() == status
      expect person.post_call(deletion).status() == status
    }

    _ = lea.send(correction)
    expect ann.send(deletion) fails e and e.code == "changed_elsewhere"
    _ = ann.send(Server.reports.update(id, report_id, Edit.of(second, first)))
    ann.send(Server.crew.leave(id))
    expect ann.send(deletion) fails e and e.kind is :not_found
    lea.send(deletion)
    expect lea.send(correction) fails e and e.message == "That report has been deleted."
  })
}

test "a day can be reported once it has come in the neighborhood's time zone" {
  play(() => {
    Elmwood { id, ann, market, .. } = elmwood(zone: "Pacific/Honolulu")  // It's 23:00 there.
    reporting = Server.reports.add(id, pickup(market, dated("2027-03-01"), 9))
    expect ann.send(reporting) fails e and e.message.starts_with("That day hasn't come")
    wait(1h)
    _ = ann.send(reporting)
  })
}

test "a block that has reports can only be retired, and they can still be corrected" {
  play(() => {
    Elmwood { id, lea, ann, market, mill, .. } = elmwood()
    (here, there) = (pickup(market, dated("2027-02-01"), 9), pickup(mill, dated("2027-02-01"), 9))
    (here_id, there_id) =
      (ann.send(Server.reports.add(id, here)), ann.send(Server.reports.add(id, there)))
    seen = Seen.of(copy lea.send(Server.blocks.list(id))[0])
    expect lea.send(Server.blocks.delete(id, seen)) fails e and e.message.contains("has reports")

    lea.send(Server.blocks.set_retired(id, market, true))
    expect ann.send(Server.reports.add(id, here)) fails e and e.message.contains("retired")
    expect ann.send(Server.reports.update(id, there_id, Edit.of(there, here))) fails e
      and e.message.contains("retired")
    _ = ann.send(Server.reports.update(id, here_id, Edit.of(here, Pickup { ..here, pieces: 8 })))
  })
}

test "a report can't be for another neighborhood's block" {
  play(() => {
    Elmwood { ann, market, .. } = elmwood()
    reporting = Server.reports.add(start_elmwood(ann), pickup(market, dated("2027-02-01"), 9))
    expect ann.send(reporting) fails e and e.kind is :not_found
  })
}

test "if the author and the leader correct a report at once, just one is saved" {
  play(() => {
    Elmwood { id, lea, ann, market, .. } = elmwood()
    first = pickup(market, dated("2027-02-01"), 9)
    (report_id, people) = (ann.send(Server.reports.add(id, first)), [lea, ann])
    simulate(only: [], () => {
      replies = tasks.map_index(2, i => {
        change = Edit.of(first, Pickup { ..first, pieces: 20 + i })
        people[i].post_call(Server.reports.update(id, report_id, change))
      })

      expect replies.count(reply => reply.status() == 200) == 1
    })
  })
}

test "if a block is deleted just as it's reported, only one of those is saved" {
  play(() => {
    Elmwood { id, lea, ann, market, .. } = elmwood()
    seen = Seen.of(copy lea.send(Server.blocks.list(id))[0])
    simulate(only: [], () => {
      replies = tasks.map_index(2, i => match i {
        0 => ann.post_call(Server.reports.add(id, pickup(market, dated("2027-02-01"), 9)))
        else => lea.post_call(Server.blocks.delete(id, seen))
      })

      (pickups, listed) =
        (lea.send(Server.crew.list(id)).total.pickups, lea.send(Server.blocks.list(id)).size)
      expect (replies[0].status(), replies[1].status(), pickups, listed) is (200, 400, 1, 2)
        | (404, 200, 0, 1)
    })
  })
}

// ## Deleting all of someone's reports

// Ann has 3 reports in Elmwood, where Bo has 1. She has 2 more in her own neighborhood, whose id
// is returned too.
fn reported_here_and_elsewhere() -> (Elmwood, Text) {
  place = elmwood()
  Elmwood { id, ann, bo, market, mill, .. } = place
  other_id = start_elmwood(ann)
  ann.send(Server.blocks.add(other_id, "Oak St"))
  oak = copy ann.send(Server.blocks.list(other_id))[0].id
  for i, block_id in [market, mill, market] {
    _ = ann.send(Server.reports.add(id, pickup(block_id, dated("2027-02-01"), i + 1)))
  }

  for pieces in 1..=2 {
    _ = ann.send(Server.reports.add(other_id, pickup(oak, dated("2027-02-01"), pieces)))
  }

  _ = bo.send(Server.reports.add(id, pickup(market, dated("2027-02-01"), 50)))
  (place, other_id)
}

fn count_saved(person: TestClient, id: Str) -> Int {
  person.send(Server.crew.list(id)).total.pickups
}

test "the leader is asked again if the count has changed, and can delete after a removal"
    with test_tabs {
  play(() => {
    (Elmwood { id, lea, ann, mill, .. }, other_id) = reported_here_and_elsewhere()
    tab = lea.open_tab("/n/{id}/crew")
    for step in ["Options for ann", "Delete all their reports"] { tab.click(step) }
    _ = ann.send(Server.reports.add(id, pickup(mill, dated("2027-02-02"), 4)))

    // What counts is the number in the question, even once the screen behind it has caught up.
    wait(each(0s, 15s))
    expect tab.is_visible("Delete ann's 3 reports?")
    tab.click("Delete")
    expect tab.is_visible("Delete ann's 4 reports?") and count_saved(lea, id) == 5
    expect tab.has_text(css("dialog"), "The count has changed, so nothing was deleted.")

    for step in ["Cancel", "Options for ann", "Remove from the crew", "Remove"] { tab.click(step) }
    expect tab.texts(css("section .person small")) == ["10 pieces in 4 pickups"]
    expect count_saved(lea, id) == 5

    tab.click("Options for ann")
    expect not tab.is_visible("Hand over the lead")
    for step in ["Delete all their reports", "Delete"] { tab.click(step) }
    expect tab.is_visible("Deleted 4 reports.") and not tab.is_visible("No longer in the crew")
    expect tab.texts(css("hgroup p")) == ["50 pieces in 1 pickup"]
    expect count_saved(ann, other_id) == 2
  })
}

test "the leader is still asked again if the person adds a report and leaves meanwhile"
    with test_tabs {
  play(() => {
    (Elmwood { id, lea, ann, mill, .. }, _) = reported_here_and_elsewhere()
    tab = lea.open_tab("/n/{id}/crew")
    for step in ["Options for ann", "Delete all their reports"] { tab.click(step) }
    _ = ann.send(Server.reports.add(id, pickup(mill, dated("2027-02-02"), 4)))
    ann.send(Server.crew.leave(id))
    wait(each(0s, 15s))
    tab.click("Delete")
    expect tab.is_visible("Delete ann's 4 reports?")
    tab.click("Delete")
    expect count_saved(lea, id) == 1
  })
}

test "the leader can delete their own reports, and is told if they've already gone" with test_tabs {
  play(() => {
    Elmwood { id, lea, mill, .. } = elmwood()
    _ = lea.send(Server.reports.add(id, pickup(mill, dated("2027-02-02"), 4)))
    tab = lea.open_tab("/n/{id}/crew")
    for step in ["Options for lea", "Delete all your reports"] { tab.click(step) }
    expect tab.is_visible("Delete lea's 1 report?")
    expect lea.send(Server.reports.delete_all_by(id, id_in_crew(lea, id), 1)) == :done
    tab.click("Delete")
    expect tab.is_visible("lea no longer has any reports here.")
  })
}

test "only the leader deletes someone's reports at once, and only with the right count" {
  play(() => {
    (Elmwood { id, lea, ann, bo, .. }, _) = reported_here_and_elsewhere()
    ann_id = id_in_crew(ann, id)
    for (person, status) in [(ann, 403), (bo, 403), (signed_in("admin"), 404), (anonymous(), 401)] {
      expect person.post_call(Server.reports.delete_all_by(id, ann_id, 3)).status() == status
    }

    for wrong in [-1, 0, 2, 4, 5] {
      expect lea.send(Server.reports.delete_all_by(id, ann_id, wrong)) == :count_changed(3)
    }

    expect count_saved(lea, id) == 4
  })
}

test "a report that's added just as its author's others are deleted is never lost" {
  play(() => {
    (Elmwood { id, lea, ann, mill, .. }, _) = reported_here_and_elsewhere()
    ann_id = id_in_crew(ann, id)
    simulate(only: [], () => {
      (deletion, _) = tasks.all(
        () => lea.send(Server.reports.delete_all_by(id, ann_id, 3)),
        () => ann.send(Server.reports.add(id, pickup(mill, dated("2027-02-02"), 4))),
      )
      expect (deletion, count_saved(lea, id)) is (:done, 2) | (:count_changed(4), 5)
    })
  })
}
