import tasks
import time { Date }
import server/scenarios { anonymous, wait }
import ./account { signed_in }
import ./blocks { Elmwood, elmwood }
import ./crew
import ./main { play }
import ./neighborhoods { start_elmwood }

with scenarios

// A scene starts on 2027-03-01, just after 09:00 UTC.
pub fn pickup(block_id: Str, on_date: Str, pieces: Pieces, outcome: Outcome = :full) -> Pickup {
  date = Date.parse(on_date) else panic("a test's date is valid")
  Pickup { block_id, date, pieces, outcome, note: "" }
}

test "only its author or the leader can change a report" {
  play(() => {
    Elmwood { id, lea, ann, bo, market, .. } = elmwood()
    (first, second) = (pickup(market, "2027-02-01", 9), pickup(market, "2027-02-02", 90))
    report_id = ann.send(Server.reports.add(id, first))
    correction = Server.reports.update(id, report_id, Edit.of(first, second))
    deletion = Server.reports.delete(id, report_id, Seen.of(first))

    for other in [(bo, 403), (signed_in("admin"), 404), (anonymous(), 401)] {
      (person, status) = other
      expect person.post_call(correction).status() == status
      expect person.post_call(deletion).status() == status
    }

    _ = lea.send(correction)
    expect ann.send(deletion) fails e and e.code == "changed_elsewhere"
    _ = ann.send(Server.reports.update(id, report_id, Edit.of(second, first)))
    ann.send(Server.crew.leave(id))
    expect ann.send(deletion) fails e and e.kind is :not_found
    lea.send(deletion)
    expect lea.send(correction) fails e and e.message == "That report has been deleted."
  })
}

test "a day can be reported once it has come in the neighborhood's time zone" {
  play(() => {
    Elmwood { id, ann, market, .. } = elmwood(zone: "Pacific/Honolulu")  // It's 23:00 there.
    reporting = Server.reports.add(id, pickup(market, "2027-03-01", 9))
    expect ann.send(reporting) fails e and e.message.starts_with("That day hasn't come")
    wait(1h)
    _ = ann.send(reporting)
  })
}

test "a block that has reports can only be retired, and they can still be corrected" {
  play(() => {
    Elmwood { id, lea, ann, market, mill, .. } = elmwood()
    (here, there) = (pickup(market, "2027-02-01", 9), pickup(mill, "2027-02-01", 9))
    (here_id, there_id) =
      (ann.send(Server.reports.add(id, here)), ann.send(Server.reports.add(id, there)))
    seen = Seen.of(copy lea.send(Server.blocks.list(id))[0])
    expect lea.send(Server.blocks.delete(id, seen)) fails e and e.message.contains("has reports")

    lea.send(Server.blocks.set_retired(id, market, true))
    expect ann.send(Server.reports.add(id, here)) fails e and e.message.contains("retired")
    expect ann.send(Server.reports.update(id, there_id, Edit.of(there, here))) fails e
      and e.message.contains("retired")
    _ = ann.send(Server.reports.update(id, here_id, Edit.of(here, Pickup { ..here, pieces: 8 })))
  })
}

test "a report can't be for another neighborhood's block" {
  play(() => {
    Elmwood { ann, market, .. } = elmwood()
    reporting = Server.reports.add(start_elmwood(ann), pickup(market, "2027-02-01", 9))
    expect ann.send(reporting) fails e and e.kind is :not_found
  })
}

test "if the author and the leader correct a report at once, just one is saved" {
  play(() => {
    Elmwood { id, lea, ann, market, .. } = elmwood()
    first = pickup(market, "2027-02-01", 9)
    (report_id, people) = (ann.send(Server.reports.add(id, first)), [lea, ann])
    simulate(only: [], () => {
      replies = tasks.map_index(2, i => {
        change = Edit.of(first, Pickup { ..first, pieces: 20 + i })
        people[i].post_call(Server.reports.update(id, report_id, change))
      })

      expect replies.count(reply => reply.status() == 200) == 1
    })
  })
}

test "if a block is deleted just as it's reported, only one of those is saved" {
  play(() => {
    Elmwood { id, lea, ann, market, .. } = elmwood()
    seen = Seen.of(copy lea.send(Server.blocks.list(id))[0])
    simulate(only: [], () => {
      replies = tasks.map_index(2, i => match i {
        0 => ann.post_call(Server.reports.add(id, pickup(market, "2027-02-01", 9)))
        else => lea.post_call(Server.blocks.delete(id, seen))
      })

      (pickups, listed) =
        (lea.send(Server.crew.list(id)).total.pickups, lea.send(Server.blocks.list(id)).size)
      expect (replies[0].status(), replies[1].status(), pickups, listed) is (200, 400, 1, 2)
        | (404, 200, 0, 1)
    })
  })
}
