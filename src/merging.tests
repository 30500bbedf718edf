// test/full_neighborhood.py merges blocks in a neighborhood that's at its limits.
import calls { Edit }
import tasks
import extra/data_table { Query }
import server/scenarios { TestClient, anonymous, kill, start, wait }
import ./account { joined, signed_in }
import ./crew
import ./fixtures {
  Oak, ago, bin, id_in_crew, move_to_honolulu, new_block, oak_street, pickup, start_elmwood,
  volunteer,
}
import ./litter
import ./main { play }
import ./report_log { Entry }
import ./reports { Pickup }
import ./street_changes
import ./change_log

with scenarios

// Lea leads, and Ann volunteers. `st` is Oak St, and `street` is Oak Street.
pub data Doubled {
  id: Text,
  lea: TestClient,
  ann: TestClient,
  st: ListedBlock,
  street: ListedBlock,
}

// Oak St has Lea's two cleanings, and shows 4 a day and 84. Oak Street has Ann's, and shows 2
// and 14.
pub fn doubled_oak() -> Doubled {
  Oak { id, oak, lea, ann } = oak_street([(63, 500), (21, 168)])
  st = noted(lea, id, oak, "North side")
  street = noted(lea, id, new_block(lea, id, "Oak Street"), "By the shops")
  with_note = Pickup { ..pickup(street.id, ago(35), 560), note: "Cups" }
  for made in [with_note, pickup(street.id, ago(7), 56)] {
    _ = ann.send(Server.reports.add(id, made))
  }

  Doubled { id, lea, ann, st, street }
}

fn listed(person: TestClient, id: Str, block_id: Str) -> ListedBlock {
  person.send(Server.litter.record(id, block_id)).block
}

fn noted(leader: TestClient, id: Str, block_id: Str, note: state.Note) -> ListedBlock {
  seen = listed(leader, id, block_id).details
  _ = leader.send(Server.blocks.update(id, block_id, Edit.of(seen, blocks.Details {
    ..seen,
    note,
  })))

  listed(leader, id, block_id)
}

pub fn Doubled.retired(self, block: ListedBlock) -> ListedBlock {
  @lea.send(Server.blocks.set_retired(@id, block.id, true))
  listed(@lea, @id, block.id)
}

pub fn Doubled.record(self, block: ListedBlock, details: ChangeDetails) -> Text {
  @lea.send(Server.street_changes.add(@id, block.id, details))
}

pub fn Doubled.merge(self, double: ListedBlock, kept: ListedBlock) {
  @lea.send(Server.merging.merge(@id, Seen.of(double), Seen.of(kept)))
}

// Newest first.
pub fn Doubled.entries(self) -> List<Entry> {
  @lea.send(Server.report_log.page(@id, none, Query {})).rows
}

// The blocks, their figures, the reports and the street changes, as Lea is sent them.
pub fn Doubled.everything(self) -> List<List<u8>> {
  replies = [
    @lea.post_call(Server.litter.overview(@id)),
    @lea.post_call(Server.report_log.page(@id, none, Query {})),
    @lea.post_call(Server.change_log.page(@id, 1, 100)),
  ]
  expect replies.all(it => it.status() == 200)
  replies.map(it => it.body.bytes)
}

fn Doubled.expect_refused(self, double: ListedBlock, kept: ListedBlock, why: Str) {
  before = @everything()
  expect @merge(double, kept) fails e and e.message.contains(why)
  expect @everything() == before
}

test "a merge moves the reports as the leader's correction, and changes nothing else" {
  play(() => {
    oak = doubled_oak()
    Doubled { id, lea, ann, st, street } = oak
    ash = new_block(lea, id, "Ash St", [(50, 9), (40, 30)])
    _ = lea.send(Server.street_changes.add(id, ash, bin(28)))
    (entries, roster) = (oak.entries(), lea.send(Server.crew.list(id)))
    ashs = lea.send(Server.litter.record(id, ash))

    oak.merge(street, st)
    kill()
    start([])
    expect lea.send(Server.blocks.list(id)) == [st, ashs.block]
    expect oak.entries() == entries.map(it => if it.block != "Oak Street" {
      copy it
    } else {
      Entry {
        ..it,
        pickup: Pickup { ..it.pickup, block_id: st.id },
        block: "Oak St",
        corrected_by: "lea",
      }
    })

    expect lea.send(Server.crew.list(id)) == roster
    now = lea.send(Server.litter.record(id, ash))
    expect now.reading == ashs.reading and now.changes == ashs.changes
    expect ann.get("/downloads/{id}/reports.csv").contains("2027-01-25,Oak St,560,yes,ann,Cups")

    last = copy oak.entries()[0]
    _ = ann.send(
      Server.reports.update(id, last.id, Edit.of(last.pickup, pickup(st.id, ago(7), 57)))
    )
    expect oak.entries()[0].pickup.pieces == 57 and oak.entries()[0].corrected_by is none
  })
}

test "the kept block keeps its own name and note, and the other's name is free again" {
  play(() => {
    oak = doubled_oak()
    Doubled { id, lea, st, street, .. } = oak
    oak.merge(st, street)
    kept = lea.send(Server.litter.record(id, street.id))
    expect kept.block == street and kept.reading.lying == 98
    fresh = new_block(lea, id, "Oak St")
    expect lea.send(Server.report_log.page(id, fresh, Query {})).total == 0
  })
}

// Each is for Oak St or for Oak Street. Few days and sizes are used, so that some coincide.
type WeeksAgo = Int where 0 <= it <= 12
data Made { is_on_double: Bool, weeks_ago: WeeksAgo, kind: MadeKind }
type MadeKind = full(u8) | partial | street_change

test "a merged block reads as one that had everything from the start" (all: List<Made>) {
  set_time_limit(120s)
  play(() => {
    lea = joined("lea")
    id = start_elmwood(lea)
    lea.send(Server.blocks.add(id, "Double\nKept\nWhole"))
    [double, kept, whole] = lea.send(Server.blocks.list(id)) else panic("three were added")
    var changed = Set<Int>()
    for made in all {
      days = 7 * made.weeks_ago
      if made.kind is :street_change and not changed.add(days) { continue }
      for block_id in [if made.is_on_double { double.id } else { kept.id }, whole.id] {
        _ = match made.kind {
          :full(pieces) =>
            lea.send(Server.reports.add(id, pickup(block_id, ago(days), pieces), may_repeat: true))
          :partial => lea.send(
            Server.reports.add(id, pickup(block_id, ago(days), 30, :partial), may_repeat: true)
          )
          :street_change => lea.send(Server.street_changes.add(id, block_id, ChangeDetails {
            ..bin(days),
            label: "Bin {days}",
          }))
        }
      }
    }

    lea.send(Server.merging.merge(id, Seen.of(double), Seen.of(kept)))
    (merged, model) =
      (lea.send(Server.litter.record(id, kept.id)), lea.send(Server.litter.record(id, whole.id)))
    expect merged.reading == model.reading and merged.stretches == model.stretches
    expect merged.changes.map(it => (it.details, it.comparison))
      == model.changes.map(it => (it.details, it.comparison))
  })
}

test "only the current leader merges" {
  play(() => {
    oak = doubled_oak()
    Doubled { id, lea, ann, st, street } = oak
    (bo, before) = (volunteer(lea, id, "bo"), oak.everything())
    merging = Server.merging.merge(id, Seen.of(street), Seen.of(st))
    lea.send(Server.crew.hand_over(id, id_in_crew(bo, id)))
    for (person, status) in [
      (copy ann, 403),
      (copy lea, 403),
      (signed_in("admin"), 404),
      (anonymous(), 401),
    ] {
      expect person.post_call(merging).status() == status
      expect person.post_call(Server.merging.preview(id, street.id, st.id)).status() == status
    }

    bo.send(Server.crew.hand_over(id, id_in_crew(lea, id)))
    expect oak.everything() == before
  })
}

test "a merge takes two different blocks of the neighborhood, as the leader saw them" {
  play(() => {
    oak = doubled_oak()
    Doubled { id, lea, st, street, .. } = oak
    oak.expect_refused(st, st, "A block can't be merged into itself.")

    other_id = start_elmwood(lea)
    elsewhere = listed(lea, other_id, new_block(lea, other_id, "Oak St", [(9, 9)]))
    gone = listed(lea, id, new_block(lea, id, "Ash St"))
    lea.send(Server.blocks.delete(id, Seen.of(gone)))
    for missing in [copy elsewhere, gone] {
      oak.expect_refused(street, missing, "That block isn't in this neighborhood's list.")
      oak.expect_refused(missing, st, "That block isn't in this neighborhood's list.")
    }

    expect lea.send(Server.report_log.page(other_id, elsewhere.id, Query {})).total == 1
    renaming = Edit.of(street.details, blocks.Details { ..street.details, name: "Elm St" })
    _ = lea.send(Server.blocks.update(id, street.id, renaming))
    oak.expect_refused(street, st, "has changed")
    oak.expect_refused(st, street, "has changed")
  })
}

test "a merge never puts two street changes on a day, or more than 20 on a block" {
  play(() => {
    oak = doubled_oak()
    Doubled { id, lea, st, street, .. } = oak
    for days in 1..20 {
      _ = oak.record(if days % 2 == 0 { st } else { street }, bin(days))
    }

    last = oak.record(street, bin(2))
    oak.expect_refused(street, st, "Both blocks have a street change on 2027-02-27")

    _ = lea.send(Server.street_changes.update(id, street.id, last, Edit.of(bin(2), bin(0))))
    _ = oak.record(st, bin(20))
    oak.expect_refused(street, st, "at most 20 street changes, and these two have 21")

    lea.send(Server.street_changes.delete(id, street.id, last, Seen.of(bin(0))))
    oak.merge(street, st)
    expect lea.send(Server.litter.record(id, st.id)).changes.map(it => it.details)
      == List.filled_by(20, n => bin(20 - n))
  })
}

test "a merge moves nothing to a retired block" {
  play(() => {
    oak = doubled_oak()
    Doubled { id, lea, st, street, .. } = oak
    (retired, why) = (oak.retired(st), "Oak St is retired")
    oak.expect_refused(street, retired, why)
    ash = listed(lea, id, new_block(lea, id, "Ash St"))
    bin_id = oak.record(ash, bin(3))
    oak.expect_refused(ash, retired, why)

    lea.send(Server.street_changes.delete(id, ash.id, bin_id, Seen.of(bin(3))))
    oak.merge(ash, retired)
    expect lea.send(Server.blocks.list(id)) == [retired, street]
  })
}

test "what a new time zone has left ahead of today can stay where it is, and moves once its day comes" {
  play(() => {
    oak = doubled_oak()
    Doubled { id, lea, st, street, .. } = oak
    record = each("report", "street change")
    _ = if record == "report" {
      lea.send(Server.reports.add(id, pickup(street.id, ago(0), 5)))
    } else {
      oak.record(street, bin(0))
    }

    move_to_honolulu(lea, id)
    oak.expect_refused(street, st, "Oak Street has a {record} for a day that hasn't come")

    oak.merge(st, street)
    wait(1h)
    oak.merge(street, listed(lea, id, new_block(lea, id, "Oak St")))
  })
}

test "a report that races a merge is either moved or refused" {
  set_time_limit(120s)
  play(() => {
    oak = doubled_oak()
    Doubled { id, lea, ann, st, street } = oak
    simulate(only: [], () => {
      replies = tasks.map_index(2, i => match i {
        0 => lea.post_call(Server.merging.merge(id, Seen.of(street), Seen.of(st)))
        else => ann.post_call(Server.reports.add(id, pickup(street.id, ago(1), 10, :partial)))
      })

      blocks = oak.entries().map(it => it.block)
      expect replies[0].status() == 200 and blocks.all(it => it == "Oak St")
      expect (replies[1].status(), blocks.size) is (200, 5) | (404, 4)
    })
  })
}

test "of two opposite merges at once, just one happens" {
  set_time_limit(120s)
  play(() => {
    oak = doubled_oak()
    Doubled { id, lea, st, street, .. } = oak
    pair = [Seen.of(st), Seen.of(street)]
    simulate(only: [], () => {
      replies =
        tasks.map_index(2, i => lea.post_call(Server.merging.merge(id, pair[i], pair[1 - i])))
      expect replies.map(it => it.status()).sorted() == [200, 404]
      expect lea.send(Server.litter.overview(id)).blocks.map(it => it.reading.lying) == [98]
    })
  })
}
