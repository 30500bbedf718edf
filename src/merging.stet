// Merging a block that was listed twice into the one that's kept. In each export, `id` is the
// neighborhood's.
import calls { Seen }
import server/backend { Now, Tx, User }
import server/private_rows { Private }
import ./access { Member, saved_changes, saved_report }
import ./blocks { ListedBlock }
import ./limits { street_changes_per_block }
import ./state { Report, State, StreetChange, StreetChanges }
import ./street_changes { ChangeDetails }

// What the leader is asked to confirm.
pub data Preview { double: ListedBlock, kept: ListedBlock, reports: Int, street_changes: Int }

// This refuses whatever `merge` would, so that nobody confirms one in vain.
export query preview(
  user: User,
  db: State,
  now: Now,
  id: Text,
  double_id: Text,
  kept_id: Text,
) -> Preview {
  claim succeeds == (access.leads(db, id, user.id) and can_merge(db, id, double_id, kept_id, now))

  leader = access.leader(db, user, id)
  check_can_merge(db, leader, double_id, kept_id, now)
  Preview {
    double: ListedBlock(double_id, access.block(db, leader, double_id)),
    kept: ListedBlock(kept_id, access.block(db, leader, kept_id)),
    reports: db.reports.count_by(it => it.block, (id, double_id)),
    street_changes: access.street_changes(db, leader, double_id).size,
  }
}

// Moves whatever `double` has by now to `kept`, and deletes it.
export mutation merge(
  user: User,
  edit db: State,
  edit tx: Tx,
  id: Text,
  double: Seen<ListedBlock>,
  kept: Seen<ListedBlock>,
) {
  spec from = double.value.id
  spec into = kept.value.id
  claim succeeds
    == (access.leads(old db, id, user.id)
      and is_as_seen(old db, id, double)
      and is_as_seen(old db, id, kept)
      and can_merge(old db, id, from, into, old tx.now))
  claim if fails { identical(db, old db) }
  claim if succeeds { are_reports_moved(old db, db, id, from, into, user.id) }
  claim if succeeds { are_changes_moved(old db, db, id, from, into) }
  claim if succeeds {
    db.blocks.row((id, from)) is none and db.blocks.differs_only_at(old db.blocks, (id, from))
  }

  // No report that it saves is on a retired block, or for a day that hasn't come.
  claim every ids: (Text, Text) {
    db.reports.row(ids) == (old db).reports.row(ids)
      or (saved_report(db, ids.0, ids.1) is some(saved)
        and db.blocks.row((ids.0, saved.block_id))?.is_retired == false
        and db.neighborhoods.row(ids.0) is some(place)
        and saved.date <= place.date_at(tx.now))
  }

  // Nobody's totals change, since no report comes, goes or is credited differently.
  claim identical(db.crew, old db.crew) and identical(db.neighborhoods, old db.neighborhoods)
  claim every ids: (Text, Text) {
    (was, saved) = (saved_report(old db, ids.0, ids.1), saved_report(db, ids.0, ids.1))
    saved?.author_id == was?.author_id and saved?.pieces == was?.pieces
  }

  (leader, double_id, kept_id) = (access.leader(db, user, id), double.value.id, kept.value.id)
  double.check_unchanged(ListedBlock(double_id, access.block(db, leader, double_id)))
  kept.check_unchanged(ListedBlock(kept_id, access.block(db, leader, kept_id)))
  check_can_merge(db, leader, double_id, kept_id, tx.now)

  move_reports(edit db, leader, double_id, kept_id)
  move_street_changes(edit db, leader, double_id, kept_id)
  db.blocks.remove((id, double_id))
}

// A merge is no exception to the rules on what a block takes, and it may drop nothing to fit them.
fn check_can_merge(db: State, leader: Member, double_id: Str, kept_id: Str, now: Moment) {
  proved require db.neighborhoods.row(leader.neighborhood_id) == leader.neighborhood
  claim succeeds == can_merge(db, leader.neighborhood_id, double_id, kept_id, now)

  if double_id == kept_id { fail calls.invalid("A block can't be merged into itself.") }
  (double, kept) = (access.block(db, leader, double_id), access.block(db, leader, kept_id))
  reports = access.reports_for(db, leader, double_id)
  changes = access.street_changes(db, leader, double_id)
  if kept.is_retired and not (reports.is_empty() and changes.is_empty()) {
    fail calls.invalid(
      "{kept.name} is retired, so it takes no new reports or street changes. Bring it back first."
    )
  }

  // A move of time zone can leave these ahead of today.
  today = leader.neighborhood.date_at(now)
  if reports.any((_, it) => it.date > today) { fail too_early(double.name, "report") }
  if changes.any(it => it.date > today) { fail too_early(double.name, "street change") }
  check_changes_fit(changes, access.street_changes(db, leader, kept_id))
}

fn too_early(block: Str, record: Str) -> calls.CallError {
  calls.invalid(
    "{block} has a {record} for a day that hasn't come yet in this neighborhood. Correct its date, or wait for that day."
  )
}

fn check_changes_fit(moving: [StreetChange], staying: [StreetChange]) {
  claim succeeds == fit_together(moving, staying)

  total = moving.size + staying.size
  if total > street_changes_per_block {
    fail calls.invalid(
      "A block can have at most {street_changes_per_block} street changes, and these two have {total} between them. Deleting some makes room."
    )
  }

  for change in moving {
    day = change.date.day_number()
    if staying.any(it => it.date.day_number() == day) {
      fail calls.invalid(
        "Both blocks have a street change on {change.date}, and a block can only have one a day. Correct or delete one of them first."
      )
    }
  }
}

fn move_reports(edit db: State, leader: Member, double_id: Str, kept_id: Str) {
  proved require double_id != kept_id
  claim are_reports_moved(old db, db, leader.neighborhood_id, double_id, kept_id, leader.user_id)
  claim db.reports.count_by(it => it.block, (leader.neighborhood_id, double_id)) == 0

  id = leader.neighborhood_id
  moving = access.reports_for(db, leader, double_id).keys()
  prove every report_id: Text {
    moving.has(report_id) == (saved_report(db, id, report_id)?.block_id == double_id)
  }

  for at, report_id in moving {
    invariant every ids: (Text, Text) {
      if ids.0 == id and moving[..at].has(ids.1) {
        saved_report(old db, id, ids.1) is some(was)
          and db.reports.row(ids)
            == Private(id, Report { ..was, block_id: kept_id, changed_by: leader.user_id })
      } else {
        db.reports.row(ids) == (old db).reports.row(ids)
      }
    }

    saved = access.listed_report(db, leader, report_id)
    moved = Report { ..saved, block_id: kept_id, changed_by: leader.user_id }
    db.reports.put((id, report_id), Private(id, moved))
  }

  spec left = db.reports.rows_with(it => it.block, (id, double_id))
  prove every ids: (Text, Text) { not left.has(ids) }
  prove if left.size() > 0 { left.has(left.keys()[0]) }
}

fn move_street_changes(edit db: State, leader: Member, double_id: Str, kept_id: Str) {
  proved require double_id != kept_id
  proved require fit_together(
    saved_changes(db, leader.neighborhood_id, double_id),
    saved_changes(db, leader.neighborhood_id, kept_id),
  )
  claim are_changes_moved(old db, db, leader.neighborhood_id, double_id, kept_id)

  id = leader.neighborhood_id
  var all = access.street_changes(db, leader, kept_id)
  spec staying = all
  moving = access.street_changes(db, leader, double_id)
  for at, change in moving {
    invariant all.size == staying.size + at
    invariant every it: StreetChange { all.has(it) == (moving[..at].has(it) or staying.has(it)) }

    all = street_changes.with_change(all, change.id, ChangeDetails(change))
  }

  if not all.is_empty() { db.street_changes.put((id, kept_id), Private(id, all)) }
  db.street_changes.remove((id, double_id))
}

// ## What should be accepted and saved, for the claims

spec fn is_as_seen(db: State, id: Text, seen: Seen<ListedBlock>) -> Bool {
  db.blocks.row((id, seen.value.id)) is some(saved)
    and seen.check_unchanged(ListedBlock(seen.value.id, saved)) succeeds
}

spec fn can_merge(db: State, id: Text, from: Text, into: Text, now: Moment) -> Bool {
  place = db.neighborhoods.row(id) else return false
  kept = db.blocks.row((id, into)) else return false
  today = place.date_at(now)
  from != into
    and db.blocks.row((id, from)) is not none
    and fit_together(saved_changes(db, id, from), saved_changes(db, id, into))
    and (every it in saved_changes(db, id, from) { not kept.is_retired and it.date <= today })
    and every report_id: Text {
      if saved_report(db, id, report_id) is some(it) and it.block_id == from {
        not kept.is_retired and it.date <= today
      }
    }
}

spec fn fit_together(moving: [StreetChange], staying: [StreetChange]) -> Bool {
  moving.size + staying.size <= 20 and every one in moving {
    every other in staying { one.date.day_number() != other.date.day_number() }
  }
}

// The first block's reports have a new block and a new last editor. No other row changes.
spec fn are_reports_moved(
  before: State,
  after: State,
  id: Text,
  from: Text,
  into: Text,
  leader_id: Text,
) -> Bool {
  every ids: (Text, Text) {
    if ids.0 == id and saved_report(before, id, ids.1) is some(was) and was.block_id == from {
      after.reports.row(ids) == Private(id, Report { ..was, block_id: into, changed_by: leader_id })
    } else {
      after.reports.row(ids) == before.reports.row(ids)
    }
  }
}

// The kept block has just the street changes that the two had. Those of other blocks stay as they
// were.
spec fn are_changes_moved(before: State, after: State, id: Text, from: Text, into: Text) -> Bool {
  (moving, staying) = (saved_changes(before, id, from), saved_changes(before, id, into))
  all = saved_changes(after, id, into)
  all.size == moving.size + staying.size
    and (every it: StreetChange { all.has(it) == (moving.has(it) or staying.has(it)) })
    and after.street_changes.row((id, from)) is none
    and every ids: (Text, Text) {
      ids == (id, from)
        or ids == (id, into)
        or after.street_changes.row(ids) == before.street_changes.row(ids)
    }
}
