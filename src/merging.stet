// Merging a block that was listed twice into the one that's kept. In each export, `id` is the
// neighborhood's.
import calls { Seen }
import server/backend { Now, Tx, User }
import server/private_rows { Private }
import ./access { Member }
import ./blocks { ListedBlock }
import ./limits { street_changes_per_block }
import ./state { Report, State, StreetChange, StreetChanges }
import ./street_changes { ChangeDetails }

// What the leader is asked to confirm.
pub data Preview { double: ListedBlock, kept: ListedBlock, reports: Int, street_changes: Int }

// This refuses whatever `merge` would, so that nobody confirms one in vain.
export query preview(
  user: User,
  db: State,
  now: Now,
  id: Text,
  double_id: Text,
  kept_id: Text,
) -> Preview {
  leader = access.leader(db, user, id)
  check_can_merge(db, leader, double_id, kept_id, now)
  Preview {
    double: ListedBlock(double_id, access.block(db, leader, double_id)),
    kept: ListedBlock(kept_id, access.block(db, leader, kept_id)),
    reports: db.reports.count_by(it => it.block, (id, double_id)),
    street_changes: access.street_changes(db, leader, double_id).size,
  }
}

// Moves whatever `double` has by now to `kept`, and deletes it.
export mutation merge(
  user: User,
  edit db: State,
  edit tx: Tx,
  id: Text,
  double: Seen<ListedBlock>,
  kept: Seen<ListedBlock>,
) {
  (leader, double_id, kept_id) = (access.leader(db, user, id), double.value.id, kept.value.id)
  double.check_unchanged(ListedBlock(double_id, access.block(db, leader, double_id)))
  kept.check_unchanged(ListedBlock(kept_id, access.block(db, leader, kept_id)))
  check_can_merge(db, leader, double_id, kept_id, tx.now)

  move_reports(edit db, leader, double_id, kept_id)
  move_street_changes(edit db, leader, double_id, kept_id)
  db.blocks.remove((id, double_id))
}

// A merge is no exception to the rules on what a block takes, and it may drop nothing to fit them.
fn check_can_merge(db: State, leader: Member, double_id: Str, kept_id: Str, now: Moment) {
  if double_id == kept_id { fail calls.invalid("A block can't be merged into itself.") }
  (double, kept) = (access.block(db, leader, double_id), access.block(db, leader, kept_id))
  reports = access.reports_for(db, leader, double_id)
  changes = access.street_changes(db, leader, double_id)
  if kept.is_retired and not (reports.is_empty() and changes.is_empty()) {
    fail calls.invalid(
      "{kept.name} is retired, so it takes no new reports or street changes. Bring it back first."
    )
  }

  // A move of time zone can leave these ahead of today.
  today = leader.neighborhood.date_at(now)
  if reports.any((_, it) => it.date > today) { fail too_early(double.name, "report") }
  if changes.any(it => it.date > today) { fail too_early(double.name, "street change") }
  check_changes_fit(changes, access.street_changes(db, leader, kept_id))
}

fn too_early(block: Str, record: Str) -> calls.CallError {
  calls.invalid(
    "{block} has a {record} for a day that hasn't come yet in this neighborhood. Correct its date, or wait for that day."
  )
}

fn check_changes_fit(moving: [StreetChange], staying: [StreetChange]) {
  total = moving.size + staying.size
  if total > street_changes_per_block {
    fail calls.invalid(
      "A block can have at most {street_changes_per_block} street changes, and these two have {total} between them. Deleting some makes room."
    )
  }

  for change in moving {
    day = change.date.day_number()
    if staying.any(it => it.date.day_number() == day) {
      fail calls.invalid(
        "Both blocks have a street change on {change.date}, and a block can only have one a day. Correct or delete one of them first."
      )
    }
  }
}

fn move_reports(edit db: State, leader: Member, double_id: Str, kept_id: Str) {
  id = leader.neighborhood_id
  for report_id in access.reports_for(db, leader, double_id).keys() {
    saved = access.listed_report(db, leader, report_id)
    moved = Report { ..saved, block_id: kept_id, changed_by: leader.user_id }
    db.reports.put((id, report_id), Private(id, moved))
  }
}

fn move_street_changes(edit db: State, leader: Member, double_id: Str, kept_id: Str) {
  id = leader.neighborhood_id
  var all = access.street_changes(db, leader, kept_id)
  for change in access.street_changes(db, leader, double_id) {
    all = street_changes.with_change(all, change.id, ChangeDetails(change))
  }

  if not all.is_empty() { db.street_changes.put((id, kept_id), Private(id, all)) }
  db.street_changes.remove((id, double_id))
}
